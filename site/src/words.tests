import ./rules/player { finish_night, play_greedy_night }

test "over a whole game, each tip and the ending are announced once" {
  set_time_limit(120s)
  var game = Game(1), lines = List<Text>()
  for _ in 0..45 {
    before = copy game
    play_greedy_night(edit game)
    lines += news(before, game)
  }

  expect lines.count(line => line.contains("tips you off")) == 11
  expect lines.count(line => line.contains("survey is complete")) == 1
  expect lines.count(line => line.starts_with("Smudge ")) == 13

  // The last of these eleven is still shining.
  endings = ["supernova caught", "faded uncaught"].map(it => lines.count(line => line.contains(it)))
  expect lines.count(line => line.starts_with("Supernova in")) == 11
  expect endings == [
    game.supernovae.count(it => it.is_caught()),
    game.supernovae[..10].count(it => not it.is_caught()),
  ]
}

test "the news names and totals only what's new" {
  var game = Game(1)
  for slot in 0..18 { game.book(0, slot) }
  while game.discovery_count() == 0 { game.pass_slot() }
  before = copy game
  finish_night(edit game)
  expect news(before, game) == [
    "Saffron Galaxy: spiral arms, dust lanes, newborn stars confirmed. +$160",
    "The astronomy club tips you off about Smudge 49.",
  ]
  expect news(game, game) == []
}
