import ./rules/player { play_greedy_night }

test "over a whole game, each tip and the ending are announced once" {
  set_time_limit(120s)
  var game = Game(1), lines = List<Text>()
  for _ in 0..45 {
    before = copy game
    play_greedy_night(edit game)
    lines += news(before, game)
  }

  expect lines.count(line => line.contains("tips you off")) == 11
  expect lines.count(line => line.contains("survey is complete")) == 1
  expect lines.count(line => line.starts_with("Smudge ")) == 13
}
