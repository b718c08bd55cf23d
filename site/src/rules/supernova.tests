import ../helpers { chase, observe, sleep_until }
import ./game { Game }
import ./planning
import ./player { play_greedy_night }
import ./saves { forged, late_game }

fn hosts(game: Game) -> List<Text> {
  game.supernovae.map(star => game.pictures[star.host].title())
}

fn shining_host(game: Game) -> Text? {
  game.shining().map(star => game.pictures[star.host].title())
}

test "a supernova shines on every fourth night and the next two, even if they're slept through" {
  var game = Game(1), lit = List<Int>()
  for night in 1..=12 {
    sleep_until(edit game, night)
    if game.shining() is not none { lit.push(night) }
  }

  expect lit == [4, 5, 6, 8, 9, 10, 12]
}

test "the host is the one that has hosted fewest, and then the first in the Gallery" {
  var first = Game(1), second = Game(2)
  sleep_until(edit first, 20)
  sleep_until(edit second, 12)
  expect hosts(first)
    == ["Saffron", "Clover", "Saffron", "Foxglove", "Clover"].map(it => "{it} Galaxy")
  expect hosts(second) == ["Hare Galaxy", "Foxglove Galaxy", "Hare Galaxy"]
}

test "a smudge can be a host once it's identified" {
  var game = Game(2)
  observe(
    edit game,
    game.pictures.find_where(it => it.title() == "Smudge 38") else panic("no such smudge"),
  )
  sleep_until(edit game, 12)
  expect shining_host(game) == "Juniper Galaxy"
}

test "an old save's first supernova is at the next dusk that's due one, in a host that stays up" {
  var game = late_game()
  sleep_until(edit game, 27)
  expect game.supernovae.is_empty()
  sleep_until(edit game, 28)
  expect (game.night.date(), shining_host(game)) == ("30 April", "Anchor Galaxy")
  expect game.pictures[0].target.place.slots_up(game.night) == 5
}

test "an old save from a fourth night gets none until the next" {
  var game = forged([(`"night_number":25`, `"night_number":28`)]) else panic("it was refused")
  sleep_until(edit game, 31)
  expect game.supernovae.is_empty()
  sleep_until(edit game, 32)
  expect game.supernovae.size == 1
}

// The famous galaxies are made nebulae here, and no smudge has been identified.
test "if no target qualifies, there's no supernova" {
  var text = json.encode(Game(1))
  for kind in ["spiral", "barred_spiral", "edge_on"] {
    text = text.replace("\"{kind}\",\"is_famous\":true", `"nursery","is_famous":true`)
  }

  var game = json.decode<Game>(text)
  sleep_until(edit game, 48)
  expect game.supernovae.is_empty()
}

test "stars go on exploding after the survey is complete" {
  set_time_limit(120s)
  var game = Game(1)
  while game.finishing_night() is none { play_greedy_night(edit game) }
  before = game.supernovae.size
  sleep_until(edit game, game.night_number + 12)
  expect game.supernovae.size == before + 3
}

fn latest(game: Game) -> Supernova { game.supernovae.last() else panic("there's no supernova") }

test "the second night's light counts for half, the third's for a quarter, and then none does" {
  var game = Game(1), sigmas = List<Int>()
  for (night, hours) in [(4, 3), (5, 1), (6, 1)] {
    sleep_until(edit game, night)
    chase(edit game, hours)
    sigmas.push(latest(game).sigma_tenths())
  }

  expect sigmas == [41, 44, 45]
  faded = latest(game)
  sleep_until(edit game, 7)
  observe(edit game, 0)
  expect latest(game) == faded
}

test "neither the host's earlier light nor another target's counts" {
  var game = Game(1)
  observe(edit game, 0)
  sleep_until(edit game, 4)
  observe(edit game, 1)
  expect game.pictures[0].clarity_tenths() == 292 and latest(game).sigma_tenths() == 0
}

test "the goal is set by the gear at dusk, so only a later upgrade helps" {
  var early = Game(1)
  observe(edit early, 0)
  var late = copy early, without = copy early
  early.buy(:mirror_20)
  sleep_until(edit early, 4)
  sleep_until(edit late, 4)
  sleep_until(edit without, 4)
  late.buy(:mirror_20)
  chase(edit early, 3)
  chase(edit late, 3)
  chase(edit without, 3)
  expect [early, late, without].map(game => latest(game).sigma_tenths()) == [41, 55, 41]
}

// The whole of its three nights is three times its goal, and 5 times the root of 3 is 8.66.
test "in any sky and year, every supernova can be caught with the gear that it found" (
  seed: u32,
  skipped: u8,
) {
  var game = Game(seed)
  for _ in 0..skipped % 4 * 4 { play_greedy_night(edit game) }
  sleep_until(edit game, game.night_number + 3 + Int(skipped) / 4 * 4)
  for _ in 0..3 {
    chase(edit game, 12)
    game.begin_next_night()
  }

  expect latest(game).is_caught() and latest(game).sigma_tenths() == 86
}
