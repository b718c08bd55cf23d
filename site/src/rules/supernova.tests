import ./calendar
import ./catchable
import ./game { Game }
import ./games { after_chasing, finished_game, forged, late_game }
import ./gear { Model }
import ./planning
import ./player { chase, observe, play_greedy_night, sleep_until }

fn hosts(game: Game) -> List<Text> {
  game.supernovae.map(star => game.pictures[star.host].title())
}

fn shining_host(game: Game) -> Text? {
  game.shining().map(star => game.pictures[star.host].title())
}

test "a supernova shines on every fourth night and the next two, even if they're slept through" {
  var game = Game(1), lit = List<Int>()
  for night in 1..=12 {
    sleep_until(edit game, night)
    if game.shining() is not none { lit.push(night) }
  }

  expect lit == [4, 5, 6, 8, 9, 10, 12]
}

test "the host is the one that has hosted fewest, and then the first in the Gallery" {
  var first = Game(1), second = Game(2)
  sleep_until(edit first, 20)
  sleep_until(edit second, 12)
  expect hosts(first)
    == ["Saffron", "Clover", "Saffron", "Foxglove", "Clover"].map(it => "{it} Galaxy")
  expect hosts(second) == ["Hare Galaxy", "Foxglove Galaxy", "Hare Galaxy"]
}

test "a smudge can be a host once it's identified" {
  var game = Game(2)
  observe(
    edit game,
    game.pictures.find_where(it => it.title() == "Smudge 38") else panic("no such smudge"),
  )
  sleep_until(edit game, 12)
  expect shining_host(game) == "Juniper Galaxy"
}

test "an old save's first supernova is at the next dusk that's due one, in a host that stays up" {
  var game = late_game()
  sleep_until(edit game, 27)
  expect game.supernovae.is_empty()
  sleep_until(edit game, 28)
  expect (game.night.date(), shining_host(game)) == ("30 April", "Anchor Galaxy")
  expect game.pictures[0].target.place.slots_up(game.night) == 5
}

test "an old save from a fourth night gets none until the next" {
  var game = forged([(`"night_number":25`, `"night_number":28`)]) else panic("it was refused")
  sleep_until(edit game, 31)
  expect game.supernovae.is_empty()
  sleep_until(edit game, 32)
  expect game.supernovae.size == 1
}

// The famous galaxies are made nebulae here, and no smudge has been identified.
test "if no target qualifies, there's no supernova" {
  var text = json.encode(Game(1))
  for kind in ["spiral", "barred_spiral", "edge_on"] {
    text = text.replace("\"{kind}\",\"is_famous\":true", `"nursery","is_famous":true`)
  }

  var game = json.decode<Game>(text)
  sleep_until(edit game, 48)
  expect game.supernovae.is_empty()
}

test "stars go on exploding after the survey is complete" {
  set_time_limit(120s)
  var game = finished_game()
  before = game.supernovae.size
  sleep_until(edit game, game.night_number + 12)
  expect game.supernovae.size == before + 3
}

fn latest(game: Game) -> Supernova { game.supernovae.last() else panic("there's no supernova") }

test "the second night's light counts for half, the third's for a quarter, and then none does" {
  var game = Game(1), sigmas = List<Int>()
  for (night, hours) in [(4, 3), (5, 1), (6, 1)] {
    sleep_until(edit game, night)
    chase(edit game, hours)
    sigmas.push(latest(game).sigma_tenths())
  }

  expect sigmas == [41, 44, 45]
  faded = latest(game)
  sleep_until(edit game, 7)
  observe(edit game, 0)
  expect latest(game) == faded
}

test "neither the host's earlier light nor another target's counts" {
  var game = Game(1)
  observe(edit game, 0)
  sleep_until(edit game, 4)
  observe(edit game, 1)
  expect game.pictures[0].clarity_tenths() == 292 and latest(game).sigma_tenths() == 0
}

test "the goal is set by the gear at dusk, so only a later upgrade helps" {
  var early = Game(1)
  observe(edit early, 0)
  var late = copy early, without = copy early
  early.buy(:mirror_20)
  sleep_until(edit early, 4)
  sleep_until(edit late, 4)
  sleep_until(edit without, 4)
  late.buy(:mirror_20)
  chase(edit early, 3)
  chase(edit late, 3)
  chase(edit without, 3)
  expect [early, late, without].map(game => latest(game).sigma_tenths()) == [41, 55, 41]
}

// The whole of its three nights is three times its goal, and 5 times the root of 3 is 8.66.
test "in any sky and year, every supernova can be caught with the gear that it found" (
  seed: u32,
  skipped: u8,
) {
  var game = Game(seed)
  for _ in 0..skipped % 4 * 4 { play_greedy_night(edit game) }
  sleep_until(edit game, game.night_number + 2 + Int(skipped) / 4 * 4)
  catchable.catch_next_supernova(edit game)
  expect latest(game).has_won(:light_curve) and latest(game).sigma_tenths() == 86
}

// Books the host's best hours, and returns what the clock shows whenever the supernova pays.
fn pay_times(edit game: Game, hours: Int) -> List<(Text, Int)> {
  for _ in 0..hours { planning.add_hour(edit game, latest(game).host) }
  var times = List<(Text, Int)>()
  while not game.is_dawn() {
    lines = game.logbook.size
    game.pass_slot()
    for entry in game.logbook[lines..] {
      if entry.event is :supernova(_, _) {
        times.push((calendar.clock_time(game.night.start_of(game.slots_passed)), entry.pay))
      }
    }
  }

  times
}

test "the catch pays at 5 sigma, and is no discovery, and the curve pays with its last hour" {
  var game = Game(1)
  sleep_until(edit game, 4)
  expect pay_times(edit game, 5) == [("02:00", 156)]
  expect (game.cash, game.discovery_count(), game.is_charted(7)) == (254, 3, false)
  game.begin_next_night()
  expect pay_times(edit game, 1) == []
  game.begin_next_night()
  expect pay_times(edit game, 1) == [("01:30", 78)] and game.cash == 332
}

test "a night that's slept through, or has half an hour, loses the light curve" {
  var game = after_chasing([5])
  observe(edit game, 0, from: 10, to: each(10, 11))
  game.begin_next_night()
  chase(edit game, 1)
  expect game.cash == 254
}

test "with its three hours in hand, the light curve waits for the catch, and pays with it" {
  var game = Game(1)
  for (night, hours) in [(4, 3), (5, 2)] {
    sleep_until(edit game, night)
    expect pay_times(edit game, hours) == []
  }

  game.begin_next_night()
  paid = pay_times(edit game, 10)
  expect paid.map(it => it.1) == [156, 78] and paid[0].0 == paid[1].0
}

test "a picture shows the supernova that's shining, or else its latest catch" {
  // The Saffron Galaxy hosts those of nights 4 and 12.
  (second_hours, afterward) = each((0, 4), (12, 12))
  var game = Game(1), shown = List<Int?>()
  for (night, hours) in [(3, 0), (4, 5), (7, 0), (8, 0), (12, second_hours), (14, 0), (15, 0)] {
    sleep_until(edit game, night)
    if hours > 0 { chase(edit game, hours) }
    shown.push(game.pictured_supernova(0)?.first_night)
  }

  expect shown == [none, 4, 4, 4, 12, 12, afterward]
  expect game.pictured_supernova(3) is none
}

// The rest is a plain model, from the rules' own words. It takes the weather and each half hour's
// light from the game, and works out the rest by itself.
data Modeled {
  host: Size,
  first_night: Int,
  all_light: F64,
  light: F64 = 0.0,
  minutes: [Int; 3] = [0; 3],
}

const shares = [1.0, 0.5, 0.25]

// Each half hour's light, on tonight and the next two nights, found by sleeping through them.
fn three_nights_of_light(take game: Game, id: Size) -> List<List<Size>> {
  var nights = List<List<Size>>()
  for _ in 0..3 {
    nights.push(planning.light_by_slot(game, id))
    game.begin_next_night()
  }

  nights
}

fn modeled_at_dusk(game: Game, earlier: [Modeled]) -> Modeled? {
  if game.night_number % 4 != 0 { return none }
  var choices = List<Modeled>()
  for host, picture in game.pictures {
    if not ["Galaxy", "Pair", "Cluster"].any(word => picture.title().ends_with(word)) { continue }
    nights = three_nights_of_light(game, host)
    if nights.any(night => night.count(light => light > 0) < 6) { continue }
    all_light = [0, 1, 2].sum(age => shares[age] * F64(nights[age].sum()))
    choices.push(Modeled { host, first_night: game.night_number, all_light })
  }

  choices.sorted_by(choice => earlier.count(it => it.host == choice.host)).first()
}

fn Modeled.pay(self, game: Game) -> Int {
  rarity = game.pictures[@host].target.rarity
  if 3.0 * @light < @all_light { return 0 }
  150 * rarity / 100 + if @minutes.all(it => it >= 60) { 75 * rarity / 100 } else { 0 }
}

// `passed` sets how many half hours go by before the player gives up on the night.
data Evening { on_host: u8, other: u8, passed: u8, shops: Bool }

test "however it's played, each supernova's host, sigma and pay are a plain model's" (
  seed: u32,
  length: u8,
  evenings: [Evening; 9],
) {
  set_time_limit(120s)
  var game = Game(seed), model = List<Modeled>()
  for _ in 0..3 { play_greedy_night(edit game) }
  for turn in 0..length % 40 + 9 {
    evening = evenings[turn % 9]
    if modeled_at_dusk(game, model) is some(star) { model.push(star) }
    if evening.shops {
      for id in 0..18 { game.sell_prints(id) }
      for gear in Model.all { game.buy(gear) }
    }

    for _ in 0..evening.on_host % 6 { planning.add_hour(edit game, model.last()?.host else 0) }
    planning.fill_night(edit game, (evening.other % 16 + turn) % 16)
    for slot in 0..min(game.bookings.size, 64 - Int(evening.passed % 64)) {
      for edit star in model {
        age = game.night_number - star.first_night
        if age < 3 and game.bookings[slot] == star.host {
          star.light += shares[age] * F64(game.forecast(star.host, slot))
          star.minutes[age] += 30
        }
      }

      game.pass_slot()
      paid = game.logbook.filter(it => it.event is :supernova(_, _)).sum(it => it.pay)
      expect paid == model.sum(it => it.pay(game))
    }

    expect game.supernovae.map(it => (it.host, F64(it.sigma_tenths())))
      == model.map(it => (it.host, (7_500.0 * it.light / it.all_light).sqrt().floor()))
    game.begin_next_night()
  }

  expect json.try_decode<Game>(json.encode(game)) == game
}
