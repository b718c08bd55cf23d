import ./player { finish_night, observe }

// In every sky the first target is a bright spiral that's up for most of the first night.
const spiral = 0

// The fourth belongs to the spring, and is near the Sun in September.
const out_of_season = 3

test "a slot has one owner, and booking it again hands it over" {
  var game = Game(1)
  game.book(spiral, 8)
  game.book(1, 8)
  expect game.bookings[8] == 1 and game.booked_minutes() == 30
  game.release(8)
  expect game.booked_minutes() == 0
}

test "nothing is booked below the horizon, outside the night, in the past or off the chart" {
  var game = Game(1)
  for _ in 0..9 { game.pass_slot() }
  game.book(out_of_season, 9)
  for slot in [-1, 8, 18] { game.book(spiral, slot) }
  for id in [17, 18] { game.book(id, 12) }
  expect game.booked_minutes() == 0
  game.book(spiral, 9)
  expect game.booked_minutes() == 30
}

test "a slot that has been used can't be released" {
  var game = Game(1)
  game.book(1, 0)
  game.pass_slot()
  game.release(0)
  expect game.bookings[0] == 1
}

test "a night on the spiral pays for its first features, and another doesn't pay for them again" {
  var game = Game(1)
  observe(edit game, spiral)

  // Its rarity is 104 percent, of bounties of 10, 35, 50 and 70.
  expect game.logbook.map(it => it.pay) == [10, 36, 52, 72] and game.cash == 170
  game.begin_next_night()
  observe(edit game, spiral)
  expect game.logbook.count(it => it.event == :confirmed(:arms)) == 1
}

test "a night that's abandoned keeps its light, and leaves no booking for the next" {
  var game = Game(1)
  for slot in 0..18 { game.book(spiral, slot) }
  for _ in 0..4 { game.pass_slot() }
  game.begin_next_night()
  expect game.booked_minutes() == 0 and game.slots_passed == 0 and game.night_number == 2
  finish_night(edit game)
  expect game.pictures[spiral].minutes == 120
}

test "clear nights come at every gap from 5 to 12 days, and differ from one sky to another" {
  gaps = [Game(1), Game(2)].map(game => {
    List.filled_by(200, day => game.clear_night_after(Night { day }).day - day)
  })

  expect Set.of(gaps[0]) == Set.of([5, 6, 7, 8, 9, 10, 11, 12]) and gaps[0] != gaps[1]
}

test "an upgrade is bought once, keeps the pictures, and collects more from then on" {
  var game = Game(1)
  game.buy(:mirror_20)
  expect game.gear == Gear {}
  observe(edit game, spiral)
  before = copy game
  for _ in 0..2 { game.buy(:mirror_20) }
  expect game.cash == 20 and game.pictures == before.pictures
  expect game.forecast(spiral, 10) * 100 / before.forecast(spiral, 10) == 177
}

type Move = book(u8, u8) | all_night(u8) | release(u8) | pass | sell(u8) | buy(Model) | next_night

test "whatever is done, the logbook accounts for the money, and a save reads back" (
  seed: u32,
  moves: List<Move>,
) {
  var game = Game(seed)
  for move in moves {
    match move {
      :book(id, slot) => game.book(id % 8, slot % 24)
      :all_night(id) => observe(edit game, id % 8)
      :release(slot) => game.release(slot % 24)
      :pass => game.pass_slot()
      :sell(id) => game.sell_prints(id % 8)
      :buy(model) => game.buy(model)
      :next_night => game.begin_next_night()
    }
  }

  owned = Model.all.filter(model => model.rank <= game.gear.fitted(model.part).rank)
  expect game.logbook.sum(it => it.pay) == game.cash + owned.sum(model => model.price)
  expect game.logbook.count(it => it.event is :confirmed(_)) == game.discovery_count()
  expect json.try_decode<Game>(json.encode(game)) == game
}

test "a save whose cash or gear has been tampered with is refused" {
  var game = Game(1)
  observe(edit game, spiral)
  saved = json.encode(game)
  expect saved.contains(`"cash":170`)
  expect json.try_decode<Game>(saved.replace(`"cash":170`, `"cash":999`)) is none
  expect json.try_decode<Game>(saved.replace(`"cash":170,"spent":0`, `"cash":9170,"spent":-9000`))
    is none
  expect json.try_decode<Game>(saved.replace("mirror_15", "mirror_70")) is none
}
