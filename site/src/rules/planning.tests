import ./gear { Model }
import ./target { Edition }

test "an hour is added where the target is highest, and taken from where it's lowest" {
  var game = Game(1)
  worth = outlook(game, 0)
  add_hour(edit game, 0)
  first_hour = slots_of(game, 0)
  expect first_hour.map(slot => worth[slot]).sorted() == worth.sorted()[16..]
  add_hour(edit game, 0)
  expect game.booked_minutes() == 120
  remove_hour(edit game, 0)
  expect slots_of(game, 0) == first_hour
}

test "adding hours never takes another target's, and stops when the night is full" {
  var game = Game(1)
  add_hour(edit game, 1)
  taken = slots_of(game, 1)
  for _ in 0..20 { add_hour(edit game, 0) }
  expect slots_of(game, 1) == taken and openings(game, 0) == []
  clear_night(edit game)
  expect game.booked_minutes() == 0
}

test "the light that's promised by dawn is the light that arrives" (seed: u32, hours: List<u8>) {
  var game = Game(seed)
  for id in hours { add_hour(edit game, id % 7) }
  for _ in 0..5 { game.pass_slot() }
  promised = List.filled_by(18, id => light_by_dawn(game, id))
  while not game.is_dawn() { game.pass_slot() }
  expect game.pictures.map(picture => picture.light) == promised
}

test "the time to gather light uses the best slots first, and runs on into more nights" {
  minutes = [0, 1, 50, 51, 80, 81, 210].map(light => minutes_to_gather(light, [0, 10, 50, 20]))
  expect minutes == [0, 30, 30, 60, 90, 120, 210]
  expect minutes_to_gather(5, [0, 0]) is none
}

// What a slot is worth to a player who goes for whatever will pay soonest.
fn promise_of(game: Game, id: TargetId, slot: Int) -> F64 {
  picture = game.pictures[id]
  target = picture.target
  goals = target.features.map(it => (target.light_for(it.clarity), target.bounty(it)))
    + Edition.all.map(it => (target.light_for(it.clarity), target.price(it)))
  rates = goals
    .filter(((light, _)) => light > picture.light)
    .map(((light, pay)) => F64(pay) / F64(light - picture.light))
  (rates.max() else 0.0) * F64(game.forecast(id, slot))
}

fn play_greedy_night(edit game: Game) {
  while not game.is_dawn() {
    slot = game.slots_passed
    charted = List.filled_by(18, id => id).filter(id => game.is_charted(id))
    if charted.max_by(id => promise_of(game, id, slot)) is some(id) { game.book(id, slot) }
    game.pass_slot()
  }

  for id in 0..18 { game.sell_prints(id) }
  for model in Model.all.sorted_by(model => model.price) { game.buy(model) }
  game.begin_next_night()
}

test "a sensible player affords all the gear and finishes the survey in about a year" {
  set_time_limit(120s)
  var game = Game(each(1, 2, 3, 4))
  while not game.pictures.all(picture => picture.is_complete()) and game.night_number < 100 {
    play_greedy_night(edit game)
  }

  expect 28 <= game.night_number <= 50
  expect Model.all.all(model => not game.gear.is_next(model))
}
