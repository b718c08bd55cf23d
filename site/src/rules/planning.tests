import ./gear { Model }
import ./player { play_greedy_night }

test "an hour is added where the target is highest, and taken from where it's lowest" {
  var game = Game(1)
  worth = outlook(game, 0)
  add_hour(edit game, 0)
  first_hour = slots_of(game, 0)
  expect first_hour.map(slot => worth[slot]).sorted() == worth.sorted()[16..]
  add_hour(edit game, 0)
  expect game.booked_minutes() == 120
  remove_hour(edit game, 0)
  expect slots_of(game, 0) == first_hour
}

test "adding hours never takes another target's, and stops when the night is full" {
  var game = Game(1)
  add_hour(edit game, 1)
  taken = slots_of(game, 1)
  for _ in 0..20 { add_hour(edit game, 0) }
  expect slots_of(game, 1) == taken and openings(game, 0) == []
  clear_night(edit game)
  expect game.booked_minutes() == 0
}

test "the light that's promised by dawn is the light that arrives" (seed: u32, hours: List<u8>) {
  var game = Game(seed)
  for id in hours { add_hour(edit game, id % 7) }
  for _ in 0..5 { game.pass_slot() }
  promised = List.filled_by(18, id => light_by_dawn(game, id))
  while not game.is_dawn() { game.pass_slot() }
  expect game.pictures.map(picture => picture.light) == promised
}

test "the time to gather light uses the best slots first, and runs on into more nights" {
  minutes = [0, 1, 50, 51, 80, 81, 210].map(light => minutes_to_gather(light, [0, 10, 50, 20]))
  expect minutes == [0, 30, 30, 60, 90, 120, 210]
  expect minutes_to_gather(5, [0, 0]) is none
}

test "a sensible player affords all the gear and finishes the survey in about a year" {
  set_time_limit(120s)
  var game = Game(each(1, 2, 3, 4))
  while game.finishing_night() is none and game.night_number < 100 { play_greedy_night(edit game) }

  expect 28 <= game.night_number <= 50
  expect Model.all.all(model => not game.gear.is_next(model))
}

test "a finished target keeps its place until dawn, and then goes to the foot of the chart" {
  var game = Game(1)
  while not game.pictures[0].is_complete() {
    game.begin_next_night()
    fill_night(edit game, 0)
    while not game.is_dawn() { game.pass_slot() }
  }

  expect listed(game) == [0, 1, 2, 3, 4, 5, 6, 7]
  game.begin_next_night()
  expect listed(game) == [1, 2, 3, 4, 5, 6, 7, 0]
}
