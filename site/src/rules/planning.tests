import ./gear { Model }
import ./player { finish_night, observe, play_greedy_night }

test "an hour is added where the target is highest, and taken from where it's lowest" {
  var game = Game(1)
  worth = light_by_slot(game, 0)
  add_hour(edit game, 0)
  first_hour = slots_of(game, 0)
  expect first_hour.map(slot => worth[slot]).sorted() == worth.sorted()[16..]
  add_hour(edit game, 0)
  expect game.booked_minutes() == 120
  remove_hour(edit game, 0)
  expect slots_of(game, 0) == first_hour
}

test "adding hours never takes another target's, and stops when the night is full" {
  var game = Game(1)
  add_hour(edit game, 1)
  taken = slots_of(game, 1)
  for _ in 0..20 { add_hour(edit game, 0) }
  expect slots_of(game, 1) == taken and openings(game, 0) == []
  clear_night(edit game)
  expect game.booked_minutes() == 0
}

test "the light that's promised by dawn is the light that arrives" (seed: u32, hours: List<u8>) {
  var game = Game(seed)
  for id in hours { add_hour(edit game, id % 7) }
  for _ in 0..5 { game.pass_slot() }
  promised = List.filled_by(18, id => light_by_dawn(game, id))
  finish_night(edit game)
  expect game.pictures.map(picture => picture.light) == promised
}

test "the time to gather light uses the best slots first, and runs on into more nights" {
  minutes = [0, 1, 50, 51, 80, 81, 210].map(light => minutes_to_gather(light, [0, 10, 50, 20]))
  expect minutes == [0, 30, 30, 60, 90, 120, 210]
  expect minutes_to_gather(5, [0, 0]) is none
}

test "the time to gather light is what it takes, half hour by half hour" (
  light: u16,
  worths: List<u8>,
) {
  best_first = worths.filter(worth => worth > 0).sorted_by(worth => -Int(worth))
  var gathered = 0, slots = 0
  while gathered < light and not best_first.is_empty() {
    gathered += best_first[slots % best_first.size]
    slots += 1
  }

  expect minutes_to_gather(light, worths.map(worth => Size(worth)))
    == if best_first.is_empty() { none } else { some(slots * 30) }
}

test "on any night, each button takes the best half hours or gives back the worst" (
  seed: u32,
  nights: u8,
  passed: u8,
  presses: List<(u8, Bool)>,
) {
  var game = Game(seed)
  for _ in 0..nights % 45 { game.begin_next_night() }
  for _ in 0..passed % 8 { game.pass_slot() }
  for (row, is_adding) in presses {
    id: TargetId = row % 7
    before = copy game
    if is_adding { add_hour(edit game, id) } else { remove_hour(edit game, id) }

    // These are the worths of the half hours that could have changed hands, and of those that did.
    var offered = List<Int>(), moved = List<Int>()
    for slot, owner in before.bookings {
      worth = before.forecast(id, slot)
      is_offered = if is_adding { owner is none } else { owner == id }
      if is_offered and worth > 0 and slot >= before.slots_passed { offered.push(worth) }
      if game.bookings[slot] != owner { moved.push(worth) }
    }

    offered.sort()
    if is_adding { offered.reverse() }
    offered.truncate(2)
    expect moved.sorted() == offered.sorted()
  }
}

test "filling the night, or sweeping across it, books every half hour that it can" (
  seed: u32,
  nights: u8,
  ends: (u8, u8),
) {
  var game = Game(seed)
  for _ in 0..nights % 45 { game.begin_next_night() }
  (from, to) = (Int(ends.0 % 24), Int(ends.1 % 24))
  for id in 0..8 {
    var filled = copy game, swept = copy game
    fill_night(edit filled, id)
    Sweep { id, from, to, is_freeing: false }.apply(edit swept)
    for slot in 0..game.bookings.size {
      is_swept = from <= slot <= to or to <= slot <= from
      expect (filled.bookings[slot] == id) == game.can_book(id, slot)
      expect (swept.bookings[slot] == id) == (game.can_book(id, slot) and is_swept)
    }

    Sweep { id, from: to, to: from, is_freeing: true }.apply(edit swept)
    expect swept == game
  }
}

test "the survey ends on the night of its last feature, whatever is sold afterward" {
  set_time_limit(120s)
  var game = Game(1)
  while game.discovery_count() < game.feature_count() {
    expect game.finishing_night() is none
    play_greedy_night(edit game)
  }

  (last_night, lines) = (game.night_number - 1, game.logbook.size)
  for _ in 0..10 { play_greedy_night(edit game) }
  expect game.logbook.size > lines and game.finishing_night() == last_night
}

test "a sensible player affords all the gear and finishes the survey in about a year" {
  set_time_limit(120s)
  var game = Game(each(1, 2, 3, 4))
  while game.finishing_night() is none and game.night_number < 100 { play_greedy_night(edit game) }

  expect 28 <= game.night_number <= 50
  expect Model.all.all(model => not game.gear.is_next(model))
}

test "a finished target keeps its place until dawn, and then goes to the foot of the chart" {
  // With a larger mirror it's finished on the second night, before any supernova.
  var game = Game(1)
  observe(edit game, 0)
  game.buy(:mirror_20)
  game.begin_next_night()
  observe(edit game, 0)
  expect game.pictures[0].is_complete() and listed(game) == [0, 1, 2, 3, 4, 5, 6, 7]
  game.begin_next_night()
  expect listed(game) == [1, 2, 3, 4, 5, 6, 7, 0]
}

test "a finished target heads the chart while it has a supernova, and then goes back to the foot" {
  var game = Game(1)
  for _ in 0..3 {
    observe(edit game, 0)
    game.begin_next_night()
  }

  expect game.pictures[0].is_complete() and listed(game) == [0, 1, 2, 3, 4, 5, 6, 7]
  for _ in 0..3 { game.begin_next_night() }
  expect listed(game) == [1, 2, 3, 4, 5, 6, 7, 0]
}
