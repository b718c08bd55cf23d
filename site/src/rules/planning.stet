// Help with dividing a night: booking by the hour, and what the bookings will come to.
import ./calendar { slot_minutes }
import ./game { Game, TargetId }

const slots_in_hour = 60 / slot_minutes

// The light that a target would get from each of tonight's slots.
pub fn light_by_slot(game: Game, id: TargetId) -> List<Size> {
  List.filled_by(game.bookings.size, slot => game.forecast(id, slot))
}

// The slots that are still to come and belong to `owner`, or with none, to nobody.
pub fn slots_of(game: Game, owner: TargetId?) -> List<Int> {
  claim result == range_list(game.slots_passed, game.bookings.size)
    .filter(slot => game.bookings[slot] == owner)

  var slots = List<Int>()
  for slot in game.slots_passed..game.bookings.size {
    if game.bookings[slot] == owner { slots.push(slot) }
  }

  slots
}

pub fn has_work_left(game: Game) -> Bool {
  claim result
    == any slot in game.slots_passed..game.bookings.size { game.bookings[slot] is not none }

  game.bookings[game.slots_passed..].any(booking => booking is not none)
}

// The free slots that a target could have, best first.
pub fn openings(game: Game, id: TargetId) -> List<Int> {
  worth = light_by_slot(game, id)
  slots_of(game, none).filter(slot => worth[slot] > 0).sorted_by(slot => -worth[slot])
}

// Nothing has changed but some bookings, which went from one owner to the other.
spec fn only_moves(before: Game, after: Game, from: TargetId?, to: TargetId?) -> Bool {
  only_plans(before, after) and every slot in 0..before.bookings.size {
    after.bookings[slot] == before.bookings[slot]
      or (before.bookings[slot] == from and after.bookings[slot] == to)
  }
}

spec fn only_plans(before: Game, after: Game) -> Bool {
  after.night == before.night
    and after.slots_passed == before.slots_passed
    and after.bookings.size == before.bookings.size
    and after.cash == before.cash
    and after.gear == before.gear
    and identical(after.pictures, before.pictures)
}

pub fn add_hour(edit game: Game, id: TargetId) {
  claim only_moves(old game, game, none, id)

  var slots = openings(game, id)
  slots.truncate(slots_in_hour)
  for slot in slots { game.book(id, slot) }
}

// Gives back the target's worst hour. Of two slots that tie, it's the one that was added later.
pub fn remove_hour(edit game: Game, id: TargetId) {
  claim only_moves(old game, game, id, none)

  worth = light_by_slot(game, id)
  var slots = slots_of(game, id).sorted_by(slot => (worth[slot], -slot))
  slots.truncate(slots_in_hour)
  for slot in slots { game.release(slot) }
}

// A run of slots, from either end, to book for a target or to take back from it.
pub data Sweep { id: TargetId, from: Int, to: Int, is_freeing: Bool }

pub fn Sweep.apply(self, edit game: Game) {
  claim if @is_freeing { only_moves(old game, game, @id, none) } else { only_plans(old game, game) }
  claim every slot in 0..game.bookings.size {
    min(@from, @to) <= slot <= max(@from, @to) or game.bookings[slot] == (old game).bookings[slot]
  }

  for slot in min(@from, @to)..=max(@from, @to) {
    if not @is_freeing {
      game.book(@id, slot)
    } else if game.bookings.get(slot) == some(some(@id)) {
      game.release(slot)
    }
  }
}

pub fn fill_night(edit game: Game, id: TargetId) {
  claim only_moves(old game, game, none, id)

  for slot in openings(game, id) { game.book(id, slot) }
}

pub fn clear_night(edit game: Game) {
  claim only_plans(old game, game)
  claim every slot in game.slots_passed..game.bookings.size { game.bookings[slot] is none }

  for slot in 0..game.bookings.size { game.release(slot) }
}

// What a target's bookings will give it, from now until some slot begins.
pub spec fn light_to_come(game: Game, id: TargetId, end: Int) -> Int {
  opaque

  range_list(game.slots_passed, end)
    .sum(slot => if game.bookings[slot] == id { game.forecast(id, slot) } else { 0 })
}

pub spec fn minutes_to_come(game: Game, id: TargetId, end: Int) -> Int {
  opaque

  30 * range_list(game.slots_passed, end).count(slot => game.bookings[slot] == id)
}

// The light that a picture will have at dawn, if the bookings stand.
pub fn light_by_dawn(game: Game, id: TargetId) -> Size {
  claim result == game.pictures[id].light + light_to_come(game, id, game.bookings.size)

  game.pictures[id].light + slots_of(game, id).sum(slot => game.forecast(id, slot))
}

// How long it would take to gather some light on nights whose slots each give this much, using
// the best first. It's none if the target doesn't rise.
pub fn minutes_to_gather(light: Size, light_by_slot: [Size]) -> Int? {
  worths = light_by_slot.filter(worth => worth > 0).sorted().reversed()
  if worths.is_empty() { return none }
  var slots = light / worths.sum() * worths.size, missing: Int = light % worths.sum()
  for worth in worths {
    if missing <= 0 { break }
    missing -= worth
    slots += 1
  }

  slots * slot_minutes
}

pub fn rises(game: Game, id: TargetId) -> Bool {
  // No target that could be booked is left off the chart.
  claim result or every slot in 0..game.bookings.size { not game.can_book(id, slot) }

  game.bookings.size.any_below(slot => game.forecast(id, slot) > 0)
}

// The targets on the chart. A supernova's host goes first. Those that were finished on an earlier
// night go last, so the order holds still while tonight's features are confirmed.
pub fn listed(game: Game) -> List<TargetId> {
  var ids = List<TargetId>()
  for id in 0..game.pictures.size {
    if game.is_charted(id) { ids.push(id) }
  }

  ids.sorted_by(
    id => (
      not game.is_host(id),
      game.pictures[id].is_complete() and not has_discovery_tonight(game, id),
    )
  )
}

// The targets that have a row on tonight's chart, from the top.
pub fn rows(game: Game) -> List<TargetId> { listed(game).filter(id => rises(game, id)) }

// The target of the next booked slot that's still to come, or else of the chart's first row.
pub fn opening_target(game: Game) -> TargetId {
  for booking in game.bookings[game.slots_passed..] {
    if booking is some(id) { return id }
  }

  rows(game).first() else 0
}

fn has_discovery_tonight(game: Game, id: TargetId) -> Bool {
  game.logbook.any(entry => {
    entry.id == id and entry.night_number == game.night_number and entry.event is :confirmed(_)
  })
}
