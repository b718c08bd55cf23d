// What can still be had from the supernova that's shining.
import ./game { Game }
import ./gear { Gear, finest }
import ./light
import ./planning
import ./supernova { Supernova }

// How it will stand at dawn, if the bookings do.
pub fn by_dawn(game: Game, take star: Supernova) -> Supernova {
  claim result.has_gained(
    old star,
    game.night_number,
    planning.light_to_come(game, old star.host, game.bookings.size),
    planning.minutes_to_come(game, old star.host, game.bookings.size),
  )

  spec was = star
  slots = planning.slots_of(game, star.host)
  prove slots.sum(it => game.forecast(was.host, it))
    == planning.light_to_come(game, was.host, game.bookings.size)
  prove 30 * slots.size == planning.minutes_to_come(game, was.host, game.bookings.size)
  for at, slot in slots {
    invariant star.has_gained(
      was,
      game.night_number,
      slots[..at].sum(it => game.forecast(was.host, it)),
      30 * at,
    )

    _ = star.expose(game.night_number, game.forecast(star.host, slot))
  }

  star
}

// How it would end, if some gear were on its host for every half hour that's left.
pub fn at_most(game: Game, take star: Supernova, gear: Gear) -> Supernova {
  target = game.pictures[star.host].target
  for ahead, night in game.three_nights() {
    if not star.shines_on(game.night_number + ahead) { break }
    for slot in (if ahead == 0 { game.slots_passed } else { 0 })..night.slot_count() {
      gained = light.in_slot(target.place, target.kind.glow, gear, night, slot)
      if gained > 0 { _ = star.expose(game.night_number + ahead, gained) }
    }
  }

  star
}

// It takes the best of tonight's remaining half hours, free or not, and is none if they won't do.
pub fn minutes_to_catch(game: Game, star: Supernova) -> Int? {
  missing = star.light_to_catch(game.night_number)
  remaining = planning.light_by_slot(game, star.host)[game.slots_passed..].list()
  if missing > remaining.sum() { return none }
  planning.minutes_to_gather(missing, remaining)
}

pub type Chance = won | by_dawn | open | with_better_gear | lost

pub fn curve_chance(game: Game, star: Supernova) -> Chance {
  if star.has_won(:light_curve) { return :won }
  if by_dawn(game, star).has_won(:light_curve) { return :by_dawn }
  if at_most(game, star, game.gear).has_won(:light_curve) { return :open }
  if at_most(game, star, finest).has_won(:light_curve) { :with_better_gear } else { :lost }
}
