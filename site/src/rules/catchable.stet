// The proof that every supernova can be caught, with the gear that was fitted when it exploded. It
// plays the game's own moves, and none of it is in the page.
import ./game { Game, TargetId }
import ./light
import ./supernova { whole_night }

// It's dusk with nothing booked, and the latest supernova is shining in a target that's on the
// chart.
spec fn is_ready(game: Game) -> Bool {
  game.slots_passed == 0
    and every booking in game.bookings { booking is none }
    and game.supernovae.last() is some(star)
    and star.shines_on(game.night_number)
    and game.is_charted(star.host)
}

// Nothing about the latest supernova has changed, but that it's had this much more light tonight.
spec fn has_collected(before: Game, after: Game, gained: Int) -> Bool {
  last = before.supernovae.size - 1
  (was, star) = (before.supernovae[last], after.supernovae[last])
  (after.seed, after.night, after.night_number, after.gear)
      == (before.seed, before.night, before.night_number, before.gear)
    and after.supernovae.size == before.supernovae.size
    and (star.host, star.first_night, star.goal) == (was.host, was.first_night, was.goal)
    and identical(after.pictures[star.host].target, before.pictures[star.host].target)
    and after.is_charted(star.host)
    and every age in 0..3 {
      star.exposures[age].light
        == was.exposures[age].light
          + if was.first_night + age == before.night_number { gained } else { 0 }
    }
}

spec fn host_of(game: Game) -> TargetId { game.supernovae[game.supernovae.size - 1].host }

spec fn light_before(game: Game, end: Int) -> Int {
  target = game.pictures[host_of(game)].target
  light.in_first_slots(target.place, target.kind.glow, game.gear, game.night, end)
}

// Books the host for every half hour, and lets the night run to dawn.
fn observe_whole_night(edit game: Game) {
  proved require is_ready(game)

  claim has_collected(old game, game, light_before(old game, (old game).night.slot_count()))

  spec dusk = game
  host = game.supernovae[game.supernovae.size - 1].host
  for slot in 0..game.night.slot_count() {
    invariant game.slots_passed == slot and has_collected(dusk, game, light_before(dusk, slot))
    invariant every at in slot..game.bookings.size { game.bookings[at] is none }

    game.book(host, slot)
    spec booked = game
    prove game.bookings[slot] == host or game.forecast(host, slot) == 0
    prove light_before(dusk, slot + 1) == light_before(dusk, slot) + game.forecast(host, slot)
    game.pass_slot()
    prove game.pictures[host].light == booked.pictures[host].light + booked.forecast(host, slot)
    prove game.is_charted(host)
    prove has_collected(booked, game, booked.forecast(host, slot))
  }
}

// Goes on to the next night, and if a star explodes, gives its host all three nights.
pub fn catch_next_supernova(edit game: Game) {
  spec count = (old game).supernovae.size
  claim game.gear == (old game).gear
  claim if game.supernovae.get(count) is some(star) { star.has_won(:caught) }

  earlier = game.supernovae.size
  game.begin_next_night()
  if game.supernovae.size == earlier { return }
  spec target = game.pictures[host_of(game)].target
  spec gear = game.gear
  spec nights = game.three_nights()
  prove game.supernovae[earlier].goal
    == 4 * whole_night(target, gear, nights[0])
      + 2 * whole_night(target, gear, nights[1])
      + whole_night(target, gear, nights[2])
  observe_whole_night(edit game)
  prove game.supernovae[earlier].exposures[0].light == whole_night(target, gear, nights[0])
  game.begin_next_night()
  prove game.night == nights[1] and game.supernovae.size == earlier + 1
  observe_whole_night(edit game)
  prove game.supernovae[earlier].exposures[1].light == whole_night(target, gear, nights[1])
  game.begin_next_night()
  prove game.night == nights[2] and game.supernovae.size == earlier + 1
  observe_whole_night(edit game)
  prove game.supernovae[earlier].exposures[2].light == whole_night(target, gear, nights[2])
  prove game.supernovae[earlier].is_caught()
}
