// The proof that no figure promises more than its bookings bring in. It plays the game's own moves,
// and none of it is in the page.
import ./game { Game, TargetId }
import ./picture { Picture }
import ./planning { light_to_come, minutes_to_come }
import ./takings { bounties_at, has_no_surprises, is_at_dawn, is_covered, prices_at }

// All that a target and its supernovae have paid, and what its prints are on sale for.
spec fn worth(game: Game, id: TargetId) -> Int {
  game.pictures[id].earnings() + game.pictures[id].offer() + won_in(game, id)
}

spec fn won_in(game: Game, id: TargetId) -> Int {
  opaque

  game.supernovae.sum(star => if star.host == id { star.earnings() } else { 0 })
}

// The night has gone on from one moment to another, and each target has had what was booked for it.
spec fn has_run(before: Game, after: Game) -> Bool {
  (after.night, after.night_number, after.gear) == (before.night, before.night_number, before.gear)
    and after.bookings == before.bookings
    and after.slots_passed >= before.slots_passed
    and after.pictures.size == before.pictures.size
    and after.supernovae.size == before.supernovae.size
    and every id, was in before.pictures {
      identical(after.pictures[id].target, was.target)
        and after.pictures[id].light == was.light + light_to_come(before, id, after.slots_passed)
        and after.pictures[id].print_sales() == was.print_sales()
    }
    and every number, was in before.supernovae {
      after.supernovae[number].has_gained(
        was,
        before.night_number,
        light_to_come(before, was.host, after.slots_passed),
        minutes_to_come(before, was.host, after.slots_passed),
      )
    }
}

fn run_to_dawn(edit game: Game) {
  claim has_run(old game, game) and game.slots_passed == game.bookings.size

  spec start = game
  while not game.is_dawn() {
    invariant has_run(start, game)

    spec before = game
    spec slot = game.slots_passed
    game.pass_slot()
    prove every id in 0..game.pictures.size {
      is_booked = start.bookings[slot] == id
      light_to_come(start, id, slot + 1)
          == light_to_come(start, id, slot) + (if is_booked { start.forecast(id, slot) } else { 0 })
        and minutes_to_come(start, id, slot + 1)
          == minutes_to_come(start, id, slot) + (if is_booked { 30 } else { 0 })
    }

    prove every id in 0..game.pictures.size {
      game.pictures[id].light - before.pictures[id].light
          == light_to_come(start, id, slot + 1) - light_to_come(start, id, slot)
        and game.pictures[id].minutes - before.pictures[id].minutes
          == minutes_to_come(start, id, slot + 1) - minutes_to_come(start, id, slot)
    }
  }
}

proof fn picture_is_worth_its_light(picture: Picture) {
  claim picture.bounties() == bounties_at(picture.target, picture.light)
  claim picture.print_sales() + picture.offer() == prices_at(picture.target, picture.light)
}

// Only the last supernova can be shining, so only it can win anything.
proof fn only_last_gains(before: Game, after: Game, id: TargetId) {
  require has_run(before, after)

  spec last = before.supernovae.size - 1
  claim won_in(after, id) - won_in(before, id)
    == if before.is_host(id) {
      after.supernovae[last].earnings() - before.supernovae[last].earnings()
    } else {
      0
    }

  if last >= 0 {
    prove every number in 0..last { after.supernovae[number] == before.supernovae[number] }
    prove after.supernovae[..last] == before.supernovae[..last]
    prove after.supernovae == after.supernovae[..last] + [after.supernovae[last]]
    prove before.supernovae == before.supernovae[..last] + [before.supernovae[last]]
    prove before.supernovae[last].shines_on(before.night_number)
      or after.supernovae[last] == before.supernovae[last]
  }
}

// Reads a row's figure, and leaves the night to run.
pub fn read_row_and_run(edit game: Game, id: TargetId) -> Int? {
  require id < game.pictures.size

  claim if result is some(figure) { figure <= worth(game, id) - worth(old game, id) }

  // It's exact for a target that has no surprises left.
  claim if result is some(figure) and has_no_surprises((old game).pictures[id]) {
    figure == worth(game, id) - worth(old game, id)
  }

  spec start = game
  figure = takings.of_row(game, id)
  run_to_dawn(edit game)
  proof picture_is_worth_its_light(start.pictures[id])
  proof picture_is_worth_its_light(game.pictures[id])
  proof only_last_gains(start, game, id)
  spec was = start.pictures[id]
  spec now = game.pictures[id]
  spec light = was.light + light_to_come(start, id, start.bookings.size)
  prove now.light == light and identical(now.target, was.target)
  prove now.earnings() + now.offer()
    == bounties_at(was.target, light) + prices_at(was.target, light)
  prove was.earnings() + was.offer()
    == bounties_at(was.target, was.light) + prices_at(was.target, was.light)
  spec won = won_in(game, id) - won_in(start, id)
  prove if start.shining() is some(star) and star.host == id {
    is_at_dawn(game.supernovae[game.supernovae.size - 1], star, start)
  }

  prove if figure is some(amount) { is_covered(amount - won, start, id) }
  figure
}
