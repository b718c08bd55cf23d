// Everything that the page can do to a game. A move holds no game of its own, so it can't put back
// an older one.
import ./game { Game, TargetId }
import ./gear { Model }
import ./planning { Sweep }

pub type Move =
  | add_hour(TargetId)
  | remove_hour(TargetId)
  | sweep(Sweep)
  | fill_night(TargetId)
  | clear_night
  | pass_slot
  | skip_to_dawn
  | sell_prints(TargetId)
  | sell_all_prints
  | buy(Model)
  | begin_next_night

// The player has every exposure that they had, and no half hour has come round again.
spec fn loses_nothing(before: Game, after: Game) -> Bool {
  is_no_earlier = after.night.day > before.night.day
    or (after.night == before.night and after.slots_passed >= before.slots_passed)
  is_no_earlier
    and after.pictures.size == before.pictures.size
    and every id in 0..before.pictures.size {
      identical(after.pictures[id].target, before.pictures[id].target)
        and after.pictures[id].light >= before.pictures[id].light
        and after.pictures[id].minutes >= before.pictures[id].minutes
    }
}

pub fn Move.apply(self, edit game: Game) {
  // Unlike the claims on a game's methods, this covers whatever a move calls.
  claim loses_nothing(old game, game)

  match self {
    :add_hour(id) => planning.add_hour(edit game, id)
    :remove_hour(id) => planning.remove_hour(edit game, id)
    :sweep(slots) => slots.apply(edit game)
    :fill_night(id) => planning.fill_night(edit game, id)
    :clear_night => planning.clear_night(edit game)
    :pass_slot => game.pass_slot()
    :skip_to_dawn => while not game.is_dawn() { game.pass_slot() }
    :sell_prints(id) => game.sell_prints(id)
    :sell_all_prints => for id in 0..game.pictures.size { game.sell_prints(id) }
    :buy(model) => game.buy(model)
    :begin_next_night => game.begin_next_night()
  }
}
