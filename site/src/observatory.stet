// The game that's being played, which is saved in the browser after every change.
import storage
import ./rules/game { Game, TargetId }
import ./rules/planning { Sweep }

var first_game = Game(u32(Random.below(1 << 32)))
live saved = storage.slot("observatory", @first_game)

pub live game = @saved.value

// The target whose picture is on show. Another tab may start a new game that hasn't charted it.
var chosen: TargetId = 0
pub live selected: TargetId = if @game.is_charted(@chosen) { @chosen } else { 0 }

pub live shown_clarity = @game.pictures[@selected].clarity()

pub fn select(id: TargetId) { @chosen = id }

pub fn add_hour(id: TargetId) {
  select(id)
  @saved.change(it => planning.add_hour(edit it, id))
}

pub fn remove_hour(id: TargetId) { @saved.change(it => planning.remove_hour(edit it, id)) }

pub fn sweep(slots: Sweep) { @saved.change(it => slots.apply(edit it)) }

pub fn sell_prints(id: TargetId) { @saved.change(it => it.sell_prints(id)) }
