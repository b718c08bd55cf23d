// The keyboard's shortcuts, for the night's chart.
import widgets/shortcuts { Command }
import ./observatory
import ./rules/planning

pub type Key = next_target | previous_target | add_hour | remove_hour | proceed

pub const commands: List<Command<Key>> = [
  Command { id: :next_target, label: "Next target", keys: "j" },
  Command { id: :previous_target, label: "Previous target", keys: "k" },
  Command { id: :add_hour, label: "Another hour", keys: "a" },
  Command { id: :remove_hour, label: "An hour less", keys: "z" },
  Command { id: :proceed, label: "Start, pause, or go to the next night", keys: "n" },
]

// `is_repeat` is true while a key is being held down.
pub fn run(key: Key, is_repeat: Bool) {
  match key {
    :next_target => step_selection(1)
    :previous_target => step_selection(-1)
    :add_hour => observatory.add_hour(observatory.selected)
    :remove_hour => observatory.remove_hour(observatory.selected)
    :proceed => if not is_repeat { observatory.proceed() }
  }
}

fn step_selection(step: Int) {
  rows = planning.rows(observatory.game)
  if rows.is_empty() { return }
  next = rows.find(observatory.selected).map(at => (at + step).floor_mod(rows.size)) else 0
  observatory.select(rows[next])
}
