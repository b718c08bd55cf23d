// A target's half hours, as bars that are taller where the light is better. Dragging across them
// books them, or frees them if the drag began on one of the target's own.
import ../observatory { select }
import ../rules/game { Game, TargetId }
import ../rules/light
import ../rules/planning { Sweep }

pub view Strip(game: Game, id: TargetId) {
  // Nothing is booked until the pointer is let go, since a finger may turn out to be scrolling.
  var drag: Sweep? = none
  live outlook = planning.outlook(game, id)
  live shown = with_drag(game, @drag)

  fn slot_at(event: PointerEvent) -> Int {
    count = game.bookings.size
    (event.x / event.width * F64(count)).floor().to_int_clamped(0, count - 1)
  }

  fn begin(event: PointerEvent) {
    if event.button != 0 { return }
    select(id)
    slot = slot_at(event)
    @drag = Sweep { id, from: slot, to: slot, is_freeing: game.bookings[slot] == id }
  }

  fn follow(event: PointerEvent) {
    slot = slot_at(event)
    observatory.preview(slot)
    if edit @drag is some(drag) { drag.to = slot }
  }

  fn finish() {
    finished = @drag else return
    @drag = none
    observatory.sweep(finished)
  }

  <div
    class="strip"
    aria-hidden="true"
    on.pointerdown={begin(event)}
    on.pointermove={follow(event)}
    on.pointerleave={observatory.preview(none)}
    on.pointerup={finish()}
    on.pointercancel={@drag = none}
  >
    for slot, worth in @outlook key slot {
      owner = @shown[slot]
      <span
        class.down={worth == 0}
        class.mine={owner == id}
        class.taken={owner is not none and owner != id}
        class.past={slot < game.slots_passed}
      >
        if worth > 0 {
          <i style.height="{100 * worth / light.at_best(game.gear)}%"></i>
        }
      </span>
    }
  </div>
}

fn with_drag(take game: Game, drag: Sweep?) -> List<TargetId?> {
  if drag is some(held) { held.apply(edit game) }
  game.bookings
}
