// A target's half hours, as bars that are taller where the light is better. Dragging across them
// books them, or frees them if the drag began on one of the target's own.
import ../observatory { select }
import ../rules/game { Game, TargetId }
import ../rules/light
import ../rules/planning { Sweep }

// A drag follows only the pointer that began it, since another may be on the same row.
data Drag { pointer: Int, slots: Sweep }

pub view Strip(game: Game, id: TargetId) {
  // Nothing is booked until the pointer is let go, since a finger may turn out to be scrolling.
  var drag: Drag? = none
  live outlook = planning.outlook(game, id)
  live shown = with_drag(game, @drag?.slots)

  // A row that's taken away never hears the pointer leave it.
  task end_preview {
    _ending = on_exit(() => observatory.preview(none))
    await sleep(forever)
  }

  fn slot_at(event: PointerEvent) -> Int {
    count = game.bookings.size
    (event.x / event.width * F64(count)).floor().to_int_clamped(0, count - 1)
  }

  fn begin(event: PointerEvent) {
    if event.button != 0 { return }
    if @drag is some(drag) and drag.pointer != event.id { return }
    select(id)
    slot = slot_at(event)
    slots = Sweep { id, from: slot, to: slot, is_freeing: game.bookings[slot] == id }
    @drag = Drag { pointer: event.id, slots }
  }

  fn follow(event: PointerEvent) {
    slot = slot_at(event)
    observatory.preview(slot)
    if edit @drag is some(drag) and drag.pointer == event.id { drag.slots.to = slot }
  }

  // Ends this pointer's drag, if it has one, and returns what it crossed.
  fn let_go(event: PointerEvent) -> Sweep? {
    held = try @drag
    if held.pointer != event.id { return none }
    @drag = none
    held.slots
  }

  <div
    class="strip"
    aria-hidden="true"
    on.pointerdown={begin(event)}
    on.pointermove={follow(event)}
    on.pointerleave={observatory.preview(none)}
    on.pointerup={if let_go(event) is some(slots) { observatory.sweep(slots) }}
    on.pointercancel={_ = let_go(event)}
  >
    for slot, worth in @outlook key slot {
      owner = @shown[slot]
      <span
        class.down={worth == 0}
        class.mine={owner == id}
        class.taken={owner is not none and owner != id}
        class.past={slot < game.slots_passed}
      >
        if worth > 0 {
          <i style.height="{100 * worth / light.at_best(game.gear)}%"></i>
        }
      </span>
    }
  </div>
}

fn with_drag(take game: Game, drag: Sweep?) -> List<TargetId?> {
  if drag is some(held) { held.apply(edit game) }
  game.bookings
}
