// A target's half hours, as bars that are taller where the light is better. Dragging across them
// books them, or frees them if the drag began on one of the target's own. The keyboard moves along
// them with the arrows, and books or frees one at a time.
import ../observatory
import ../rules/calendar { clock_time }
import ../rules/game { Game, TargetId }
import ../rules/light
import ../rules/planning { Sweep }
import ./presses

// A drag follows only the pointer that began it, since another may be on the same row.
data Drag { pointer: Int, slots: Sweep }

pub view Strip(game: Game, id: TargetId) {
  // Nothing is booked until the pointer is let go, since a finger may turn out to be scrolling.
  // Only a mouse shows the target any sooner.
  var drag: Drag? = none
  live light_by_slot = planning.light_by_slot(game, id)
  live shown = with_drag(game, @drag?.slots)

  // The half hour that the keyboard is on. The next night may be too short to have it.
  var reached = 0
  live cursor = min(@reached, game.bookings.size - 1)

  // A row that's taken away never hears the pointer leave it.
  task end_preview {
    _ending = on_exit(() => observatory.preview(none))
    await sleep(forever)
  }

  fn slot_at(event: PointerEvent) -> Int {
    count = game.bookings.size
    (event.x / event.width * F64(count)).floor().to_int_clamped(0, count - 1)
  }

  // Turns to this half hour, and returns what a press there would do.
  fn pick(slot: Int) -> Sweep {
    move_to(slot)
    Sweep { id, from: slot, to: slot, is_freeing: game.bookings[slot] == id }
  }

  fn move_to(slot: Int) {
    @reached = slot.clamp(0, game.bookings.size - 1)
    observatory.preview(@reached)
  }

  fn press(event: KeyEvent) {
    if event.alt or event.ctrl or event.meta { return }
    match event.key {
      "ArrowLeft" => move_to(@cursor - 1)
      "ArrowRight" => move_to(@cursor + 1)
      "Home" => move_to(0)
      "End" => move_to(game.bookings.size - 1)
      " " | "Enter" => if not event.repeat { presses.act_on(:sweep(pick(@cursor))) }
      else => return
    }

    event.prevent_default()
  }

  fn begin(event: PointerEvent) {
    if not presses.is_meant(event) { return }
    if @drag is some(drag) and drag.pointer != event.id { return }
    if not presses.can_scroll(event) { presses.act_on(:show(id)) }
    @drag = Drag { pointer: event.id, slots: pick(slot_at(event)) }
  }

  fn follow(event: PointerEvent) {
    slot = slot_at(event)
    observatory.preview(slot)
    if edit @drag is some(drag) and drag.pointer == event.id { drag.slots.to = slot }
  }

  // Ends this pointer's drag, if it has one, and returns what it crossed.
  fn let_go(event: PointerEvent) -> Sweep? {
    held = try @drag
    if held.pointer != event.id { return none }
    @drag = none
    held.slots
  }

  <div
    class="strip"
    role="listbox"
    tabindex="0"
    aria-label="Half hours on {game.pictures[id].title()}"
    aria-orientation="horizontal"
    aria-multiselectable="true"
    aria-activedescendant="slot-{id}-{@cursor}"
    on.keydown={press(event)}
    on.blur={observatory.preview(none)}
    on.pointerdown={begin(event)}
    on.pointermove={follow(event)}
    on.pointerleave={observatory.preview(none)}
    on.pointerup={if let_go(event) is some(slots) { presses.act_on(:sweep(slots)) }}
    on.pointercancel={_ = let_go(event)}
  >
    for slot, worth in @light_by_slot key slot {
      owner = @shown[slot]
      percent = 100 * worth / light.at_best(game.gear)
      <span
        id="slot-{id}-{slot}"
        role="option"
        aria-label="{clock_time(game.night.start_of(slot))}, {percent}% light"
        aria-selected={owner == id}
        aria-disabled={worth == 0 or slot < game.slots_passed}
        class.cursor={slot == @cursor}
        class.down={worth == 0}
        class.mine={owner == id}
        class.taken={owner is not none and owner != id}
        class.past={slot < game.slots_passed}
      >
        if worth > 0 {
          <i style.height="{percent}%"></i>
        }
      </span>
    }
  </div>
}

fn with_drag(take game: Game, drag: Sweep?) -> List<TargetId?> {
  if drag is some(held) { held.apply(edit game) }
  game.bookings
}
