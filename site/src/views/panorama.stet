// The view from the observatory, with each target where it is at that moment.
import browser
import ../art/plate { Point }
import ../observatory
import ../rules/calendar { clock_time }
import ../rules/game { Game, TargetId }
import ../rules/planning
import ../scenery/grounds
import ../scenery/heavens
import ./presses

// The canvas has more pixels than the drawing has units, so that it's sharp on a fine screen.
const sharpness = 1.5

// It's none if the target is below the horizon.
fn position_of(game: Game, id: TargetId, minute: F64) -> Point? {
  direction = game.pictures[id].target.place.direction(game.night, minute)
  if direction.up > 0.0 { heavens.project(direction) } else { none }
}

fn draw(canvas: HTMLCanvasElement, game: Game, minute: F64, selected: TargetId) {
  pen = canvas.get_context("2d") else return
  pen.set_transform(sharpness, 0, 0, sharpness, 0, 0)
  heavens.paint(pen, game.night, minute, game.gear.site)
  is_booked = game.bookings.map(booking => booking == selected)
  heavens.paint_path(pen, game.pictures[selected].target.place, game.night, is_booked)
  followed = if observatory.is_running { observatory.pointing_at } else { some(selected) }
  grounds.paint(
    pen,
    game.gear,
    if followed is some(id) { position_of(game, id, minute) } else { none },
  )
}

pub view Panorama(game: Game, minute: F64) {
  var surface: HTMLCanvasElement? = none
  live charted = planning.listed(game)

  task redraw {
    restart on @surface is none, game, minute, observatory.selected, observatory.is_running

    draw(@surface else return, game, minute, observatory.selected)
  }

  <div class="panorama">
    <canvas
      width={heavens.width * sharpness}
      height={heavens.height * sharpness}
      role="img"
      aria-label="The sky over the {game.gear.site.title.lower_ascii()}, facing south"
      on.mount={@surface = element}
    ></canvas>

    // The chart below does all that these do, for a keyboard or a screen reader.
    <div aria-hidden="true">
      for id in @charted key id {
        at = position_of(game, id, minute) else continue
        <div
          class="marker"
          role="presentation"
          class.selected={observatory.selected == id}
          style.--x="{100.0 * at.x / heavens.width}cqw"
          style.--y="{100.0 * at.y / heavens.width}cqw"
          on.click={presses.act_on(:show(id))}
        >
          <span>{game.pictures[id].title()}</span>
        </div>
      }
      <span class="compass east">"East"</span>
      <span class="compass west">"West"</span>
    </div>
    <h2>
      "Night {game.night_number}"
      <small>"{game.night.date()}, year {game.night.year()}"</small>
    </h2>
    <time>{clock_time((minute / 5.0).floor().to_int_clamped(-144, 144) * 5)}</time>
  </div>
}
