// The chart of the night, which has a row for each target that rises.
import icons { Icon }
import ../observatory
import ../rules/calendar { Night, clock_time }
import ../rules/game { Game, TargetId }
import ../rules/moon
import ../rules/planning
import ../rules/takings
import ../words
import ./photo { Photo }
import ./presses
import ./strip { Strip }

pub view Planner(game: Game) {
  live rising = planning.rows(game)
  live absent = planning.listed(game).filter(id => not planning.rises(game, id))

  <section id="chart" class="planner" tabindex="-1" aria-label="Tonight's bookings">
    <div class="line axis" aria-hidden="true">
      <span class="moon-name">
        "{moon.phase_name(game.night)}, {moon.percent_lit(game.night)}%"
      </span>
      <Hours night={game.night}/>
    </div>
    for id in @rising key id { <Row game={game} id={id}/> }
    if not @absent.is_empty() {
      <p class="absent">
        "Below the horizon all night:"
        for id in @absent key id {
          picture = game.pictures[id]
          <button class="link" on.click={presses.act_on(:show(id))}>
            "{picture.title()} (best in {words.best_month(picture.target)})"
          </button>
        }
      </p>
    }
  </section>
}

// The clock, over a band that's pale while the Moon is up.
view Hours(night: Night) {
  <div class="hours">
    for slot in 0..night.slot_count() {
      start = night.start_of(slot)
      is_moon_up = moon.place(night).is_above_horizon(night, start + 15)
      <span class.moonlit={is_moon_up} style.--lit={moon.percent_lit(night)}>
        if start % 120 == 0 { <time>{clock_time(start)}</time> }
      </span>
    }
  </div>
}

view Row(game: Game, id: TargetId) {
  live picture = game.pictures[id]
  live minutes = game.bookings.count(booking => booking == id) * calendar.slot_minutes
  live expected = takings.of_row(game, id)

  <div class="line target" class.selected={observatory.selected == id}>
    <button
      class="plain name"
      aria-label="Show {@picture.title()}"
      aria-describedby={if game.is_host(id) { "supernova-mark" } else { none }}
      aria-pressed={observatory.selected == id}
      on.click={presses.act_on(:show(id))}
    >
      <Photo
        target={@picture.target}
        clarity={@picture.clarity()}
        width={96}
        supernova={game.pictured_supernova(id)}
      />
      <span>
        <strong>{@picture.title()}</strong>
        <small class.complete={@picture.is_complete()}>
          if @picture.offer() > 0 {
            <em>"Prints to sell"</em>
          } else if @picture.is_complete() {
            "All found"
          } else {
            {words.kind_of(@picture)}
          }
        </small>
        if game.shining_in(id) is some(star) {
          <small id="supernova-mark" class="supernova">
            "Supernova, " <span>{words.nights_left(star, game.night_number)}</span>
          </small>
        }
      </span>
    </button>
    <Strip game={game} id={id}/>
    <div class="stepper">
      <button
        class="icon small ghost"
        aria-label="An hour less on {@picture.title()}"
        disabled={planning.slots_of(game, id).is_empty()}
        on.click={presses.act_on(:remove_hour(id))}
      >
        <Icon name={icons.minus}/>
      </button>
      <div>
        <span class="booked" class.some={@minutes > 0}>{words.hours(@minutes)}</span>
        if @expected is some(amount) {
          <span id="expected-{id}" class="expected">
            "+{words.dollars(amount)}" <span class="sr-only">" by dawn"</span>
          </span>
        }
      </div>
      <button
        class="icon small"
        aria-label="Another hour on {@picture.title()}"
        aria-describedby={if @expected is none { none } else { "expected-{id}" }}
        disabled={planning.openings(game, id).is_empty()}
        on.click={presses.act_on(:add_hour(id))}
      >
        <Icon name={icons.plus}/>
      </button>
    </div>
  </div>
}
