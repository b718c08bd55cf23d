// The bar that says how the night stands, and offers what to do next.
import icons { Icon }
import ../observatory
import ../rules/calendar { clock_time }
import ../rules/game { Game }
import ../rules/planning
import ../rules/takings
import ../words
import ./presses

pub view Controls(game: Game) {
  live selected = game.pictures[observatory.selected]
  live offer = game.pictures.sum(picture => picture.offer())
  live expected = takings.total(game)

  // While the night runs, dawn may bring Next clear night under a press that began elsewhere.
  <div
    class="controls"
    class.running={observatory.is_running}
    class.dawn={game.is_dawn()}
    on.pointerdown={if observatory.is_running { presses.note_on_bar(event.time_stamp) }}
  >
    <p role="status">
      <strong>{headline(game, observatory.is_running)}</strong>
      <small>{detail(game, observatory.is_running)}</small>
      if @expected is some(amount) {
        <small class="total">"Expect {words.dollars(amount)} by dawn"</small>
      }
    </p>
    if not observatory.is_running and not game.is_dawn() {
      <BarButton
        class="link to-chart"
        on.press={
          Window.focus("chart")
          Window.scroll_to("chart")
        }
      >
        "Go to the chart"
      </BarButton>
    }
    <div class="buttons">
      if observatory.is_running {
        <BarButton class="ghost" on.press={observatory.skip_to_dawn()}>
          <Icon name={icons.fast_forward}/>
          "Skip to dawn"
        </BarButton>
      } else if game.is_dawn() {
        if @offer > 0 {
          <BarButton on.press={observatory.sell_all_prints()}>
            "Sell all prints for {words.dollars(@offer)}"
          </BarButton>
        }
      } else {
        if planning.has_work_left(game) {
          <BarButton class="ghost opt-out" on.press={observatory.clear_night()}>"Clear"</BarButton>
        } else {
          <BarButton
            class="ghost opt-out"
            passes_night={true}
            on.press={observatory.begin_next_night()}
          >
            "Sleep instead"
          </BarButton>
        }
        <BarButton
          disabled={planning.openings(game, observatory.selected).is_empty()}
          data-tip="Give every free half hour to {@selected.title()}"
          on.press={observatory.fill_night(observatory.selected)}
        >
          "Fill the night"
        </BarButton>
      }
      <MainButton game={game}/>
    </div>
  </div>
}

view BarButton(passes_night: Bool = false, on.press, children: view(), ...button) {
  fn press(time: F64) {
    if passes_night and not presses.may_pass_night(time) { return }
    presses.note_on_bar(time)
    on.press()
  }

  <button on.click={press(event.time_stamp)} ...>children()</button>
}

// It's one element all night, so that it keeps the keyboard's focus.
view MainButton(game: Game) {
  live is_idle = not observatory.is_running and not game.is_dawn()

  <BarButton
    class="primary"
    passes_night={game.is_dawn()}
    disabled={@is_idle and not planning.has_work_left(game)}
    on.press={
      observatory.proceed()

      // On a phone, the picture may be far above the chart.
      if observatory.is_running { Window.scroll_into_view("picture") }
    }
  >
    if observatory.is_running {
      <Icon name={icons.pause}/>
      "Pause"
    } else if game.is_dawn() {
      <Icon name={icons.moon_star}/>
      "Next clear night"
    } else {
      <Icon name={icons.telescope}/>
      if game.slots_passed == 0 { "Start observing" } else { "Carry on" }
    }
  </BarButton>
}

fn headline(game: Game, is_running: Bool) -> Text {
  if game.is_dawn() { return "Dawn" }
  if is_running { return "Observing" }
  if game.slots_passed > 0 {
    return "Paused at {clock_time(game.night.start_of(game.slots_passed))}"
  }

  "{words.hours(game.booked_minutes())} of {words.hours(game.night.dark_minutes())} booked"
}

fn detail(game: Game, is_running: Bool) -> Text {
  if game.is_dawn() { return dawn_report(game) }
  if is_running {
    id = observatory.pointing_at else return "The telescope is idle."
    return "On {game.pictures[id].title()}"
  }

  if not planning.has_work_left(game) { return "Press + or drag along a row to book time." }
  free = planning.slots_of(game, none).size * calendar.slot_minutes
  if free == 0 { "Every dark hour is spoken for." } else { "{words.hours(free)} would go unused." }
}

fn dawn_report(game: Game) -> Text {
  tonight = game.logbook.filter(entry => entry.night_number == game.night_number)
  finds = tonight.filter(entry => entry.event is :confirmed(_))
  var sentences = List<Text>()
  if not finds.is_empty() {
    pay = words.dollars(finds.sum(it => it.pay))
    sentences.push("{finds.size.with_noun("discovery", "discoveries")} paid {pay}.")
  }

  for entry in tonight {
    if entry.event is :supernova(_, prize) {
      sentences.push("{prize.title}, for {words.dollars(entry.pay)}.")
    }
  }

  if sentences.is_empty() {
    "Nothing new, but every exposure is kept."
  } else {
    sentences.join(" ")
  }
}
