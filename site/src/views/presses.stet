// Keeps a press on what it was meant for. Four things could spoil that, and each has a part below.
// A dialog may close in the middle of a double click, the page may still be gliding, a button on
// the night's bar may give way to another, and the chart may move.
import browser
import page
import ../observatory
import ../rules/game { TargetId }
import ../rules/planning { Sweep }

// Two presses that are less than this many milliseconds apart are a double click. Every time here
// is an event's own, since on a busy page its handler may run much later.
const double_click_time = 500.0

pub fn can_scroll(press: PointerEvent) -> Bool { press.touch or press.pen }

// A click that wasn't meant never comes. A handler that acts on a pointer, without waiting for its
// click, has to ask this.
pub fn is_meant(press: PointerEvent) -> Bool {
  press.button == 0 and not is_second_half(press) and not stops_glide(press)
}

// A dialog goes at the first half of a double click, which would leave the second to whatever was
// behind it. Stet drops some double presses by itself, but not a click after one outside a dialog,
// nor the pointer's own events.
data Release { time: F64, x: F64, y: F64 }

var last_on_dialog: Release? = none
var is_ignoring = false

// It goes round the whole page, and keeps that second click from every control.
pub view DoubleClickGuard(children: view(), ...div) {
  <div on.pointerdown={@is_ignoring = is_second_half(event)} on.pointerup={note_release(event)} ...>
    children()
  </div>
}

fn note_release(event: PointerEvent) {
  if not page.exists(":modal") { return }
  @last_on_dialog = Release { time: event.time_stamp, x: event.client_x, y: event.client_y }
}

fn is_second_half(press: PointerEvent) -> Bool {
  first = @last_on_dialog else return false

  // A finger's two taps may be this many pixels apart, and a mouse hardly moves.
  reach = if press.touch or press.pen { 100.0 } else { 20.0 }
  press.time_stamp - first.time < double_click_time
    and (press.client_x - first.x).hypot(press.client_y - first.y) <= reach
    and not page.exists(":modal")
}

// The mousedown would move the focus, or select a word.
task ignore_second_half {
  window.on_mousedown(event => if @is_ignoring { event.prevent_default() }, capture: true)
  window.on_click(event => filter_click(event), capture: true)
  await sleep(forever)
}

fn filter_click(click: MouseEvent) {
  is_from_key = click.detail == 0
  if is_from_key or not @is_ignoring { return }
  @is_ignoring = false
  click.prevent_default()
  click.stop_propagation()
}

// A page that's been flicked glides on, and a finger that lands on it only means to stop it. One
// that hasn't moved for this many milliseconds is at rest, whether or not the browser says so.
const resting_time = 150.0

// Whether the browser took the last touch, to scroll with. Any other scroll isn't a glide.
var is_flicked = false
var last_moved: F64? = none

task watch_scrolling {
  window.on_pointercancel(_ => @is_flicked = true)
  window.on_pointerup(_ => @is_flicked = false)
  window.on_scroll(_ => if @is_flicked { @last_moved = window.performance.now() }, capture: true)
  window.on_scrollend(_ => @last_moved = none, capture: true)
  await sleep(forever)
}

fn stops_glide(press: PointerEvent) -> Bool {
  can_scroll(press) and @last_moved is some(last) and press.time_stamp - last < resting_time
}

// A night can't be had back, so a button that passes one mustn't take the second half of a double
// click that began anywhere on the night's bar.
var last_on_bar: F64? = none

pub fn note_on_bar(time: F64) { @last_on_bar = time }

pub fn may_pass_night(time: F64) -> Bool {
  last = @last_on_bar else return true
  time - last >= double_click_time
}

// Any of these may change the height of the picture's panel, which is above the chart or else sets
// how far the page scrolls.
pub type ChartPress = show(TargetId) | add_hour(TargetId) | remove_hour(TargetId) | sweep(Sweep)

// Carries out a press, and keeps the chart where it is in the window.
pub fn act_on(press: ChartPress) {
  hold_chart()
  match press {
    :show(id) => observatory.select(id)
    :add_hour(id) => observatory.add_hour(id)
    :remove_hour(id) => observatory.remove_hour(id)
    :sweep(slots) => observatory.sweep(slots)
  }
}

// The page is scrolled to make up the difference. Where it can't go far enough, it's given this
// much more room above the chart, or this height to scroll through. Both are in pixels.
var headroom = 0.0
var least_height = 0.0

// It goes round the picture and the chart. Its styles have to put --headroom above the chart.
pub view ChartHolder(children: view(), ...div) {
  <div id="chart-holder" style.--headroom="{@headroom}px" style.min-height="{@least_height}px" ...>
    children()
  </div>
}

action hold_chart() {
  skip if running

  // The Workshop has the sky view without the chart.
  before = page.rect("#chart")?.y else return
  await next_draw()
  drift = top_of("#chart") - before
  if drift == 0.0 { return }

  // A page scrolls by whole pixels, so the headroom takes up the fraction too.
  scrolled = -top_of("html")
  wanted = scrolled + drift - @headroom
  top = max(wanted.ceil(), 0.0)
  @headroom = top - wanted
  @least_height = top + F64(Window.size().1) - (scrolled + top_of("#chart-holder"))
  Window.scroll("html", 0, top.to_int() else panic("a page's height is a number"))
}

fn top_of(selector: Str) -> F64 {
  page.rect(selector)?.y else panic("it's drawn wherever the chart is")
}

// The extra room suits one night at one width. A phone's height changes as it's scrolled.
task give_room_back {
  restart on observatory.game.seed, observatory.game.night

  loop {
    @headroom = 0.0
    @least_height = 0.0
    width = Window.size().0
    while Window.size().0 == width { await Window.wait_for(["resize"]) }
  }
}
