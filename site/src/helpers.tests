// Ways to drive the page, and to read it back.
import json
import test_tabs { BoundingBox, BrowserTab, becomes_true, css, open_blank_tab, wait }
import ./rules/calendar
import ./rules/game { Game }
import ./rules/games { known_game }

pub type Pointer = mouse | finger

pub fn open_game(game: Game, pointer: Pointer = :mouse) -> BrowserTab {
  tab = open_blank_tab(browser: if pointer == :finger { "touch screen" } else { "tab" })
  if pointer == :finger { tab.add_touch_screen() }
  tab.store(:local, "observatory", json.encode(game))
  tab.visit("/")
  tab.set_frame_rate(4)
  tab
}

// A new game, with the picture beside the chart.
pub fn open_on_laptop(pointer: Pointer = :mouse) -> BrowserTab {
  tab = open_game(known_game(), pointer: pointer)
  tab.resize(1366, 900)
  tab
}

pub fn saved_game(tab: BrowserTab) -> Game {
  json.try_decode<Game>(tab.stored(:local, "observatory") else "") else panic("no game is saved")
}

// It waits first, since the buttons that pass a night ignore a quick second press.
pub fn press(tab: BrowserTab, button: Str) {
  wait(500ms)
  tab.click(button)
}

pub fn add_hours(tab: BrowserTab, count: Int) {
  for _ in 0..count { tab.click("Another hour on Saffron Galaxy") }
}

pub fn run_to_dawn(tab: BrowserTab) {
  for button in ["Start observing", "Skip to dawn"] { tab.click(button) }
}

// Lets the night run until the clock reads some time, and pauses it.
pub fn run_until(tab: BrowserTab, time: Str) {
  tab.click(css(".controls .primary"))
  expect becomes_true(30s, () => {
    game = saved_game(tab)
    calendar.clock_time(game.night.start_of(game.slots_passed)) == time
  })

  tab.click("Pause")
}

pub fn savings(tab: BrowserTab) -> Text { tab.texts(css(".cash"))[0] }

pub fn on_show(tab: BrowserTab) -> Text { tab.texts(css(".stack-panel h2"))[0] }

// Each row that has time booked, as its name and then its hours.
pub fn booked_rows(tab: BrowserTab) -> List<Text> {
  tab.texts(css(".target:has(.some) :is(strong, .booked)"))
}

// A place in the window, whatever comes to be there.
pub data Spot { x: F64, y: F64 }

pub fn middle(box: BoundingBox) -> Spot {
  Spot { x: box.x + box.width / 2.0, y: box.y + box.height / 2.0 }
}

pub fn put_down(tab: BrowserTab, pointer: Pointer, spot: Spot) {
  front = css(if tab.count(css("dialog")) > 0 { "dialog" } else { "html" })
  corner = tab.bounding_box(front)
  if pointer == :finger {
    tab.finger_down(front, spot.x - corner.x, spot.y - corner.y)
  } else {
    tab.point_at(front, spot.x - corner.x, spot.y - corner.y)
    tab.pointer_down()
  }
}

pub fn lift(tab: BrowserTab, pointer: Pointer) {
  if pointer == :finger { tab.finger_up() } else { tab.pointer_up() }
}

pub fn press_at(tab: BrowserTab, pointer: Pointer, spot: Spot) {
  put_down(tab, pointer, spot)
  lift(tab, pointer)
}

// The second press lands on whatever has come to that spot since the first.
pub fn press_twice(tab: BrowserTab, pointer: Pointer, spot: Spot) {
  for _ in 0..2 {
    press_at(tab, pointer, spot)
    wait(150ms)
  }
}

pub fn bars_of(title: Str) -> Text { css("[aria-label='Half hours on {title}']") }

// How far along a row's bars the middle of one of its half hours is.
pub fn middle_of_slot(tab: BrowserTab, title: Str, slot: Int) -> F64 {
  tab.bounding_box(bars_of(title)).width * (F64(slot) + 0.5) / F64(saved_game(tab).bookings.size)
}

pub fn point_at_slot(tab: BrowserTab, title: Str, slot: Int) {
  tab.point_at(bars_of(title), middle_of_slot(tab, title, slot), 15.0)
}

pub fn drag_across(tab: BrowserTab, title: Str, from: Int, to: Int) {
  point_at_slot(tab, title, from)
  tab.pointer_down()
  point_at_slot(tab, title, to)
  tab.pointer_up()
}

pub fn overlaps_any(box: BoundingBox, others: [BoundingBox]) -> Bool {
  others.any(other => other.overlaps(box))
}

// Each box overlaps just itself.
pub fn are_apart(boxes: [BoundingBox]) -> Bool {
  boxes.all(box => boxes.count(other => other.overlaps(box)) == 1)
}

// Scrolls until the middle of something is this far down the window, or as near as the page allows.
pub fn scroll_until(tab: BrowserTab, target: Str, y: F64) {
  tab.scroll_by(css(".news"), 0.0, middle(tab.bounding_box(target)).y - y)
}
