// A row's bars: their heights, and what a mouse, the keys and a finger do on them.
import json
import test_tabs { BrowserTab, css, wait }
import ../helpers {
  bars_of, booked_rows, drag_across, middle_of_slot, on_show, open_game, open_on_laptop,
  point_at_slot, saved_game, scroll_until,
}
import ../rules/game { Game }
import ../rules/games { after_chasing, known_game, late_game }

with test_tabs

const saffron = "Saffron Galaxy"
const hare = "Hare Nebula"

fn bar_at(title: Str, time: Str) -> Text {
  css("[aria-label='Half hours on {title}'] [aria-label^='{time}']")
}

// A digit for each slot's target, and a dot where it's free.
fn bookings(tab: BrowserTab) -> Text {
  saved_game(tab).bookings.map(booking => booking.map(id => "{id}") else ".").join("")
}

// The galaxy's first slot is seen through air that lets 12 percent by, and its best through 93.
test "each bar is as tall as its light" {
  set_time_limit(60s)
  tab = open_game(known_game())
  bars = tab.bounding_boxes(css(".target.selected .strip i"))
  full = tab.bounding_box(bars_of(saffron)).height
  expect (bars[0].height / full).is_near(0.12, 0.015)
    and (bars[12].height / full).is_near(0.93, 0.015)
}

// By its last half hour the Moon has set, and the air lets 85 percent of this nebula's light by.
test "with better gear, a bar is still a share of the best that the gear can do" {
  set_time_limit(60s)
  tab = open_game(late_game())
  tab.click("Show Foxglove Nebula")
  full = tab.bounding_box(css(".target.selected .strip")).height
  last = tab.bounding_box(css(".target.selected .strip span:last-child i"))
  expect (last.height / full).is_near(0.85, 0.015)
}

test "a drag books, takes over another target's slots, and frees only its own" {
  set_time_limit(60s)
  tab = open_game(known_game())
  drag_across(tab, saffron, 12, 5)
  expect bookings(tab) == ".....00000000....."
  drag_across(tab, hare, 2, 7)
  expect bookings(tab) == "..11111100000....."
  drag_across(tab, saffron, 9, 3)
  expect bookings(tab) == "..111111..000....."
}

// The Marigold Nebula rises at about 00:11.
test "a drag across the whole night books only the hours after a target rises" {
  set_time_limit(60s)
  tab = open_game(known_game())
  drag_across(tab, "Marigold Nebula", 0, 17)
  expect bookings(tab) == "..........22222222"
}

test "a drag may run from one very edge of a row to the other" {
  set_time_limit(60s)
  tab = open_game(known_game())
  for expected in ["111111111111111111", ".................."] {
    tab.point_at(bars_of(hare), 2.0, 15.0)
    tab.pointer_down()
    tab.point_at(bars_of(hare), tab.bounding_box(bars_of(hare)).width - 2.0, 15.0)
    tab.pointer_up()
    expect bookings(tab) == expected
  }
}

test "the right button books nothing, and doesn't show the row's target" {
  set_time_limit(60s)
  tab = open_on_laptop()
  tab.right_click(bar_at(hare, "00:00"))
  expect booked_rows(tab) == [] and on_show(tab) == "Saffron Galaxy"
}

test "a mouse's drag shows its target and turns bars gold, but books only when it's let go" {
  set_time_limit(60s)
  tab = open_on_laptop()
  tab.hover(bar_at(hare, "01:30"))
  tab.pointer_down()
  tab.hover(bar_at(hare, "00:00"))
  expect on_show(tab) == "Hare Nebula" and tab.count(css(".selected .mine")) == 4
  expect tab.texts(css(".selected .booked")) == ["0 h"] and tab.count(css(".expected, .total")) == 0
  tab.pointer_up()
  expect booked_rows(tab) == ["Hare Nebula", "2 h"]
  expect tab.texts(css(".total, .expected")) == ["Expect $63 by dawn", "+$63 by dawn"]
}

// Tab goes from a target's name to its half hours.
fn enter_row(tab: BrowserTab, title: Str) { tab.press_in("Show {title}", "tab") }

test "the keyboard can book one half hour of its choice, and see the sky then" {
  set_time_limit(60s)
  tab = open_game(known_game())
  enter_row(tab, "Hare Nebula")
  for key in ["right", "right", "right", "left", "space"] { tab.press(key) }
  expect bookings(tab) == "..1..............."
  expect tab.texts(css(".panorama time")) == ["20:45"]
  tab.press("tab")
  expect tab.texts(css(".panorama time")) == ["19:30"]
}

fn outcome(tab: BrowserTab) -> List<Text> {
  [bookings(tab)] + tab.texts(css(".panorama time, .stack-panel h2"))
}

// This row has half hours that are gone, free, its own, another's and below the horizon.
test "on every half hour of a row, a key does just what a click does" {
  set_time_limit(180s)
  var game = known_game()
  for slot in [0, 3] { game.book(4, slot) }
  game.book(1, 4)
  for _ in 0..2 { game.pass_slot() }

  tab = open_game(game)
  clicked = List.filled_by(18, slot => {
    drag_across(tab, "Foxglove Galaxy", slot, slot)
    outcome(tab)
  })

  expect clicked[17][0] == "4.4.44............"

  tab.hover(css("h1"))
  tab.store(:local, "observatory", json.encode(game))
  tab.reload()
  enter_row(tab, "Foxglove Galaxy")
  for key in ["end", "right", "home", "left"] { tab.press(key) }
  for slot in 0..18 {
    tab.press(if slot % 2 == 0 { "space" } else { "enter" })
    expect outcome(tab) == clicked[slot]
    tab.press("right")
  }
}

fn open_chart_on_phone(game: Game) -> BrowserTab {
  tab = open_game(game, pointer: :finger)
  tab.resize(390, 844)
  tab.tap("Go to the chart")
  tab
}

fn scrolled(tab: BrowserTab) -> F64 { -tab.bounding_box(css("html")).y }

test "a scroll that begins on another row's bars leaves Fill the night to the chosen target" {
  set_time_limit(60s)
  tab = open_chart_on_phone(known_game())
  tab.tap("Show Hare Nebula")
  before = scrolled(tab)
  tab.finger_down("Half hours on Smudge 40", 170.0, 15.0)
  tab.finger_move("Half hours on Smudge 40", 170.0, 135.0)
  tab.finger_up()
  expect scrolled(tab) < before - 60.0
  expect booked_rows(tab) == [] and on_show(tab) == "Hare Nebula"
  tab.tap("Fill the night")
  expect booked_rows(tab) == ["Hare Nebula", "9 h"]
  expect tab.texts(css(".expected")) == ["+$160 by dawn"]
}

test "a finger that's dragged along the bars books them, and shows their target" {
  set_time_limit(60s)
  tab = open_chart_on_phone(known_game())
  from = bar_at(hare, "00:00")
  to = bar_at(hare, "01:30")
  tab.finger_down(from, 8.0, 15.0)
  tab.finger_move(to, 8.0, 15.0)
  tab.finger_up()
  expect booked_rows(tab) == ["Hare Nebula", "2 h"] and on_show(tab) == "Hare Nebula"
  expect tab.texts(css(".expected")) == ["+$63 by dawn"]
}

// The Hare Nebula's row has a −, and bars that are free, its own and another's.
fn shared_night() -> Game {
  var game = known_game()
  for slot in 0..12 { game.book(slot / 6, slot) }
  game
}

fn gold_bars(tab: BrowserTab) -> Int { tab.count(css(".strip .mine")) }

fn is_untouched(tab: BrowserTab) -> Bool {
  on_show(tab) == "Saffron Galaxy" and saved_game(tab) == shared_night()
}

test "a scroll changes nothing, wherever on the chart or the sky it begins and however it slants" {
  set_time_limit(240s)
  (width, height) = each((390, 844), (1024, 500), (1280, 800))
  tab = open_game(shared_night(), pointer: :finger)
  tab.resize(width, height)

  // Twelve bars are gold. The one under a finger shows what lifting it would do, on that row alone.
  starts: List<(Text, Int)> = [
    ("Show Hare Nebula", 12),
    ("An hour less on Hare Nebula", 12),
    ("Another hour on Hare Nebula", 12),
    (bar_at(hare, "20:30"), 13),
    (bar_at(hare, "23:30"), 11),
    (bar_at(hare, "02:30"), 13),
    (bar_at(saffron, "02:30"), 13),
    (css(".absent button"), 12),
    (css(".marker:nth-child(2)"), 12),
  ]
  for (start, gold) in starts {
    scroll_until(tab, start, F64(height) / 2.0)

    // The browser may take the touch before it has moved at all.
    tab.finger_down(start, 8.0, 8.0)
    expect (start, gold_bars(tab)) == (start, gold)
    tab.cancel_touch()
    expect (start, is_untouched(tab), gold_bars(tab)) == (start, true, 12)

    var places = Set<Int>()
    for (across, down) in [(0.0, -60.0), (20.0, 60.0), (-20.0, -60.0)] {
      tab.finger_down(start, 8.0, 8.0)
      expect (start, is_untouched(tab)) == (start, true)
      tab.finger_move(start, 8.0 + across, 8.0 + down)
      tab.finger_up()
      expect (start, is_untouched(tab)) == (start, true)
      _ = places.add(scrolled(tab).to_int() else panic("a scroll is a number"))
    }

    expect places.size > 1
  }
}

// A test's page stops as the finger lifts, so the event is sent by hand, as a gliding page sends
// it.
fn flick(tab: BrowserTab) {
  tab.finger_down("Show Smudge 40", 8.0, 8.0)
  tab.cancel_touch()
  tab.fire_event(css("html"), "scroll")
}

test "a finger that stops a gliding page changes nothing, and a tap after that books" {
  set_time_limit(120s)
  tab = open_chart_on_phone(shared_night())
  flick(tab)
  tab.tap(bar_at(hare, "02:30"))
  expect is_untouched(tab)

  // Some browsers don't say when the page has come to rest.
  flick(tab)
  if each(false, true) { tab.fire_event(css("html"), "scrollend") } else { wait(200ms) }
  tab.tap(bar_at(hare, "02:30"))
  expect booked_rows(tab)[2..] == ["Hare Nebula", "3½ h"] and on_show(tab) == "Hare Nebula"
}

test "quick taps along a row all book, though the first has the page scrolled to hold the chart" {
  set_time_limit(60s)
  tab = open_chart_on_phone(after_chasing([]))
  for time in ["19:30", "20:00", "20:30", "21:00"] { tab.tap(bar_at(hare, time)) }
  expect booked_rows(tab) == ["Hare Nebula", "2 h"]
}

test "a tap books at once after a scroll that didn't glide" {
  set_time_limit(60s)
  tab = open_chart_on_phone(known_game())
  tab.finger_down(bars_of(hare), 170.0, 15.0)
  tab.finger_move(bars_of(hare), 170.0, 135.0)
  tab.finger_up()
  tab.tap(bars_of(hare))
  expect booked_rows(tab) == ["Hare Nebula", "½ h"]
}

test "a second finger on a row doesn't take the half hours between the two" {
  set_time_limit(60s)
  tab = open_game(known_game())
  drag_across(tab, hare, 6, 11)
  tab.finger_down(bars_of(saffron), middle_of_slot(tab, saffron, 1), 15.0)
  tab.finger_down(bars_of(saffron), middle_of_slot(tab, saffron, 16), 15.0, finger: 2)
  tab.finger_move(bars_of(saffron), middle_of_slot(tab, saffron, 2), 15.0)
  tab.finger_up()
  tab.finger_up(finger: 2)
  expect bookings(tab) == ".00...111111......"
}

// Another pointer does the first few of these, somewhere else on the row.
type Meddling = hover | touch | slide | lift

fn meddle(tab: BrowserTab, step: Meddling) {
  match step {
    :hover => point_at_slot(tab, saffron, 9)
    :touch => tab.finger_down(bars_of(saffron), middle_of_slot(tab, saffron, 16), 15.0, finger: 2)
    :slide => tab.finger_move(bars_of(saffron), middle_of_slot(tab, saffron, 14), 15.0, finger: 2)
    :lift => tab.finger_up(finger: 2)
  }
}

test "a drag books what its own pointer crossed, whatever another does before or after it moves" {
  set_time_limit(120s)
  tab = open_game(known_game())
  for count in 1..=Meddling.all.size {
    for moves_first in [false, true] {
      tab.finger_down(bars_of(saffron), middle_of_slot(tab, saffron, 1), 15.0)
      if moves_first {
        tab.finger_move(bars_of(saffron), middle_of_slot(tab, saffron, 3), 15.0)
      }

      for step in Meddling.all[..count] { meddle(tab, step) }
      if not moves_first {
        tab.finger_move(bars_of(saffron), middle_of_slot(tab, saffron, 3), 15.0)
      }

      tab.finger_up()
      if Meddling.all[count - 1] is :touch | :slide { meddle(tab, :lift) }
      expect bookings(tab) == ".000.............."
      tab.click("Clear")
    }
  }
}
