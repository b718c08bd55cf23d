import json
import test_tabs { BrowserTab, css }
import ../helpers {
  Pointer, bars_of, drag_across, middle_of_slot, open_game, point_at_slot, saved_game,
}
import ../rules/games { known_game, late_game }

with test_tabs

const saffron = "Saffron Galaxy"
const hare = "Hare Nebula"

// A digit for each slot's target, and a dot where it's free.
fn bookings(tab: BrowserTab) -> Text {
  saved_game(tab).bookings.map(booking => booking.map(id => "{id}") else ".").join("")
}

test "the buttons book and free an hour at a time, and a reload keeps the bookings" {
  set_time_limit(60s)
  tab = open_game(known_game())
  expect tab.is_disabled("An hour less on Saffron Galaxy")
  for _ in 0..3 { tab.click("Another hour on Saffron Galaxy") }
  tab.click("An hour less on Saffron Galaxy")
  tab.click("Another hour on Hare Nebula")
  tab.reload()
  expect tab.texts(css(".booked.some")) == ["2 h", "1 h"]
  expect tab.count(css(".strip .mine")) == 6
}

test "a drag books, takes over another target's slots, and frees only its own" {
  set_time_limit(60s)
  tab = open_game(known_game())
  drag_across(tab, saffron, 12, 5)
  expect bookings(tab) == ".....00000000....."
  drag_across(tab, hare, 2, 7)
  expect bookings(tab) == "..11111100000....."
  drag_across(tab, saffron, 9, 3)
  expect bookings(tab) == "..111111..000....."
}

// The Marigold Nebula rises at about 00:11.
test "a drag across the whole night books only the hours after a target rises" {
  set_time_limit(60s)
  tab = open_game(known_game())
  drag_across(tab, "Marigold Nebula", 0, 17)
  expect bookings(tab) == "..........22222222"
}

test "a drag may run from one very edge of a row to the other" {
  set_time_limit(60s)
  tab = open_game(known_game())
  for expected in ["111111111111111111", ".................."] {
    tab.point_at(bars_of(hare), 2.0, 15.0)
    tab.pointer_down()
    tab.point_at(bars_of(hare), tab.bounding_box(bars_of(hare)).width - 2.0, 15.0)
    tab.pointer_up()
    expect bookings(tab) == expected
  }
}

// Tab goes from a target's name to its half hours.
fn enter_row(tab: BrowserTab, title: Str) { tab.press_in("Show {title}", "tab") }

test "the keyboard can book one half hour of its choice, and see the sky then" {
  set_time_limit(60s)
  tab = open_game(known_game())
  enter_row(tab, "Hare Nebula")
  for key in ["right", "right", "right", "left", "space"] { tab.press(key) }
  expect bookings(tab) == "..1..............."
  expect tab.texts(css(".panorama time")) == ["20:45"]
  tab.press("tab")
  expect tab.texts(css(".panorama time")) == ["19:30"]
}

fn outcome(tab: BrowserTab) -> List<Text> {
  [bookings(tab)] + tab.texts(css(".panorama time, .stack-panel h2"))
}

// This row has half hours that are gone, free, its own, another's and below the horizon.
test "on every half hour of a row, a key does just what a click does" {
  set_time_limit(180s)
  var game = known_game()
  for slot in [0, 3] { game.book(4, slot) }
  game.book(1, 4)
  for _ in 0..2 { game.pass_slot() }

  tab = open_game(game)
  clicked = List.filled_by(18, slot => {
    drag_across(tab, "Foxglove Galaxy", slot, slot)
    outcome(tab)
  })

  expect clicked[17][0] == "4.4.44............"

  tab.hover(css("h1"))
  tab.store(:local, "observatory", json.encode(game))
  tab.reload()
  enter_row(tab, "Foxglove Galaxy")
  for key in ["end", "right", "home", "left"] { tab.press(key) }
  for slot in 0..18 {
    tab.press(if slot % 2 == 0 { "space" } else { "enter" })
    expect outcome(tab) == clicked[slot]
    tab.press("right")
  }
}

test "a touch that turns into a scroll books nothing" {
  set_time_limit(60s)
  tab = open_game(known_game())
  tab.finger_down(bars_of(saffron), 200.0, 15.0)
  expect tab.count(css(".strip .mine")) == 1
  tab.cancel_touch()
  expect tab.count(css(".strip .mine")) == 0 and saved_game(tab).booked_minutes() == 0
}

test "a second finger on a row doesn't take the half hours between the two" {
  set_time_limit(60s)
  tab = open_game(known_game())
  drag_across(tab, hare, 6, 11)
  tab.finger_down(bars_of(saffron), middle_of_slot(tab, saffron, 1), 15.0)
  tab.finger_down(bars_of(saffron), middle_of_slot(tab, saffron, 16), 15.0, finger: 2)
  tab.finger_move(bars_of(saffron), middle_of_slot(tab, saffron, 2), 15.0)
  tab.finger_up()
  tab.finger_up(finger: 2)
  expect bookings(tab) == ".00...111111......"
}

// Another pointer does the first few of these, somewhere else on the row.
type Meddling = hover | touch | slide | lift

fn meddle(tab: BrowserTab, step: Meddling) {
  match step {
    :hover => point_at_slot(tab, saffron, 9)
    :touch => tab.finger_down(bars_of(saffron), middle_of_slot(tab, saffron, 16), 15.0, finger: 2)
    :slide => tab.finger_move(bars_of(saffron), middle_of_slot(tab, saffron, 14), 15.0, finger: 2)
    :lift => tab.finger_up(finger: 2)
  }
}

test "a drag books what its own pointer crossed, whatever another does before or after it moves" {
  set_time_limit(120s)
  tab = open_game(known_game())
  for count in 1..=Meddling.all.size {
    for moves_first in [false, true] {
      tab.finger_down(bars_of(saffron), middle_of_slot(tab, saffron, 1), 15.0)
      if moves_first {
        tab.finger_move(bars_of(saffron), middle_of_slot(tab, saffron, 3), 15.0)
      }

      for step in Meddling.all[..count] { meddle(tab, step) }
      if not moves_first {
        tab.finger_move(bars_of(saffron), middle_of_slot(tab, saffron, 3), 15.0)
      }

      tab.finger_up()
      if Meddling.all[count - 1] is :touch | :slide { meddle(tab, :lift) }
      expect bookings(tab) == ".000.............."
      tab.click("Clear")
    }
  }
}

test "the chart has the famous targets and two smudges, and gives no smudge away" {
  set_time_limit(60s)
  tab = open_game(known_game())
  expect tab.texts(css(".target strong")) == [
    "Saffron Galaxy", "Hare Nebula", "Marigold Nebula", "Foxglove Galaxy", "Smudge 40", "Smudge 42",
  ]
  expect tab.texts(css(".target small"))[3..]
    == ["Barred spiral galaxy", "Something reddish", "Something reddish"]
  expect tab.texts(css(".absent button")) == ["Clover Galaxy (best in February)"]
}

// The galaxy's first slot is seen through air that lets 12 percent by, and its best through 93.
test "each bar is as tall as its light, and the Moon's band ends when it sets" {
  set_time_limit(60s)
  tab = open_game(known_game())
  bars = tab.bounding_boxes(css(".target.selected .strip i"))
  full = tab.bounding_box(bars_of(saffron)).height
  expect (bars[0].height / full).is_near(0.12, 0.015)
    and (bars[12].height / full).is_near(0.93, 0.015)

  // A four-day moon sets soon after dusk.
  expect tab.count(css(".hours .moonlit")) == 1
    and tab.count(css(".hours .moonlit:first-child")) == 1
  expect tab.texts(css(".hours time")) == ["20:00", "22:00", "00:00", "02:00", "04:00"]
}

// By its last half hour the Moon has set, and the air lets 85 percent of this nebula's light by.
test "with better gear, a bar is still a share of the best that the gear can do" {
  set_time_limit(60s)
  tab = open_game(late_game())
  tab.click("Show Foxglove Nebula")
  full = tab.bounding_box(css(".target.selected .strip")).height
  last = tab.bounding_box(css(".target.selected .strip span:last-child i"))
  expect (last.height / full).is_near(0.85, 0.015)
}

test "the chart's times stand apart and stay on it, however long the night or narrow the window" {
  set_time_limit(240s)
  tab = open_game(known_game(), pointer: each(Pointer.all))
  var game = known_game()
  for hours in [9, 10, 11, 12, 8, 7, 5, 6] {
    while game.night.dark_minutes() != hours * 60 { game.begin_next_night() }
    tab.store(:local, "observatory", json.encode(game))

    // From 560 and 980, the times have to share their line with the names and the buttons.
    for width in [320, 360, 560, 570, 990, 1366] {
      tab.resize(width, 800)
      (chart, times) = (tab.bounding_box(css(".planner")), tab.bounding_boxes(css(".hours time")))
      expect times.all(it => chart.x <= it.x and it.x + it.width <= chart.x + chart.width)
      for at in 1..times.size {
        expect times[at].x - times[at - 1].x - times[at - 1].width >= 5.0
      }
    }
  }
}
