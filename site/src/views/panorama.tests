import json
import test_tabs { BrowserTab, css, role }
import ../helpers { open_game, press }
import ../rules/game { Game }
import ../rules/games { known_game, late_game }
import ../rules/moon
import ../rules/player { sleep_until }
import ../rules/sky { Place }
import ../rules/target { Target }

with test_tabs

const canvas = ".panorama canvas"

// Where the chosen target's marker is, as shares of the way across and down the panorama.
fn marker_at(tab: BrowserTab) -> (F64, F64) {
  (frame, marker) = (tab.bounding_box(css(canvas)), tab.bounding_box(css(".marker.selected")))
  (
    (marker.x + marker.width / 2.0 - frame.x) / frame.width,
    (marker.y + marker.height / 2.0 - frame.y) / frame.height,
  )
}

test "the sky shows the date and the time, and only the targets that are up" {
  set_time_limit(60s)
  tab = open_game(known_game())
  expect tab.texts(css(".panorama small, .panorama time")) == ["8 September, year 1", "19:30"]
  expect tab.count(css(".marker")) == 5
  tab.click("Show Marigold Nebula")
  expect tab.count(css(".marker.selected")) == 0
}

// The galaxy is due south at 01:43, when it's 56 degrees up. The horizon is 0.8 of the way down.
test "pointing at a half hour turns the sky to it" {
  set_time_limit(60s)
  tab = open_game(known_game())
  expect marker_at(tab).0 < 0.25
  strip = css(".target.selected .strip")
  tab.point_at(strip, tab.bounding_box(strip).width * 12.5 / 18.0, 10.0)
  expect tab.texts(css(".panorama time")) == ["01:45"]
  (across, down) = marker_at(tab)
  expect across.is_near(0.5, 0.01) and down.is_near(0.8 * (1.0 - 56.0 / 92.0), 0.01)
  tab.hover(css("h1"))
  expect tab.texts(css(".panorama time")) == ["19:30"]
}

test "the sky goes back to the present when the chart is left by the keyboard" {
  set_time_limit(60s)
  tab = open_game(known_game())
  tab.hover(css(".target.selected .strip"))
  tab.press_in(role(:tab, "Workshop"), "enter")
  expect tab.is_visible(css(".workshop")) and tab.texts(css(".panorama time")) == ["19:30"]
}

// The chart's last row is a smudge that a new sky hasn't charted.
test "whether its room is left or it's taken off the chart, a row leaves the clock right" {
  set_time_limit(120s)
  tab = open_game(late_game())

  // If the page scrolled, the pointer would leave the row in the ordinary way.
  tab.resize(1280, 1600)
  for room in ["Workshop", "Gallery", "Logbook"] {
    tab.hover(css(".target:last-of-type .strip"))
    expect tab.texts(css(".panorama time")) != ["21:30"]
    tab.press_in(role(:tab, room), "enter")
    tab.click(role(:tab, "Tonight"))
    expect tab.texts(css(".panorama time")) == ["21:30"]
  }

  tab.hover(css(".target:last-of-type .strip"))
  tab.store(:local, "observatory", json.encode(known_game()))
  expect tab.texts(css(".panorama time")) == ["19:30"]
}

test "a target's path turns gold where it's booked" {
  set_time_limit(60s)
  tab = open_game(known_game())
  frame = tab.bounding_box(css(canvas))
  (x, y) = (frame.width * 0.48, frame.height * 0.314)
  expect tab.color_at(css(canvas), x, y).r < 150
  tab.click("Another hour on Saffron Galaxy")
  expect tab.color_at(css(canvas), x, y).r > 200
}

test "a waxing crescent is lit on its western edge, toward the sunset" {
  set_time_limit(60s)
  game = known_game()
  tab = open_game(game)
  at = heavens.project(moon.place(game.night).direction(game.night, F64(game.night.dusk())))
  scale = tab.bounding_box(css(canvas)).width / heavens.width
  reds =
    [-8.5, 0.0, 8.5].map(step => tab.color_at(css(canvas), (at.x + step) * scale, at.y * scale).r)
  expect reds.map(red => red > 180) == [false, false, true]
}

// Whether the selected target's name is wholly in the sky, near its marker, and clear of its ring
// and of the other words.
fn is_name_clear(tab: BrowserTab) -> Bool {
  name = tab.bounding_box(css(".marker.selected span"))
  (sky, marker) = (tab.bounding_box(css(canvas)), tab.bounding_box(css(".marker.selected")))
  apart = (name.y + name.height / 2.0 - marker.y - marker.height / 2.0).abs()
  tab.bounding_boxes(css(".panorama :is(h2, time)")).all(words => not words.overlaps(name))
    and sky.x <= name.x
    and name.x + name.width <= sky.x + sky.width
    and sky.y <= name.y
    and name.y + name.height <= sky.y + sky.height
    and 13.5 <= apart <= 45.0
}

test "on a small phone at dusk on night 5, the galaxy's name and the date are apart" {
  set_time_limit(60s)
  tab = open_game(known_game())
  tab.resize(320, 640)
  for _ in 0..4 { press(tab, "Sleep instead") }
  expect tab.texts(css(".panorama :is(.selected, small)"))
    == ["Saffron Galaxy", "9 October, year 1"]
  expect is_name_clear(tab)
}

// A sky whose first target has the longest name there is, and is due south at midnight on a long
// night with a long date.
fn sky_with_target_at(declination: Int) -> Game {
  var game = known_game()
  sleep_until(edit game, 400)
  while not game.night.date().contains("December") { game.begin_next_night() }
  target = game.pictures[0].target
  place = Place { best_day: F64(game.night.day % 365), declination: F64(declination) }
  moved = Target { ..target, name: "Marigold Asterism", place }
  json.try_decode<Game>(json.encode(game).replace(json.encode(target), json.encode(moved)))
    else panic("the altered sky was refused")
}

test "from east to west, high or low, a name keeps clear of the heading at any width" {
  set_time_limit(480s)
  game = sky_with_target_at(each(-6, 20, 34))
  tab = open_game(game)
  tab.click("Show Marigold Asterism")
  tab.focus(css(".target.selected .strip"))
  for width in [320, 420, 599, 600, 960, 1366] {
    tab.resize(width, 2000)
    tab.press("home")
    for slot in 0..24 {
      if game.pictures[0].target.place.is_above_horizon(
        game.night,
        game.night.start_of(slot) + 15,
      ) {
        expect (width, slot, is_name_clear(tab)) == (width, slot, true)
      }

      tab.press("right")
    }
  }
}
