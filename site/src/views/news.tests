import json
import test_tabs { BoundingBox, BrowserTab, css, open_tab, role, wait }
import ../helpers { open_game, overlaps_any, run_to_dawn }
import ../rules/game { Game }
import ../rules/games { known_game }

with test_tabs

const finds = "Saffron Galaxy: main body, spiral arms, dust lanes, newborn stars confirmed. +$170"
const tip = "The astronomy club tips you off about Smudge 49."

fn does_tip_cover(tab: BrowserTab, things: [BoundingBox]) -> Bool {
  tab.bounding_boxes(css("*", text: tip)).any(box => overlaps_any(box, things))
}

test "the first night's news covers neither the features nor the Workshop's offers" {
  set_time_limit(120s)
  (width, height) = each((1366, 768), (390, 800))
  tab = open_game(known_game())
  tab.resize(width, height)
  tab.click("Fill the night")
  run_to_dawn(tab)
  wait(1s)
  features = tab.bounding_boxes(css(".features li"))
  expect not does_tip_cover(tab, features)
  expect features.size == 5 and features.all(row => row.y + row.height <= F64(height))
  expect not overlaps_any(tab.bounding_box(css(".controls")), features)

  tab.click(role(:tab, "Workshop"))
  expect not does_tip_cover(tab, tab.bounding_boxes(css(".parts li")))
}

const watched = "#picture, .features li, .target, .parts li, header button, main button"

test "in any room and window, news is in sight, and covers and moves nothing" {
  set_time_limit(240s)
  (width, height) = each((320, 700), (390, 800), (700, 400), (960, 700), (1366, 768))
  tab = open_game(known_game())
  tab.resize(width, height)
  tab.click("Fill the night")
  run_to_dawn(tab)

  // This tab shows the same game, but wasn't there for the news.
  quiet = open_tab("/")
  quiet.resize(width, height)
  for room in ["Workshop", "Gallery", "Logbook", "Tonight"] {
    for either in [tab, quiet] {
      either.click(role(:tab, room))
      either.scroll_by(role(:tab, room), 0.0, -1000.0)
    }

    (news, things) = (tab.bounding_boxes(css("*", text: tip)), tab.bounding_boxes(css(watched)))
    expect news.all(it => it.y >= 0.0 and it.y + it.height <= F64(height))
    expect not does_tip_cover(tab, things) and things == quiet.bounding_boxes(css(watched))
    expect not tab.overflows_horizontally(css("html"))
  }
}

fn after_first_night() -> BrowserTab {
  tab = open_game(known_game())
  tab.resize(390, 800)

  // A screen reader speaks only what's added to a log that's already there.
  expect tab.is_visible("No news tonight") and tab.count(role(:log)) == 1
  tab.click("Fill the night")
  run_to_dawn(tab)
  tab
}

test "the latest news comes first, and the rest can be read until there's a new sky" {
  set_time_limit(120s)
  tab = after_first_night()
  expect tab.texts(css("[role=log] p")) == [tip, finds]
  tab.press("n")
  expect tab.is_visible("No news tonight") and tab.count(css("[role=log] p")) == 0
  tab.click("All news (2)")
  expect tab.texts(css("dialog li")) == ["{tip} Night 1", "{finds} Night 1"]
  tab.click("Close")
  tab.store(:local, "observatory", json.encode(Game(2)))
  expect tab.is_disabled("All news (0)")
}

test "news stays in sight down the page, clear of the bar and of a picture that's scrolled back" {
  set_time_limit(120s)
  tab = after_first_night()
  for (width, height) in [(1366, 400), (390, 800)] {
    tab.resize(width, height)
    tab.scroll_by(css(".outlook"), 0.0, 3000.0)
    strip = tab.bounding_box(css(".news"))
    expect strip.y == 0.0 and not strip.overlaps(tab.bounding_box(css(".controls")))
    chart = tab.bounding_box(css(".planner"))
    tab.press_in("All news (2)", "enter")
    tab.click("Close")
    expect tab.bounding_box(css(".planner")) == chart
  }

  tab.press("n")
  for button in ["Fill the night", "Start observing"] { tab.click(button) }
  expect tab.bounding_box(css("#picture")).y.is_near(tab.bounding_box(css(".news")).height, 1.0)
}
