import test_tabs { BoundingBox, BrowserTab, css, open_tab, role, wait }
import ../helpers { known_game, open_game }

with test_tabs

const tip = "The astronomy club tips you off about Smudge 49."

fn overlap(these: [BoundingBox], those: [BoundingBox]) -> Bool {
  these.any(one => those.any(other => one.overlaps(other)))
}

test "the first night's news covers neither the features nor the Workshop's offers" {
  set_time_limit(120s)
  (width, height) = each((1366, 768), (390, 800))
  tab = open_game(known_game())
  tab.resize(width, height)
  for button in ["Fill the night", "Start observing", "Skip to dawn"] { tab.click(button) }
  wait(1s)
  features = tab.bounding_boxes(css(".features li"))
  expect not overlap(tab.bounding_boxes(css("*", text: tip)), features)
  expect features.size == 5 and features.all(row => row.y + row.height <= F64(height))
  expect not overlap(tab.bounding_boxes(css(".controls")), features)

  tab.click(role(:tab, "Workshop"))
  expect not overlap(tab.bounding_boxes(css("*", text: tip)), tab.bounding_boxes(css(".parts li")))
}

const watched = "#picture, .features li, .target, .parts li, header button, main button"

test "in any room and window, news is in sight, and covers and moves nothing" {
  set_time_limit(240s)
  (width, height) = each((320, 700), (390, 800), (700, 400), (960, 700), (1366, 768))
  tab = open_game(known_game())
  tab.resize(width, height)
  for button in ["Fill the night", "Start observing", "Skip to dawn"] { tab.click(button) }

  // This tab shows the same game, but wasn't there for the news.
  quiet = open_tab("/")
  quiet.resize(width, height)
  for room in ["Workshop", "Gallery", "Logbook", "Tonight"] {
    for either in [tab, quiet] {
      either.click(role(:tab, room))
      either.scroll_by(role(:tab, room), 0.0, -1000.0)
    }

    (news, things) = (tab.bounding_boxes(css("*", text: tip)), tab.bounding_boxes(css(watched)))
    expect news.all(it => it.y >= 0.0 and it.y + it.height <= F64(height))
    expect not overlap(news, things) and things == quiet.bounding_boxes(css(watched))
    expect not tab.overflows_horizontally(css("html"))
  }
}
