import test_tabs { BoundingBox, BrowserTab, css, role, wait }
import ../helpers { known_game, open_game }

with test_tabs

const tip = "The astronomy club tips you off about Smudge 49."

fn overlap(these: [BoundingBox], those: [BoundingBox]) -> Bool {
  these.any(one => those.any(other => one.overlaps(other)))
}

test "the first night's news covers neither the features nor the Workshop's offers" {
  set_time_limit(120s)
  (width, height) = each((1366, 768), (390, 800))
  tab = open_game(known_game())
  tab.resize(width, height)
  for button in ["Fill the night", "Start observing", "Skip to dawn"] { tab.click(button) }
  wait(1s)
  features = tab.bounding_boxes(css(".features li"))
  expect not overlap(tab.bounding_boxes(css("*", text: tip)), features)
  expect features.size == 5 and features.all(row => row.y + row.height <= F64(height))
  expect not overlap(tab.bounding_boxes(css(".controls")), features)

  tab.click(role(:tab, "Workshop"))
  expect not overlap(tab.bounding_boxes(css("*", text: tip)), tab.bounding_boxes(css(".parts li")))
}
