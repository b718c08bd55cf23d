// That the chart stays where it is in the window when it's pressed.
import test_tabs { BoundingBox, BrowserTab, css, wait }
import ../helpers {
  Pointer, booked_rows, known_game, middle, on_show, open_game, press_at, scroll_until, sleep_until,
}
import ../rules/game { Game }

with test_tabs

// The Saffron Galaxy has a supernova, so its panel is much taller than any other.
fn fourth_night() -> Game {
  var game = known_game()
  sleep_until(edit game, 4)
  game
}

// The rows are laid out in 64ths of a pixel, which adding a scroll to them may round.
fn is_still(tab: BrowserTab, before: [BoundingBox]) -> Bool {
  after = tab.bounding_boxes(css(".target"))
  after.size == before.size and every at in 0..after.size {
    after[at].x == before[at].x
      and after[at].width == before[at].width
      and after[at].y.is_near(before[at].y, 0.05)
  }
}

// Presses one spot some times, where the target was at first. No row may move.
fn press_steadily(tab: BrowserTab, pointer: Pointer, target: Str, times: Int) {
  (rows, spot) = (tab.bounding_boxes(css(".target")), middle(tab.bounding_box(target)))
  for _ in 0..times {
    press_at(tab, pointer, spot)
    wait(600ms)
    expect is_still(tab, rows)
  }
}

test "at the foot of the page, three clicks on a + all go to its own target" {
  set_time_limit(60s)
  tab = open_game(fourth_night())
  tab.resize(1366, 768)
  scroll_until(tab, css(".outlook"), 0.0)
  press_steadily(tab, :mouse, "Another hour on Smudge 42", 3)
  expect booked_rows(tab) == ["Smudge 42", "3 h"] and on_show(tab) == "Smudge 42"
}

test "on a phone, taps on a row's +, name or bars show its target and move no row" {
  set_time_limit(120s)
  (part, times, booked) = each(
    ("Another hour on Hare Nebula", 2, "2 h"),
    ("Show Hare Nebula", 1, "0 h"),
    ("Half hours on Hare Nebula", 1, "½ h"),
  )
  tab = open_game(fourth_night(), pointer: :finger)
  tab.resize(390, 844)
  scroll_until(tab, "Another hour on Hare Nebula", 844.0 - 200.0)
  press_steadily(tab, :finger, css("[aria-label='{part}']"), times)
  expect tab.texts(css(".booked")) == ["0 h", booked, "0 h", "0 h", "0 h", "0 h", "0 h"]
  expect on_show(tab) == "Hare Nebula"
}

test "on the first night, two taps on a smudge's + give it two hours" {
  set_time_limit(60s)
  tab = open_game(known_game(), pointer: :finger)
  tab.resize(412, 915)
  scroll_until(tab, "Another hour on Smudge 40", 915.0 - 200.0)
  press_steadily(tab, :finger, "Another hour on Smudge 40", 2)
  expect booked_rows(tab) == ["Smudge 40", "2 h"]
}
