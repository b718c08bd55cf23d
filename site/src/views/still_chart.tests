// That the chart stays where it is in the window when it's pressed. Most of these begin on night 4,
// when a supernova makes the Saffron Galaxy's panel much taller than any other.
import random
import test_tabs { BoundingBox, BrowserTab, css, wait }
import ../helpers {
  Pointer, booked_rows, middle, on_show, open_game, overlaps_any, press_at, scroll_until,
}
import ../rules/games { after_chasing, known_game, late_game }
import ../rules/player { sleep_until }

with test_tabs

// The rows are laid out in 64ths of a pixel, which adding a scroll to them may round.
fn is_still(tab: BrowserTab, before: [BoundingBox]) -> Bool {
  after = tab.bounding_boxes(css(".target"))
  after.size == before.size and every at in 0..after.size {
    after[at].x == before[at].x
      and after[at].width == before[at].width
      and after[at].y.is_near(before[at].y, 0.05)
  }
}

// Presses one spot some times, where the target was at first. No row may move.
fn press_steadily(tab: BrowserTab, pointer: Pointer, target: Str, times: Int) {
  (rows, spot) = (tab.bounding_boxes(css(".target")), middle(tab.bounding_box(target)))
  for _ in 0..times {
    press_at(tab, pointer, spot)
    wait(600ms)
    expect is_still(tab, rows)
  }
}

test "at the foot of the page, three clicks on a + all go to its own target" {
  set_time_limit(60s)
  tab = open_game(after_chasing([]))
  tab.resize(1366, 768)
  scroll_until(tab, css(".outlook"), 0.0)
  press_steadily(tab, :mouse, "Another hour on Smudge 42", 3)
  expect booked_rows(tab) == ["Smudge 42", "3 h"] and on_show(tab) == "Smudge 42"
}

test "on a phone, taps on a row's +, name or bars show its target and move no row" {
  set_time_limit(120s)
  (part, times, booked) = each(
    ("Another hour on Hare Nebula", 2, "2 h"),
    ("Show Hare Nebula", 1, "0 h"),
    ("Half hours on Hare Nebula", 1, "½ h"),
  )
  tab = open_game(after_chasing([]), pointer: :finger)
  tab.resize(390, 844)
  scroll_until(tab, "Another hour on Hare Nebula", 844.0 - 200.0)
  press_steadily(tab, :finger, css("[aria-label='{part}']"), times)
  expect tab.texts(css(".booked")) == ["0 h", booked, "0 h", "0 h", "0 h", "0 h", "0 h"]
  expect on_show(tab) == "Hare Nebula"
}

test "on the first night, two taps on a smudge's + give it two hours" {
  set_time_limit(60s)
  tab = open_game(known_game(), pointer: :finger)
  tab.resize(412, 915)
  scroll_until(tab, "Another hour on Smudge 40", 915.0 - 200.0)
  press_steadily(tab, :finger, "Another hour on Smudge 40", 2)
  expect booked_rows(tab) == ["Smudge 40", "2 h"]
}

// The chart is below the picture in the first five. The tallest have little or nothing to scroll.
const windows: List<(Int, Int, Pointer)> = [
  (320, 568, :finger), (412, 915, :finger), (844, 390, :finger), (820, 1180, :finger),
  (700, 2000, :mouse), (1024, 768, :finger), (1366, 768, :mouse), (1920, 1080, :mouse),
]

table Part | selector: Str             | shows_target: Bool {
  name     | ".name"                   | true
  bars     | ".strip"                  | true
  less     | ".stepper > :first-child" | false
  more     | ".stepper > :last-child"  | true
}

fn is_in_reach(tab: BrowserTab, target: Str, height: Int) -> Bool {
  box = tab.bounding_box(target)
  0.0 <= box.y
    and box.y + box.height <= F64(height)
    and not overlaps_any(box, tab.bounding_boxes(css(".news, .controls")))
}

// Scrolls to the top of the page, to its foot or to somewhere between, and then on to the target.
fn come_upon(tab: BrowserTab, target: Str, height: Int, edit rng: random.Rng) {
  scroll_until(tab, target, F64([9_000, -9_000, rng.below(height)][rng.below(3)]))
  if not is_in_reach(tab, target, height) { scroll_until(tab, target, F64(height) / 2.0) }
}

test "no press on a row moves any row, in any window, however far it's scrolled" {
  set_time_limit(480s)
  (width, height, pointer) = each(windows)
  var paused = late_game()
  paused.pass_slot()
  tab = open_game(each(after_chasing([]), paused), pointer: pointer)
  tab.resize(width, height)
  var rng = random.new(width)
  titles = tab.texts(css(".target strong"))
  for _ in 0..24 {
    // The first row comes up often, since on the fourth night its panel is the odd one out.
    row = if rng.chance(0.3) { 0 } else { rng.below(titles.size) }
    part = Part.all[rng.below(Part.all.size)]
    target = css(".target:nth-child({row + 2}) {part.selector}")
    shown = if part.shows_target and not tab.is_disabled(target) {
      titles[row]
    } else {
      on_show(tab)
    }

    come_upon(tab, target, height, edit rng)
    press_steadily(tab, pointer, target, 1)
    expect on_show(tab) == shown
  }
}

test "nor does a key on a row, a target that's below the horizon, or one in the sky view" {
  set_time_limit(240s)
  (width, height, pointer) = each(windows)
  var game = known_game()
  sleep_until(edit game, 8)
  tab = open_game(game, pointer: pointer)
  tab.resize(width, height)
  host = on_show(tab)
  for target in [css(".absent button:first-of-type"), css(".marker:first-child")] {
    scroll_until(tab, target, F64(height) / 2.0)
    press_steadily(tab, pointer, target, 1)
    expect on_show(tab) != host

    tab.focus("Half hours on {host}")
    rows = tab.bounding_boxes(css(".target"))
    tab.press("space")
    expect is_still(tab, rows) and on_show(tab) == host
  }
}

test "nor does the first booking after a damaged save, which takes the notice away" {
  set_time_limit(240s)
  (width, height, pointer) = each(windows)
  tab = open_game(known_game(), pointer: pointer)
  tab.resize(width, height)
  for part in [Part.more, Part.bars] {
    tab.store(:local, "observatory", "damaged")
    tab.reload()
    target = css(".target.selected {part.selector}")
    if not is_in_reach(tab, target, height) { scroll_until(tab, target, F64(height) / 2.0) }
    expect tab.count(css(".alert")) == 1
    press_steadily(tab, pointer, target, 1)
    expect tab.count(css(".alert")) == 0
  }
}

fn gap_above_sky(tab: BrowserTab) -> F64 {
  picture = tab.bounding_box(css(".picture"))
  tab.bounding_box(css(".panorama")).y - picture.y - picture.height
}

test "room that was added to hold the chart goes with the night, or with the window's width" {
  set_time_limit(120s)
  tab = open_game(after_chasing([]))
  tab.resize(700, 2000)
  usual = gap_above_sky(tab)
  press_steadily(tab, :mouse, "Show Smudge 42", 1)
  tab.resize(700, 1900)
  expect gap_above_sky(tab) > usual + 100.0
  if each(false, true) { tab.click("Sleep instead") } else { tab.resize(720, 1900) }
  expect gap_above_sky(tab).is_near(usual, 0.05)
}

test "a target can be chosen in the Workshop's sky view, where there's no chart to hold" {
  set_time_limit(60s)
  tab = open_game(known_game())
  tab.click("Workshop")
  tab.click(css(".marker:nth-child(2)"))
  tab.click("Tonight")
  expect on_show(tab) == "Hare Nebula"
}
