import json
import test_tabs { BrowserTab, becomes_true, css, open_tab, wait }
import ../helpers {
  Spot, middle, on_show, open_game, open_on_laptop, press, press_twice, run_to_dawn, saved_game,
}
import ../rules/games { known_game, late_game }
import ../rules/player { observe }

with test_tabs

fn status(tab: BrowserTab) -> List<Text> { tab.texts(css(".controls p > *")) }

fn standing(tab: BrowserTab) -> List<Text> { tab.texts(css(".standing dd")) }

test "a night is booked, watched until dawn, paid for, and followed by another" {
  set_time_limit(120s)
  tab = open_game(known_game())
  expect tab.is_disabled("Start observing")
  tab.click("Another hour on Saffron Galaxy")
  expect status(tab) == ["1 h of 9 h booked", "8 h would go unused.", "Expect $22 by dawn"]
  tab.click("Show Hare Nebula")
  tab.click("Start observing")
  expect status(tab) == ["Observing", "The telescope is idle.", "Expect $22 by dawn"]
  expect becomes_true(20s, () => tab.is_visible("Saffron Galaxy: main body confirmed. +$10"))
  expect becomes_true(20s, () => tab.is_visible("Dawn"))

  // The picture has followed the telescope.
  expect tab.texts(css(".figures dd"))[..2] == ["1 h", "10.7"]
  expect status(tab) == ["Dawn", "1 discovery paid $10."] and standing(tab) == ["1 of 66", "$10"]
  tab.click("Sell all prints for $12")
  wait(500ms)
  tab.click("Next clear night")
  expect standing(tab) == ["1 of 66", "$22"] and saved_game(tab).night_number == 2
  expect tab.count(css(".strip .mine")) == 0
}

test "Skip to dawn shows the target whose hour came last, and reports on both" {
  set_time_limit(60s)
  tab = open_on_laptop()
  for title in ["Saffron Galaxy", "Hare Nebula"] { tab.click("Another hour on {title}") }
  expect tab.texts(css(".expected")) == ["+$22 by dawn", "+$23 by dawn"]
  expect on_show(tab) == "Hare Nebula"
  run_to_dawn(tab)
  expect on_show(tab) == "Saffron Galaxy" and status(tab) == ["Dawn", "2 discoveries paid $20."]
  expect tab.is_visible("Sell all prints for $25")
}

test "a pause or a reload stops the clock, and nothing is lost or paid twice" {
  set_time_limit(120s)
  tab = open_game(known_game())
  tab.click("Fill the night")
  expect status(tab)
    == ["9 h of 9 h booked", "Every dark hour is spoken for.", "Expect $206 by dawn"]
  tab.click("Start observing")
  expect becomes_true(10s, () => saved_game(tab).slots_passed == 3)
  tab.click("Pause")
  wait(5s)
  expect status(tab)[0] == "Paused at 21:00"
  tab.click("Carry on")
  expect becomes_true(10s, () => saved_game(tab).slots_passed == 4)
  tab.reload()
  expect status(tab)[0] == "Paused at 21:30"
  tab.click("Carry on")
  tab.click("Skip to dawn")

  var unbroken = known_game()
  observe(edit unbroken, 0)
  expect saved_game(tab) == unbroken and standing(tab) == ["4 of 66", "$170"]
  expect tab.is_visible("The astronomy club tips you off about Smudge 49.")
}

test "the rest of a paused night can be given to another target, but not the hours that are gone" {
  set_time_limit(120s)
  var game = known_game()
  for slot in 0..18 { game.book(0, slot) }
  for _ in 0..4 { game.pass_slot() }
  tab = open_game(game)
  tab.click("Clear")
  expect tab.is_disabled("Carry on")
  tab.click("Show Smudge 42")
  tab.click("Fill the night")
  expect tab.texts(css(".booked.some")) == ["2 h", "7 h"]
  tab.click("Carry on")
  tab.click("Skip to dawn")
  expect tab.is_visible("Smudge 42 is the Kettle Nebula: emission nebula. +$15")
}

test "a double click at dawn doesn't skip a night or start one" {
  set_time_limit(60s)
  var game = known_game()
  observe(edit game, 0, to: 0)
  tab = open_game(game)
  expect status(tab) == ["Dawn", "Nothing new, but every exposure is kept."]
  tab.double_click("Next clear night")
  expect saved_game(tab).night_number == 2
  wait(500ms)
  tab.click("Sleep instead")
  expect saved_game(tab).night_number == 3
}

test "two tabs that run the same night use each half hour once" {
  set_time_limit(120s)
  first = open_game(known_game())
  first.click("Fill the night")
  second = open_tab("/")
  second.set_frame_rate(4)
  first.click("Start observing")
  second.click("Start observing")
  wait(3s)
  expect first.is_visible("Pause") != second.is_visible("Pause")
  (if first.is_visible("Pause") { first } else { second }).click("Skip to dawn")
  wait(1s)
  expect standing(first) == ["4 of 66", "$170"] and standing(second) == ["4 of 66", "$170"]
  expect saved_game(first).pictures[0].minutes == 9 * 60
}

// The Foxglove Nebula passes a clarity of 40, and its framed print fetches 40 × 2.74. The Compass
// Asterism passes 10, for 10 × 0.1 × 3.22. Smudge 95 is identified, for 10 × 3.52.
test "late in a game, dawn reports just that night's finds, and each sale is of the right prints" {
  set_time_limit(120s)
  var game = late_game()
  for slot in 3..13 { game.book(13, slot) }
  for slot in 13..15 { game.book(15, slot) }
  observe(edit game, 16, from: 15)
  tab = open_game(game)
  expect status(tab) == ["Dawn", "1 discovery paid $35."] and standing(tab)[1] == "$3,418"
  if each(false, true) {
    tab.click("Show Foxglove Nebula")
    tab.click("Sell for $109")
    expect standing(tab)[1] == "$3,527"
    tab.click("Sell all prints for $3")
  } else {
    tab.click("Sell all prints for $112")
  }

  expect standing(tab)[1] == "$3,530"
}

fn do_buttons_fit(tab: BrowserTab, width: Int) -> Bool {
  tab.resize(width, 640)
  buttons = tab.bounding_boxes(css(".controls button"))
  buttons.all(button => button.x >= 0.0 and button.x + button.width <= F64(width))
    and not tab.overflows_horizontally(css(".controls .buttons"))
    and not tab.overflows_horizontally(css(".controls .primary"))
}

test "at every stage of a night, its buttons and their words fit a window of any width" {
  set_time_limit(120s)
  tab = open_game(known_game())
  widths = [320, 360, 560, 960]
  expect widths.filter(width => not do_buttons_fit(tab, width)) == []
  for button in ["Fill the night", "Start observing", "Skip to dawn", "Next clear night"] {
    press(tab, button)
    expect widths.filter(width => not do_buttons_fit(tab, width)) == []
  }
}

test "Sleep instead ignores a second click, and steady clicking still goes on" {
  set_time_limit(60s)
  tab = open_game(known_game())
  for expected in ["2 15 September", "2 15 September", "3 24 September"] {
    tab.click("Sleep instead")
    expect tab.texts(css(".panorama h2")) == ["Night {expected}, year 1"]
    wait(300ms)
  }
}

test "the wait is half a second, and neither the other buttons nor N have one" {
  set_time_limit(60s)
  tab = open_game(known_game())
  for button in ["Fill the night", "Clear", "Fill the night", "Start observing", "Skip to dawn"] {
    tab.click(button)
  }

  tab.click("Sell all prints for $36")
  tab.press("n")
  expect saved_game(tab).night_number == 2 and standing(tab)[1] == "$206"
  wait(490ms)
  tab.click("Sleep instead")
  expect saved_game(tab).night_number == 2
  wait(10ms)
  tab.click("Sleep instead")
  expect saved_game(tab).night_number == 3
}

// The spot that's this far into a button. Pointing at it fails if the button is covered there.
fn spot_on(tab: BrowserTab, button: Str, x: F64, y: F64) -> Spot {
  tab.point_at(button, x, y)
  box = tab.bounding_box(button)
  Spot { x: box.x + x, y: box.y + y }
}

test "two clicks on Clear don't sleep through the night" {
  set_time_limit(60s)
  tab = open_game(known_game())
  tab.resize(1366, 768)
  tab.click("Fill the night")
  wait(1s)
  press_twice(tab, :mouse, middle(tab.bounding_box("Clear")))
  expect saved_game(tab).night_number == 1 and status(tab)[0] == "0 h of 9 h booked"
}

test "on a phone, two clicks near the left end of Next clear night go on by one night" {
  set_time_limit(60s)
  var game = known_game()
  observe(edit game, 0, to: 0)
  tab = open_game(game)
  tab.resize(390, 800)
  press_twice(tab, :mouse, spot_on(tab, "Next clear night", 50.0, 15.0))
  expect saved_game(tab).night_number == 2
}

test "on a phone, two clicks on Sell all prints leave it dawn" {
  set_time_limit(60s)
  var game = known_game()
  observe(edit game, 0)
  tab = open_game(game)
  tab.resize(390, 800)
  press_twice(tab, :mouse, middle(tab.bounding_box("Sell all prints for $36")))
  expect saved_game(tab).night_number == 1 and status(tab)[0] == "Dawn"
  expect standing(tab)[1] == "$206"
}

type Stage = unbooked | booked | running | dawn | dawn_with_prints

fn go_to_stage(tab: BrowserTab, stage: Stage) {
  var game = known_game()
  match stage {
    :unbooked => {}
    :booked | :running => for slot in 0..9 { game.book(0, slot) }
    :dawn => observe(edit game, 0, to: 0)
    :dawn_with_prints => observe(edit game, 0)
  }

  if tab.is_visible("Pause") { tab.click("Pause") }
  tab.store(:local, "observatory", json.encode(game))
  if stage == :running { tab.click("Start observing") }
  wait(500ms)
}

test "a double click on either end of any button passes a night only if its first click does" {
  set_time_limit(480s)
  tab = open_game(known_game())
  tab.resize(each(320, 390, 1366), 800)
  for stage in Stage.all {
    go_to_stage(tab, stage)
    for button in tab.texts(css(".controls button:enabled")) {
      nights = if button == "Sleep instead" or button == "Next clear night" { 1 } else { 0 }
      for share in [0.1, 0.9] {
        press_twice(tab, :mouse, spot_on(tab, button, tab.bounding_box(button).width * share, 10.0))
        expect (stage, button, saved_game(tab).night_number) == (stage, button, 1 + nights)
        go_to_stage(tab, stage)
      }
    }
  }
}

test "if dawn comes during a double click on the bar, no night is passed" {
  set_time_limit(120s)
  var game = known_game()
  game.book(0, 17)
  for _ in 0..17 { game.pass_slot() }
  tab = open_game(game)
  tab.click("Carry on")
  wait(600ms)
  tab.hover("Pause")
  tab.pointer_down()
  expect becomes_true(450ms, () => tab.is_visible("Next clear night"))
  tab.pointer_up()
  tab.click("Next clear night")
  expect saved_game(tab).night_number == 1
}

// Whether the first row's bars and its + are in the window, between the news and the bar.
fn is_first_row_in_view(tab: BrowserTab) -> Bool {
  (news, bar) = (tab.bounding_box(css(".news")), tab.bounding_box(css(".controls")))
  tab.bounding_boxes(css(".axis + .target :is(.strip, button)")).all(part => {
    part.x >= 0.0
      and part.x + part.width <= bar.width
      and part.y >= news.y + news.height
      and part.y + part.height <= bar.y
  })
}

test "on a phone, one press brings the chart into view, and books nothing" {
  set_time_limit(60s)
  (width, height) = each((390, 800), (320, 700))
  tab = open_game(known_game())
  tab.resize(width, height)
  expect not is_first_row_in_view(tab)
  tab.click("Go to the chart")
  expect is_first_row_in_view(tab) and saved_game(tab) == known_game()
  expect not tab.overflows_horizontally(css("html")) and do_buttons_fit(tab, width)
}

test "wherever the chart is below the picture, a night that can be booked offers the way to it" {
  set_time_limit(240s)
  var partly_booked = known_game()
  partly_booked.book(0, 3)
  tab = open_game(each(known_game(), partly_booked, late_game()))
  for (width, height) in [(320, 568), (559, 800), (560, 800), (740, 360), (959, 700)] {
    tab.resize(width, height)
    tab.scroll_by(css("h1"), 0.0, -5000.0)
    button = tab.bounding_box("Go to the chart")
    expect button.y >= 0.0 and button.y + button.height <= F64(height)
    on_bar = tab.bounding_boxes(css(".controls :is(strong, small, button)"))
    expect on_bar.count(it => it.overlaps(button)) == 1
    tab.click("Go to the chart")
    expect is_first_row_in_view(tab) and tab.is_focused(css(".planner"))
  }

  tab.resize(960, 700)
  expect not tab.is_visible("Go to the chart")
}
