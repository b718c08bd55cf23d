// What the chart and the night's bar say that the bookings will bring in.
import json
import test_tabs { BoundingBox, BrowserTab, css, wait }
import ../helpers {
  add_hours, known_game, observe, open_game, press, run_to_dawn, run_until, savings, sleep_until,
}
import ../rules/game { Game }
import ../rules/planning

with test_tabs

// Each row that has a figure, as its name and then that figure.
fn figures(tab: BrowserTab) -> List<Text> {
  tab.texts(css(".target:has(.expected) :is(strong, .expected)"))
    .map(text => text.replace(" by dawn", ""))
}

fn saffron_reads(tab: BrowserTab, figure: Str) -> Bool {
  figures(tab) == ["Saffron Galaxy", figure]
}

fn shows_nothing(tab: BrowserTab) -> Bool { figures(tab) == [] }

test "a third hour is seen to earn no more than two, and Clear takes the figure away" {
  set_time_limit(60s)
  tab = open_game(known_game())
  expect shows_nothing(tab)
  for figure in ["+$22", "+$58", "+$58"] {
    add_hours(tab, 1)
    expect saffron_reads(tab, figure)
  }

  tab.click("Clear")
  expect shows_nothing(tab)
}

fn drag_whole_row(tab: BrowserTab, title: Str) {
  strip = css("[aria-label='Half hours on {title}']")
  tab.point_at(strip, 2.0, 15.0)
  tab.pointer_down()
  tab.point_at(strip, tab.bounding_box(strip).width - 2.0, 15.0)
  tab.pointer_up()
}

test "two rows share a night, through a reload, until a drag gives one of them all of it" {
  set_time_limit(60s)
  tab = open_game(known_game())
  add_hours(tab, 4)
  for button in ["Show Hare Nebula", "Fill the night"] { tab.click(button) }
  for _ in 0..2 {
    expect figures(tab) == ["Saffron Galaxy", "+$134", "Hare Nebula", "+$89"]
    tab.reload()
  }

  // Both ends of the nebula's row are gold, so a drag from one of them frees it first.
  drag_whole_row(tab, "Hare Nebula")
  expect saffron_reads(tab, "+$134")
  drag_whole_row(tab, "Hare Nebula")
  expect figures(tab) == ["Hare Nebula", "+$160"]
}

test "a figure falls as the night pays, and leaves out prints that are on sale already" {
  set_time_limit(120s)
  tab = open_game(known_game())
  tab.click("Fill the night")
  expect saffron_reads(tab, "+$206")
  run_until(tab, "22:30")
  expect saffron_reads(tab, "+$148") and savings(tab) == "$46"
  for (time, figure) in [("00:30", "+$72"), ("04:00", "+$0")] {
    run_until(tab, time)
    expect saffron_reads(tab, figure)
  }

  tab.click("Carry on")
  expect tab.is_visible("Observing") and saffron_reads(tab, "+$0")
  tab.click("Skip to dawn")
  expect shows_nothing(tab) and savings(tab) == "$170" and tab.is_visible("Sell all prints for $36")
  press(tab, "Next clear night")
  add_hours(tab, 1)
  expect saffron_reads(tab, "+$0")
}

test "a supernova's catch and its light curve each count on the night that they'll be paid" {
  set_time_limit(120s)
  tab = open_game(known_game())
  for _ in 0..3 { press(tab, "Sleep instead") }
  add_hours(tab, 4)
  expect saffron_reads(tab, "+$134")
  for figure in ["+$290", "+$0", "+$78"] {
    add_hours(tab, 1)
    expect saffron_reads(tab, figure)
    run_to_dawn(tab)
    press(tab, "Next clear night")
  }
}

test "a purchase changes the figure at once" {
  set_time_limit(60s)
  var game = known_game()
  observe(edit game, 0)
  sleep_until(edit game, 4)
  tab = open_game(game)
  add_hours(tab, 3)
  expect saffron_reads(tab, "+$0")
  for button in ["Workshop", "Buy the 20 cm mirror for $150", "Tonight"] { tab.click(button) }
  expect saffron_reads(tab, "+$156")
}

test "a screen reader gets a row's figure with its +" {
  set_time_limit(60s)
  tab = open_game(known_game())
  add_hours(tab, 1)
  id = tab.attribute("Another hour on Saffron Galaxy", "aria-describedby") else ""
  expect tab.texts(css("#{id}")) == ["+$22 by dawn"]
}

fn chart_layout(tab: BrowserTab) -> List<BoundingBox> {
  tab.bounding_boxes(css(".target, .target :is(strong, .strip, .strip > span, button)"))
}

test "a figure that comes or goes moves nothing on the chart" {
  set_time_limit(240s)
  tab = open_game(known_game())
  for width in [320, 1366] {
    tab.resize(width, 2000)
    before = chart_layout(tab)
    add_hours(tab, 4)
    expect saffron_reads(tab, "+$134") and chart_layout(tab) == before
    expect not tab.overflows_horizontally(css("html"))
    tab.click("Clear")
    expect chart_layout(tab) == before
  }
}
