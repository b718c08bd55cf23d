// What the chart and the night's bar say that the bookings will bring in.
import json
import test_tabs { BoundingBox, BrowserTab, becomes_true, css, open_tab }
import ../helpers {
  Pointer, add_hours, are_apart, drag_across, open_game, press, run_to_dawn, run_until, savings,
}
import ../rules/game { Game }
import ../rules/games { after_greedy_nights, known_game }
import ../rules/planning
import ../rules/player { observe, sleep_until }
import ../rules/target { Edition }

with test_tabs

// Each row that has a figure, as its name and then that figure.
fn figures(tab: BrowserTab) -> List<Text> {
  tab.texts(css(".target:has(.expected) :is(strong, .expected)"))
    .map(text => text.replace(" by dawn", ""))
}

// It's in the bar's status, which a screen reader announces.
fn total(tab: BrowserTab) -> List<Text> { tab.texts(css(".controls [role=status] .total")) }

// It's the only row with a figure, so the total is the same.
fn saffron_reads(tab: BrowserTab, figure: Str) -> Bool {
  figures(tab) == ["Saffron Galaxy", figure] and total(tab) == ["Expect {figure[1..]} by dawn"]
}

fn shows_nothing(tab: BrowserTab) -> Bool { figures(tab) == [] and total(tab) == [] }

test "a third hour is seen to earn no more than two, and Clear takes the figure away" {
  set_time_limit(60s)
  tab = open_game(known_game())
  expect shows_nothing(tab)
  for figure in ["+$22", "+$58", "+$58"] {
    add_hours(tab, 1)
    expect saffron_reads(tab, figure)
  }

  tab.click("Clear")
  expect shows_nothing(tab)
}

test "two rows share a night, through a reload, until a drag gives one of them all of it" {
  set_time_limit(60s)
  tab = open_game(known_game())
  add_hours(tab, 4)
  for button in ["Show Hare Nebula", "Fill the night"] { tab.click(button) }
  for _ in 0..2 {
    expect figures(tab) == ["Saffron Galaxy", "+$134", "Hare Nebula", "+$89"]
    expect total(tab) == ["Expect $223 by dawn"]
    tab.reload()
  }

  // Both ends of the nebula's row are gold, so a drag from one of them frees it first.
  drag_across(tab, "Hare Nebula", 0, 17)
  expect saffron_reads(tab, "+$134")
  drag_across(tab, "Hare Nebula", 0, 17)
  expect figures(tab) == ["Hare Nebula", "+$160"] and total(tab) == ["Expect $160 by dawn"]
}

test "a figure falls as the night pays, and leaves out prints that are on sale already" {
  set_time_limit(120s)
  tab = open_game(known_game())
  tab.click("Fill the night")
  expect saffron_reads(tab, "+$206")
  run_until(tab, "22:30")
  expect saffron_reads(tab, "+$148") and savings(tab) == "$46"
  for (time, figure) in [("00:30", "+$72"), ("04:00", "+$0")] {
    run_until(tab, time)
    expect saffron_reads(tab, figure)
  }

  tab.click("Carry on")
  expect tab.is_visible("Observing") and saffron_reads(tab, "+$0")
  tab.click("Skip to dawn")
  expect shows_nothing(tab) and savings(tab) == "$170" and tab.is_visible("Sell all prints for $36")
  press(tab, "Next clear night")
  add_hours(tab, 1)
  expect saffron_reads(tab, "+$0")
}

test "a supernova's catch and its light curve each count on the night that they'll be paid" {
  set_time_limit(120s)
  tab = open_game(known_game())
  for _ in 0..3 { press(tab, "Sleep instead") }
  add_hours(tab, 4)
  expect saffron_reads(tab, "+$134")
  for figure in ["+$290", "+$0", "+$78"] {
    add_hours(tab, 1)
    expect saffron_reads(tab, figure)
    run_to_dawn(tab)
    press(tab, "Next clear night")
  }
}

test "a purchase changes the figure at once" {
  set_time_limit(60s)
  var game = known_game()
  observe(edit game, 0)
  sleep_until(edit game, 4)
  tab = open_game(game)
  add_hours(tab, 3)
  expect saffron_reads(tab, "+$0")
  for button in ["Workshop", "Buy the 20 cm mirror for $150", "Tonight"] { tab.click(button) }
  expect saffron_reads(tab, "+$156")
}

test "a screen reader gets a row's figure with its +" {
  set_time_limit(60s)
  tab = open_game(known_game())
  add_hours(tab, 1)
  id = tab.attribute("Another hour on Saffron Galaxy", "aria-describedby") else ""
  expect tab.texts(css("#{id}")) == ["+$22 by dawn"]
}

test "another tab's figures follow this one's bookings and its night" {
  set_time_limit(60s)
  first = open_game(known_game())
  second = open_tab("/")
  first.click("Fill the night")
  expect saffron_reads(second, "+$206")
  run_until(first, "22:30")
  expect saffron_reads(second, "+$148")
}

fn layout(tab: BrowserTab) -> List<BoundingBox> {
  tab.bounding_boxes(
    css(".controls, .controls button, .target, .target :is(strong, .strip, .strip > span, button)")
  )
}

// From 560 to 740, and from 960 to 1280, the bar's words and its buttons compete for one line.
const widths = [320, 390, 560, 660, 740, 780, 960, 1040, 1100, 1160, 1200, 1280, 1366]

test "a figure that comes or goes moves no row, bar or button, at any width" {
  set_time_limit(480s)
  tab = open_game(known_game())
  for width in widths {
    tab.resize(width, 2000)
    before = layout(tab)
    add_hours(tab, 4)
    expect saffron_reads(tab, "+$134") and (width, layout(tab)) == (width, before)
    expect not tab.overflows_horizontally(css("html"))
    for button in ["Fill the night", "Clear"] {
      tab.click(button)
      expect (width, layout(tab)) == (width, before)
    }
  }
}

test "nothing moves when the last booked half hour goes by, in a night that's still running" {
  set_time_limit(240s)
  var game = known_game()
  game.book(0, 0)
  tab = open_game(game)
  for width in [320, 740, 1100, 1366] {
    tab.resize(width, 2000)
    tab.store(:local, "observatory", json.encode(game))
    tab.click("Start observing")
    before = layout(tab)
    expect saffron_reads(tab, "+$0") and becomes_true(2s, () => shows_nothing(tab))
    expect tab.is_visible("Observing") and (width, layout(tab)) == (width, before)
    tab.click("Pause")
  }
}

const booked_stepper = ".stepper:has(.expected) :is(button, .booked, .expected)"

// How far a booked row's hours and figure keep from the nearer of its − and +.
fn clearance(tab: BrowserTab) -> F64 {
  [less, hours, figure, more] =
    tab.bounding_boxes(css(booked_stepper)) else panic("just one row should be booked")
  min(
    min(hours.x, figure.x) - (less.x + less.width),
    more.x - max(hours.x + hours.width, figure.x + figure.width),
  )
}

// The least room that a name must have, in each of the chart's three layouts.
fn room_for_name(chart_width: F64) -> F64 {
  if chart_width < 540.0 {
    chart_width - 210.4
  } else if chart_width < 700.0 {
    124.3
  } else {
    150.0
  }
}

// These are either side of each change in the chart's layout, and in the page's.
const turning_widths = [320, 390, 557, 558, 600, 680, 959, 960, 980, 982, 1255, 1256, 1366, 1920]

// Three tablets, and a phone on its side.
const touch_windows: List<(Int, Int)> = [(1024, 768), (600, 900), (1180, 820), (844, 390)]

test "with a finger or a mouse, in any window, a figure in the thousands has room, as has a name" {
  set_time_limit(240s)
  pointer = each(Pointer.all)
  tab = open_game(after_greedy_nights(27), pointer: pointer)
  tab.resize(1024, 768)
  more = "Another hour on Moth Cluster"

  // Two hours earn all that the whole night does.
  for buttons in [[more, more].list(), ["Fill the night"]] {
    for button in buttons {
      if pointer == :finger { tab.tap(button) } else { tab.click(button) }
    }

    expect figures(tab) == ["Moth Cluster", "+$1,408"] and total(tab) == ["Expect $1,408 by dawn"]
    for (width, height) in touch_windows + turning_widths.map(it => (it, 800)).list() {
      tab.resize(width, height)
      expect (width, clearance(tab) >= 2.0) == (width, true)
      expect are_apart(tab.bounding_boxes(css(booked_stepper)))
      expect ["html", ".controls p"].all(part => not tab.overflows_horizontally(css(part)))
      side = if pointer == :finger { 36.0 } else { 26.0 }
      expect tab.bounding_boxes(css(".stepper button")).all(it => min(it.width, it.height) >= side)
      room = room_for_name(tab.bounding_box(css(".planner")).width)
      expect tab.bounding_boxes(css(".target strong")).all(name => name.width >= room)
    }
  }
}

// Digits are all one width, and no night's hours are written longer than these.
test "with a finger or a mouse, at any width, the longest hours have room" {
  set_time_limit(240s)
  var game = known_game()
  while game.night.dark_minutes() < 12 * 60 { game.begin_next_night() }
  id = planning.rows(game).max_by(it => planning.openings(game, it).size) else panic("none is up")
  for slot in planning.openings(game, id)[..21] { game.book(id, slot) }
  tab = open_game(game, pointer: each(Pointer.all))
  expect tab.texts(css(".booked.some")) == ["10½ h"]
  for width in turning_widths {
    tab.resize(width, 800)
    expect (width, clearance(tab) >= 2.0) == (width, true)
  }
}

// All that a target could ever pay is more than it can on any one night.
test "no sky has a figure with more than four digits" (seed: u32) {
  for picture in Game(seed).pictures {
    target = picture.target
    supernova = (150 + 75) * target.rarity / 100
    prints = Edition.all.sum(it => target.price(it))
    expect target.features.sum(it => target.bounty(it)) + prints + supernova < 10_000
  }
}

test "How to play explains the figures" {
  set_time_limit(60s)
  tab = open_game(known_game())
  tab.click("How to play")
  expect tab.has_text(css(".guide"), "A booked row shows what you can expect from it by dawn")
}
