// That a finger on the chart books when it taps or drags, and does nothing when it scrolls.
import test_tabs { BrowserTab, css, wait }
import ../helpers { booked_rows, on_show, open_game, open_on_laptop, saved_game, scroll_until }
import ../rules/game { Game }
import ../rules/games { after_chasing, known_game }

with test_tabs

fn open_chart_on_phone(game: Game) -> BrowserTab {
  tab = open_game(game, pointer: :finger)
  tab.resize(390, 844)
  tab.tap("Go to the chart")
  tab
}

fn scrolled(tab: BrowserTab) -> F64 { -tab.bounding_box(css("html")).y }

test "the right button books nothing, and doesn't show the row's target" {
  set_time_limit(60s)
  tab = open_on_laptop()
  tab.right_click(css("{hare} [aria-label^='00:00']"))
  expect booked_rows(tab) == [] and on_show(tab) == "Saffron Galaxy"
}

test "a mouse's drag shows its target and turns bars gold, but books only when it's let go" {
  set_time_limit(60s)
  tab = open_on_laptop()
  tab.hover(css("{hare} [aria-label^='01:30']"))
  tab.pointer_down()
  tab.hover(css("{hare} [aria-label^='00:00']"))
  expect on_show(tab) == "Hare Nebula" and tab.count(css("{hare} .mine")) == 4
  expect tab.texts(css(".selected .booked")) == ["0 h"] and tab.count(css(".expected, .total")) == 0
  tab.pointer_up()
  expect booked_rows(tab) == ["Hare Nebula", "2 h"]
  expect tab.texts(css(".total, .expected")) == ["Expect $63 by dawn", "+$63 by dawn"]
}

test "a scroll that begins on another row's bars leaves Fill the night to the chosen target" {
  set_time_limit(60s)
  tab = open_chart_on_phone(known_game())
  tab.tap("Show Hare Nebula")
  before = scrolled(tab)
  tab.finger_down("Half hours on Smudge 40", 170.0, 15.0)
  tab.finger_move("Half hours on Smudge 40", 170.0, 135.0)
  tab.finger_up()
  expect scrolled(tab) < before - 60.0
  expect booked_rows(tab) == [] and on_show(tab) == "Hare Nebula"
  tab.tap("Fill the night")
  expect booked_rows(tab) == ["Hare Nebula", "9 h"]
  expect tab.texts(css(".expected")) == ["+$160 by dawn"]
}

test "a finger that's dragged along the bars books them, and shows their target" {
  set_time_limit(60s)
  tab = open_chart_on_phone(known_game())
  from = css("[aria-label='Half hours on Hare Nebula'] [aria-label^='00:00']")
  to = css("[aria-label='Half hours on Hare Nebula'] [aria-label^='01:30']")
  tab.finger_down(from, 8.0, 15.0)
  tab.finger_move(to, 8.0, 15.0)
  tab.finger_up()
  expect booked_rows(tab) == ["Hare Nebula", "2 h"] and on_show(tab) == "Hare Nebula"
  expect tab.texts(css(".expected")) == ["+$63 by dawn"]
}

// The Hare Nebula's row has a −, and bars that are free, its own and another's.
fn shared_night() -> Game {
  var game = known_game()
  for slot in 0..12 { game.book(slot / 6, slot) }
  game
}

const hare = "[aria-label='Half hours on Hare Nebula']"

fn is_untouched(tab: BrowserTab) -> Bool {
  on_show(tab) == "Saffron Galaxy" and saved_game(tab) == shared_night()
}

test "a scroll changes nothing, wherever on the chart or the sky it begins and however it slants" {
  set_time_limit(240s)
  (width, height) = each((390, 844), (1024, 500))
  tab = open_game(shared_night(), pointer: :finger)
  tab.resize(width, height)
  starts: List<Text> = [
    "Show Hare Nebula",
    "An hour less on Hare Nebula",
    "Another hour on Hare Nebula",
    css("{hare} > :nth-child(3)"),
    css("{hare} > :nth-child(9)"),
    css("{hare} > :nth-child(15)"),
    css(".absent button"),
    css(".marker:nth-child(2)"),
  ]
  for start in starts {
    scroll_until(tab, start, F64(height) / 2.0)
    var places = Set<Int>()
    for (across, down) in [(0.0, -60.0), (20.0, 60.0), (-20.0, -60.0)] {
      tab.finger_down(start, 8.0, 8.0)
      expect (start, is_untouched(tab)) == (start, true)
      tab.finger_move(start, 8.0 + across, 8.0 + down)
      tab.finger_up()
      expect (start, is_untouched(tab)) == (start, true)
      _ = places.add(scrolled(tab).to_int() else panic("a scroll is a number"))
    }

    expect places.size > 1
  }
}

// A test's page stops as the finger lifts, so the event is sent by hand, as a gliding page sends
// it.
fn flick(tab: BrowserTab) {
  tab.finger_down("Show Smudge 40", 8.0, 8.0)
  tab.cancel_touch()
  tab.fire_event(css("html"), "scroll")
}

test "a finger that stops a gliding page changes nothing, and a tap after that books" {
  set_time_limit(120s)
  tab = open_chart_on_phone(shared_night())
  flick(tab)
  tab.tap(css("{hare} > :nth-child(15)"))
  expect is_untouched(tab)

  // Some browsers don't say when the page has come to rest.
  flick(tab)
  if each(false, true) { tab.fire_event(css("html"), "scrollend") } else { wait(200ms) }
  tab.tap(css("{hare} > :nth-child(15)"))
  expect booked_rows(tab)[2..] == ["Hare Nebula", "3½ h"] and on_show(tab) == "Hare Nebula"
}

test "quick taps along a row all book, though the first has the page scrolled to hold the chart" {
  set_time_limit(60s)
  tab = open_chart_on_phone(after_chasing([]))
  for slot in 1..=4 { tab.tap(css("{hare} > :nth-child({slot})")) }
  expect booked_rows(tab) == ["Hare Nebula", "2 h"]
}

test "a tap books at once after a scroll that didn't glide" {
  set_time_limit(60s)
  tab = open_chart_on_phone(known_game())
  tab.finger_down(css(hare), 170.0, 15.0)
  tab.finger_move(css(hare), 170.0, 135.0)
  tab.finger_up()
  tab.tap(css(hare))
  expect booked_rows(tab) == ["Hare Nebula", "½ h"]
}
