// That a finger on the chart books when it taps or drags, and does nothing when it scrolls.
import test_tabs { BrowserTab, css }
import ../helpers { booked_rows, known_game, on_show, open_game }
import ../rules/game { Game }

with test_tabs

fn open_chart_on_phone(game: Game) -> BrowserTab {
  tab = open_game(game, pointer: :finger)
  tab.resize(390, 844)
  tab.tap("Go to the chart")
  tab
}

fn scrolled(tab: BrowserTab) -> F64 { -tab.bounding_box(css("html")).y }

test "a scroll that begins on another row's bars leaves Fill the night to the chosen target" {
  set_time_limit(60s)
  tab = open_chart_on_phone(known_game())
  tab.tap("Show Hare Nebula")
  before = scrolled(tab)
  tab.finger_down("Half hours on Smudge 40", 170.0, 15.0)
  tab.finger_move("Half hours on Smudge 40", 170.0, 135.0)
  tab.finger_up()
  expect scrolled(tab) < before - 60.0
  expect booked_rows(tab) == [] and on_show(tab) == "Hare Nebula"
  tab.tap("Fill the night")
  expect booked_rows(tab) == ["Hare Nebula", "9 h"]
  expect tab.texts(css(".expected")) == ["+$160 by dawn"]
}

test "a finger that's dragged along the bars books them, and shows their target" {
  set_time_limit(60s)
  tab = open_chart_on_phone(known_game())
  from = css("[aria-label='Half hours on Hare Nebula'] [aria-label^='00:00']")
  to = css("[aria-label='Half hours on Hare Nebula'] [aria-label^='01:30']")
  tab.finger_down(from, 8.0, 15.0)
  tab.finger_move(to, 8.0, 15.0)
  tab.finger_up()
  expect booked_rows(tab) == ["Hare Nebula", "2 h"] and on_show(tab) == "Hare Nebula"
  expect tab.texts(css(".expected")) == ["+$63 by dawn"]
}
