import test_tabs { css }
import ../helpers { open_game, open_on_laptop, run_to_dawn }
import ../rules/games { known_game, late_game }
import ../rules/player { observe }

with test_tabs

test "an empty logbook says so" {
  set_time_limit(60s)
  tab = open_game(known_game())
  tab.click("Logbook")
  expect tab.is_visible("Nothing yet. Your first discovery goes here.")
  expect tab.texts(css(".stats dd"))
    == ["0 h", "0 of 18", "$0", "$0", "$0", "0 caught of 0, 0 light curves"]
}

test "the logbook lists the newest first, and totals discoveries apart from prints" {
  set_time_limit(60s)
  var game = known_game()
  observe(edit game, 0, from: 11, to: 13)
  game.sell_prints(0)
  game.begin_next_night()
  observe(edit game, 5, from: 5, to: 13)
  tab = open_game(game)
  tab.click("Logbook")
  expect tab.texts(css("tbody td")) == [
    "Anchor Nebula", "Identified: planetary nebula", "2", "$14",
    "Saffron Galaxy", "Sold prints", "1", "$12",
    "Saffron Galaxy", "Main body", "1", "$10",
  ]
  expect tab.texts(css(".stats dd"))
    == ["5 h", "0 of 18", "$24", "$12", "$0", "0 caught of 0, 0 light curves"]
}

test "Paid sorts the lines from the least, and then from the most" {
  set_time_limit(60s)
  tab = open_on_laptop()
  tab.click("Fill the night")
  run_to_dawn(tab)
  for button in ["Sell all prints for $36", "Logbook"] { tab.click(button) }
  pay = css("tbody td:last-child")
  expect tab.texts(pay) == ["$36", "$72", "$52", "$36", "$10"]
  tab.click("Paid")
  expect tab.texts(pay) == ["$10", "$36", "$36", "$52", "$72"]
  tab.click("Paid")
  expect tab.texts(pay) == ["$72", "$52", "$36", "$36", "$10"]
}

// These are added up from the save's own lines. The last two make its $3,383 and the $7,370 spent.
test "late in a game, the totals cover every picture" {
  set_time_limit(60s)
  tab = open_game(late_game())
  tab.click("Logbook")
  expect tab.texts(css(".stats dd"))
    == ["255½ h", "15 of 18", "$7,684", "$3,069", "$0", "0 caught of 0, 0 light curves"]
}
