import test_tabs { css, open_blank_tab, open_tab, role }
import ./helpers { known_game, observe, open_game, saved_game }

with test_tabs

test "the guide greets a first visit, and afterward waits to be asked for" {
  set_time_limit(60s)
  tab = open_tab("/")
  tab.click("Go outside")
  tab.click("Fill the night")
  tab.reload()
  expect not tab.is_visible("Go outside") and tab.is_enabled("Start observing")
  tab.click("How to play")
  expect tab.is_visible("Go outside")
}

test "a night can be planned and started from the keyboard, but not from another room" {
  set_time_limit(60s)
  tab = open_game(known_game())
  for key in ["a", "a", "z", "j", "a", "k", "k", "a"] { tab.press(key) }
  expect tab.texts(css(".booked")) == ["1 h", "1 h", "0 h", "0 h", "0 h", "1 h"]
  tab.click("Workshop")
  tab.press("a")
  tab.click("Tonight")
  tab.press("n")
  expect tab.is_visible("Pause") and saved_game(tab).booked_minutes() == 180
}

test "a new sky replaces the game only if that's confirmed" {
  set_time_limit(60s)
  var game = known_game()
  observe(edit game, 0)
  tab = open_game(game)
  tab.click("Show Smudge 49")
  tab.click("Logbook")
  tab.click("Start over with a new sky")
  tab.click("Keep playing")
  expect saved_game(tab) == game
  tab.click("Start over with a new sky")
  tab.click("Erase and start over")
  expect tab.texts(css(".standing dd")) == ["0", "$0"]
    and tab.is_visible("Nothing but static, so far")
  expect saved_game(tab).pictures[0].target != game.pictures[0].target
}

test "a damaged save is reported, and a new game can be played" {
  set_time_limit(60s)
  tab = open_blank_tab()
  tab.store(:local, "observatory", `{"seed":1,"cash":`)
  tab.visit("/")
  expect tab.has_text(css(".alert"), "couldn't be read")
  tab.click("Fill the night")
  expect tab.count(css(".alert")) == 0 and saved_game(tab).booked_minutes() == 540
}
