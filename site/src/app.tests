import json
import test_tabs { BrowserTab, becomes_true, css, open_blank_tab, open_tab, role, wait }
import ./helpers { on_show, open_game, press, saved_game, savings }
import ./rules/game { Game }
import ./rules/games { after_greedy_nights, forged, known_game, late_game }
import ./rules/player { observe, play_greedy_night, sleep_until }

with test_tabs

test "the guide greets a first visit, and afterward waits to be asked for" {
  set_time_limit(60s)
  tab = open_tab("/")
  tab.click("Go outside")
  tab.click("Fill the night")
  tab.reload()
  expect not tab.is_visible("Go outside") and tab.is_enabled("Start observing")
  tab.click("How to play")
  expect tab.is_visible("Go outside")
}

test "README.md's first night goes as it says, on a first visit" {
  set_time_limit(120s)
  tab = open_tab("/")
  tab.set_frame_rate(4)
  tab.click("Go outside")
  press(tab, "Another hour on {tab.texts(css(".target strong"))[0]}")
  expect tab.texts(css(".axis + .target :is(.booked, .expected)")) == ["1 h", "+$22 by dawn"]
  tab.click("Start observing")
  expect becomes_true(30s, () => tab.is_visible("1 discovery paid $10."))
  tab.click("Sell all prints for $12")
  expect savings(tab) == "$22"
  for button in ["Next clear night", "Fill the night"] { press(tab, button) }
  expect saved_game(tab).night_number == 2 and tab.is_enabled("Start observing")
}

test "a night can be planned and started from the keyboard, but not from another room" {
  set_time_limit(60s)
  tab = open_game(known_game())
  for key in ["a", "a", "z", "j", "a", "k", "k", "a"] { tab.press(key) }
  expect tab.texts(css(".booked")) == ["1 h", "1 h", "0 h", "0 h", "0 h", "1 h"]
  tab.click("Workshop")
  tab.press("a")
  tab.click("Tonight")
  tab.press("n")
  expect tab.is_visible("Pause") and saved_game(tab).booked_minutes() == 180
}

fn hold(tab: BrowserTab, key: Str, repeats: Int) {
  tab.key_down(key)
  for _ in 0..repeats { tab.key_repeat(key) }
  tab.key_up(key)
}

test "holding N a little too long still starts the night" {
  set_time_limit(60s)
  tab = open_game(known_game())
  tab.click("Fill the night")
  hold(tab, "n", 1)
  expect tab.is_visible("Pause")
}

test "a key that's held switches something once, and only the keys that step go on stepping" {
  set_time_limit(120s)
  tab = open_game(known_game())
  hold(tab, "j", 2)
  hold(tab, "k", 1)
  hold(tab, "a", 3)
  hold(tab, "z", 1)
  expect tab.texts(css(".booked")) == ["0 h", "2 h", "0 h", "0 h", "0 h", "0 h"]

  tab.focus(css(".target:last-of-type .strip"))
  for repeats in 1..=3 {
    for key in ["n", "space", "enter"] {
      before = tab.texts(css(".controls p, .booked"))
      hold(tab, key, repeats)
      expect tab.texts(css(".controls p, .booked")) != before
      hold(tab, key, repeats)
      expect tab.texts(css(".controls p, .booked")) == before
    }
  }
}

test "a new sky replaces the game only if that's confirmed" {
  set_time_limit(60s)
  var game = known_game()
  observe(edit game, 0)
  tab = open_game(game)
  tab.click("Show Smudge 49")
  tab.click("Logbook")
  tab.click("Start over with a new sky")
  tab.click("Keep playing")
  expect saved_game(tab) == game
  tab.click("Start over with a new sky")
  tab.click("Erase and start over")
  expect tab.texts(css(".cash")) == ["$0"] and tab.is_visible("Nothing but static, so far")
  expect saved_game(tab).pictures[0].target != game.pictures[0].target
}

test "a new sky opens on its first row, whichever picture was on show" {
  set_time_limit(60s)
  tab = open_game(known_game())
  tab.click("Show Hare Nebula")
  start_over(tab)
  expect saved_game(tab).seed != 1 and on_show(tab) == tab.texts(css(".target strong"))[0]
}

test "Escape declines to start over, and a yes stops the night that another tab is running" {
  set_time_limit(120s)
  var game = known_game()
  observe(edit game, 0)
  game.begin_next_night()
  for slot in 0..18 { game.book(7, slot) }
  watcher = open_game(game)
  other = open_tab("/")
  other.click("Logbook")
  other.click("Start over with a new sky")
  other.press("escape")
  expect saved_game(other) == game

  // The new sky hasn't charted the smudge that the first tab is showing.
  watcher.click("Show Smudge 49")
  watcher.click("Start observing")
  other.click("Start over with a new sky")
  other.click("Erase and start over")
  wait(3s)
  expect watcher.is_disabled("Start observing") and watcher.count(css(".target.selected")) == 1
  expect (saved_game(other).night_number, saved_game(other).slots_passed) == (1, 0)
}

test "two tabs can't sell the same prints, or spend the same dollars" {
  set_time_limit(120s)
  var game = known_game()
  observe(edit game, 0)
  first = open_game(game)
  second = open_tab("/")
  first.click("Sell all prints for $36")
  expect second.is_disabled("None ready") and second.texts(css(".cash")) == ["$206"]
  for tab in [first, second] { tab.click("Workshop") }
  expect second.is_enabled("Buy the fan-cooled camera for $120")
  first.click("Buy the 20 cm mirror for $150")
  expect second.is_disabled("Buy the fan-cooled camera for $120")
  expect second.texts(css(".cash")) == ["$56"]
}

test "a damaged save is reported, and a new game can be played" {
  set_time_limit(60s)
  tab = open_blank_tab()
  tab.store(:local, "observatory", `{"seed":1,"cash":`)
  tab.visit("/")
  expect tab.has_text(css(".alert"), "couldn't be read")
  tab.click("Fill the night")
  expect tab.count(css(".alert")) == 0 and saved_game(tab).booked_minutes() == 540
}

test "a save that's well formed but breaks a rule is reported too, and a copy of it is kept" {
  set_time_limit(60s)
  var game = known_game()
  for _ in 0..8 {
    game.begin_next_night()
    observe(edit game, 0)
  }

  (before, after) = each(
    ("mirror_15", "mirror_70"),
    (`"pay":10`, `"pay":11`),
    ("\"light\":{game.pictures[0].light},", `"light":3689348814741911,`),
  )
  damaged = json.encode(game).replace(before, after)
  tab = open_blank_tab()
  tab.store(:local, "observatory", damaged)
  tab.visit("/")
  expect tab.has_text(css(".alert"), "couldn't be read") and tab.texts(css(".cash")) == ["$0"]
  tab.click("Fill the night")
  expect tab.stored(:local, "observatory.unread") == damaged
}

test "the nights that are forecast are the nights that come" {
  set_time_limit(60s)
  tab = open_game(known_game())
  forecast = tab.texts(css(".outlook li"))
  for promised in forecast {
    wait(500ms)
    tab.click("Sleep instead")
    date = tab.texts(css(".panorama small"))[0].cut(',').0
    lit = tab.texts(css(".moon-name"))[0].cut(',').1 else panic("the Moon has no figure")
    dark = saved_game(tab).night.dark_minutes() / 60
    expect promised == "{date} Moon{lit} · {dark} h"
  }
}

test "the survey is declared complete on the night of its last feature, and play goes on" {
  set_time_limit(180s)
  var game = known_game(), eve = known_game()
  while game.discovery_count() < 66 {
    eve = copy game
    play_greedy_night(edit game)
  }

  tab = open_game(eve)
  expect not tab.is_visible("The survey is complete")
  tab.store(:local, "observatory", json.encode(game))
  expect tab.is_visible("The survey is complete")
  expect tab.has_text(css(".finale"), "the last of 66 features on night {eve.night_number}.")
  expect tab.is_enabled("Sleep instead")
}

// All the text that's shown in each room, once Smudge 95 has had too little light to be identified.
fn screens_of(take game: Game) -> List<Text> {
  observe(edit game, 16, from: 13, to: 15)
  tab = open_game(game)
  var screens = List<Text>()
  for control in ["Show Smudge 95", "Workshop", "Logbook", "Gallery", "Open Smudge 95"] {
    tab.click(control)
    wait(1s)
    screens.push(tab.screen())
  }

  tab.close()
  screens
}

test "no room's words depend on what a smudge will turn out to be" {
  set_time_limit(480s)
  other_sky = forged([
    (
      `"Hare Galaxy","number":"95","kind":"elliptical"`,
      `"Wren Pair","number":"95","kind":"collision"`,
    ),
    (`["body","jet","companion","ripples"]`, `["body","dust_lanes","young_stars","tails"]`),
  ]) else panic("the other sky was refused")
  screens = screens_of(late_game())
  expect screens == screens_of(other_sky) and screens[4].contains("Something pale · 1 h")
}

test "every room fits a phone" {
  set_time_limit(120s)
  var game = known_game()
  observe(edit game, 0)
  tab = open_game(game)
  tab.resize(360, 740)
  for button in tab.bounding_boxes(css(".controls button")) {
    expect button.x >= 0.0 and button.x + button.width <= 360.0
  }

  for room in ["Workshop", "Gallery", "Logbook", "Tonight"] {
    tab.click(role(:tab, room))
    expect not tab.overflows_horizontally(css("html"))
  }
}

test "random clicks and reloads break nothing" {
  set_time_limit(480s)
  tab = open_game(known_game())
  tab.run_random_steps(60)
  expect saved_game(tab).cash >= 0
}

test "the page opens on the next booked target, or else on the chart's first row" {
  set_time_limit(120s)
  expect on_show(open_game(known_game())) == "Saffron Galaxy"
  expect on_show(open_game(late_game())) == "Spindle Galaxy"
  tab = open_game(after_greedy_nights(26))
  expect on_show(tab) == "Smudge 89" and tab.is_enabled("Fill the night")
}

test "through a year, a night shows a new supernova's host, or the same row, or else the first" {
  set_time_limit(480s)
  tab = open_game(after_greedy_nights(3))
  var changes = 0
  for night in 0..43 {
    tab.click(css(".planner button", showing: "Saffron Galaxy"))
    before = on_show(tab)
    if night % 2 == 0 {
      wait(500ms)
      tab.click("Sleep instead")
    } else {
      // Another tab begins this one.
      var game = saved_game(tab)
      game.begin_next_night()
      tab.store(:local, "observatory", json.encode(game))
    }

    rows = tab.texts(css(".target strong"))
    expect tab.is_enabled("Fill the night")
    if saved_game(tab).night_number % 4 == 0 {
      expect [on_show(tab)] == tab.texts(css(".target:has(.supernova) strong"))
    } else {
      expect on_show(tab) == if rows.has(before) { before } else { rows[0] }
      if on_show(tab) != before { changes += 1 }
    }
  }

  expect changes >= 2
}

test "a supernova takes the picture on its first night, and not on its second" {
  set_time_limit(120s)
  tab = open_game(known_game())
  for _ in 0..6 { press(tab, "Sleep instead") }
  expect on_show(tab) == "Saffron Galaxy"
  press(tab, "Sleep instead")
  expect on_show(tab) == "Clover Galaxy"
  tab.click("Show Saffron Galaxy")
  press(tab, "Sleep instead")
  expect on_show(tab) == "Saffron Galaxy" and saved_game(tab).night_number == 9
}

test "on a supernova's first night, a booking keeps its picture, and so does a reload" {
  set_time_limit(120s)
  var game = known_game()
  sleep_until(edit game, 8)
  tab = open_game(game)
  expect on_show(tab) == "Clover Galaxy"
  tab.click("Another hour on Saffron Galaxy")
  expect on_show(tab) == "Saffron Galaxy"
  tab.reload()
  expect on_show(tab) == "Saffron Galaxy"
}

test "a reload passes over the half hours that are gone or free" {
  set_time_limit(120s)
  var game = known_game()
  for (id, slot) in [(1, 0), (5, 2), (6, 3)] { game.book(id, slot) }
  tab = open_game(game)
  for title in ["Hare Nebula", "Smudge 40", "Smudge 40", "Smudge 42", "Saffron Galaxy"] {
    expect on_show(tab) == title
    game.pass_slot()
    tab.store(:local, "observatory", json.encode(game))
    tab.reload()
  }
}

fn look_through(tab: BrowserTab) {
  for title in tab.texts(css(".target strong")) {
    tab.click("Show {title}")
    wait(1s)
  }

  tab.click("Gallery")
  wait(1s)
}

fn start_over(tab: BrowserTab) {
  for control in ["Logbook", "Start over with a new sky", "Erase and start over"] {
    tab.click(control)
  }

  wait(1s)
}

test "starting over lets the old sky's pictures go" {
  set_time_limit(240s)
  tab = open_game(after_greedy_nights(26))
  look_through(tab)
  start_over(tab)
  expect tab.memory() < 10_000_000
}

test "in any room, a page that another tab gives a new sky holds no more than a fresh one" {
  set_time_limit(240s)
  tab = open_game(after_greedy_nights(5))
  look_through(tab)
  tab.click(each("Tonight", "Workshop", "Open Saffron Galaxy"))
  other = open_tab("/")
  start_over(other)
  other.close()
  held = tab.memory()
  tab.reload()
  expect held < tab.memory() + 1_500_000
}
