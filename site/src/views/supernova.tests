// A supernova from dusk to fading, as the player meets it all over the page.
import test_tabs { BrowserTab, becomes_true, css, wait }
import ../helpers { chase, known_game, open_game, saved_game, sleep_until }
import ../rules/calendar
import ../rules/game { Game }

with test_tabs

// The first sky at some dusk, with so many hours given to its first supernova on each night before.
fn after_chasing(hours: [Int]) -> Game {
  var game = known_game()
  sleep_until(edit game, 4)
  for count in hours {
    chase(edit game, count)
    game.begin_next_night()
  }

  game
}

fn press(tab: BrowserTab, button: Str) {
  wait(500ms)
  tab.click(button)
}

fn add_hours(tab: BrowserTab, count: Int) {
  for _ in 0..count { tab.click("Another hour on Saffron Galaxy") }
}

fn run_to_dawn(tab: BrowserTab) {
  for button in ["Start observing", "Skip to dawn"] { tab.click(button) }
}

// Lets the night run until the clock reads some time, and pauses it.
fn run_until(tab: BrowserTab, time: Str) {
  tab.click(css(".controls .primary"))
  expect becomes_true(30s, () => {
    game = saved_game(tab)
    calendar.clock_time(game.night.start_of(game.slots_passed)) == time
  })

  tab.click("Pause")
}

fn news(tab: BrowserTab) -> List<Text> { tab.texts(css("[role=log] p")) }

fn savings(tab: BrowserTab) -> Text { tab.texts(css(".cash"))[0] }

fn dawn_report(tab: BrowserTab) -> Text { tab.texts(css(".controls small"))[0] }

test "three nights have no supernova, and the fourth announces one" {
  set_time_limit(120s)
  tab = open_game(known_game())
  for _ in 0..3 {
    expect not tab.screen().contains("upernova")
    press(tab, "Sleep instead")
  }

  expect tab.texts(css(".panorama small")) == ["29 September, year 1"]
  expect news(tab) == ["Supernova in the Saffron Galaxy, with 3 nights left."]
  expect tab.texts(css(".target .supernova")) == ["Supernova, 3 nights left"]
  expect tab.texts(css(".outlook li:has(.supernova)")).map(it => it.cut_text(" Moon").0)
    == ["9 October", "17 October"]
}

test "five hours catch it at 02:00, which is no discovery, and a reload changes nothing" {
  set_time_limit(120s)
  tab = open_game(after_chasing([]))
  add_hours(tab, 5)
  run_until(tab, "01:30")
  expect not news(tab).any(line => line.contains("supernova"))
  run_until(tab, "02:00")
  expect news(tab)[0] == "Saffron Galaxy: supernova caught. +$156"
  for button in ["Carry on", "Skip to dawn"] { tab.click(button) }
  for _ in 0..2 {
    expect dawn_report(tab) == "3 discoveries paid $98. Supernova caught, for $156."
    expect tab.texts(css(".standing dd")) == ["3 of 66", "$254"] and not tab.is_visible("Smudge 49")
    tab.reload()
  }
}

test "an hour on each of the next two nights earns the light curve, at 01:30 on the last" {
  set_time_limit(120s)
  tab = open_game(after_chasing([5, 1]))
  add_hours(tab, 1)
  run_until(tab, "01:00")
  expect savings(tab) == "$254"
  run_until(tab, "01:30")
  expect savings(tab) == "$332" and news(tab) == ["Saffron Galaxy: light curve earned. +$78"]
}

test "dawn tells of a light curve on a night that had no discovery, and a catch fades quietly" {
  set_time_limit(120s)
  tab = open_game(after_chasing([5, 1]))
  add_hours(tab, 1)
  run_to_dawn(tab)
  expect dawn_report(tab) == "Light curve earned, for $78."
  press(tab, "Next clear night")
  expect news(tab) == []
}

test "one that's missed fades on its fourth dusk, and pays nothing after" {
  set_time_limit(120s)
  tab = open_game(after_chasing([3]))
  for _ in 0..2 {
    expect news(tab) == []
    add_hours(tab, 1)
    run_to_dawn(tab)
    press(tab, "Next clear night")
  }

  expect savings(tab) == "$98"
    and news(tab) == ["The Saffron Galaxy's supernova has faded uncaught."]
  tab.click("Fill the night")
  run_to_dawn(tab)
  expect dawn_report(tab) == "1 discovery paid $72." and savings(tab) == "$170"
}

test "each host is the chart's first row for its three nights, which are marked ahead" {
  set_time_limit(240s)
  tab = open_game(after_chasing([]))
  for host in ["Saffron", "Clover", "Saffron", "Foxglove", "Clover"] {
    for (left, ahead) in [("3 nights", 2), ("2 nights", 1), ("1 night", 0)] {
      expect tab.texts(css(".target strong"))[0] == "{host} Galaxy"
      expect tab.texts(css(".target:has(.supernova) strong")) == ["{host} Galaxy"]
      expect tab.texts(css(".target .supernova")) == ["Supernova, {left} left"]
      expect tab.texts(css(".outlook li")).map(it => it.contains("Supernova"))
        == [0, 1, 2].map(at => at < ahead)
      press(tab, "Sleep instead")
    }

    expect tab.count(css(".target .supernova, .outlook .supernova")) == 0
    press(tab, "Sleep instead")
  }
}
