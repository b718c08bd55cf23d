// A supernova from dusk to fading, as the player meets it all over the page.
import test_tabs { BrowserTab, css, open_tab, role, wait }
import ../helpers {
  add_hours, are_apart, open_game, open_on_laptop, press, run_to_dawn, run_until, savings,
}
import ../rules/game { Game }
import ../rules/games { after_chasing, finished_game, known_game, late_game }
import ../rules/planning
import ../rules/player { chase, observe, sleep_until }

with test_tabs

fn news(tab: BrowserTab) -> List<Text> { tab.texts(css("[role=log] p")) }

fn dawn_report(tab: BrowserTab) -> Text { tab.texts(css(".controls small"))[0] }

fn catch_row(tab: BrowserTab) -> List<Text> {
  tab.texts(css(".pursuit li:first-child :is(.sigma, .when, .pay)"))
}

fn curve_row(tab: BrowserTab) -> List<Text> { tab.texts(css(".curve :is(.when, .pay)")) }

fn hours_had(tab: BrowserTab) -> List<Text> { tab.texts(css(".nights > span")) }

test "three nights have no supernova, and the fourth announces one" {
  set_time_limit(120s)
  tab = open_game(known_game())
  for _ in 0..3 {
    expect not tab.screen().contains("upernova")
    press(tab, "Sleep instead")
  }

  expect tab.texts(css(".panorama small")) == ["29 September, year 1"]
  expect news(tab) == ["Supernova in the Saffron Galaxy, with 3 nights left."]
  expect tab.texts(css(".target .supernova")) == ["Supernova, 3 nights left"]
  expect tab.texts(css(".outlook li:has(.supernova)")).map(it => it.cut_text(" Moon").0)
    == ["9 October", "17 October"]
  expect catch_row(tab) == ["0.0σ", "Needs 4½ h", "$156"]
    and curve_row(tab) == ["Still open", "$78"]
  expect hours_had(tab) == ["Night 4", "Night 5", "Night 6"]
  tab.click("Show Hare Nebula")
  expect tab.count(css(".pursuit")) == 0
}

test "five hours catch it at 02:00, which is no discovery, and a reload changes nothing" {
  set_time_limit(120s)
  tab = open_game(after_chasing([]))
  add_hours(tab, 5)
  expect catch_row(tab) == ["0.0σ → 5.2σ", "By dawn", "$156"]
  run_until(tab, "01:30")
  expect catch_row(tab) == ["4.7σ → 5.2σ", "By dawn", "$156"]
  expect not news(tab).any(line => line.contains("supernova"))
  run_until(tab, "02:00")
  expect news(tab)[0] == "Saffron Galaxy: supernova caught. +$156"
  for button in ["Carry on", "Skip to dawn"] { tab.click(button) }
  for _ in 0..2 {
    expect dawn_report(tab) == "3 discoveries paid $98. Supernova caught, for $156."
    expect catch_row(tab) == ["5.2σ", "Paid", "$156"]
    expect hours_had(tab) == ["Night 4 had its hour", "Night 5", "Night 6"]
    expect tab.texts(css(".standing dd")) == ["3 of 66", "$254"] and not tab.is_visible("Smudge 49")
    tab.reload()
  }
}

test "an hour on each of the next two nights earns the light curve, at 01:30 on the last" {
  set_time_limit(120s)
  tab = open_game(after_chasing([5, 1]))
  add_hours(tab, 1)
  run_until(tab, "01:00")
  expect savings(tab) == "$254" and curve_row(tab) == ["By dawn", "$78"]
  expect hours_had(tab) == ["Night 4 had its hour", "Night 5 had its hour", "Night 6"]
  run_until(tab, "01:30")
  expect savings(tab) == "$332" and news(tab) == ["Saffron Galaxy: light curve earned. +$78"]
  expect curve_row(tab) == ["Paid", "$78"]
}

test "once a night is slept through, the light curve says that it can't be earned, and isn't" {
  set_time_limit(120s)
  tab = open_game(after_chasing([5]))
  press(tab, "Sleep instead")
  expect curve_row(tab) == ["Can't be earned", "$78"]
  expect hours_had(tab) == ["Night 4 had its hour", "Night 5 was missed", "Night 6"]
  add_hours(tab, 1)
  run_to_dawn(tab)
  expect savings(tab) == "$254"
}

test "a light curve that needs better gear can't be earned once its last night is over" {
  set_time_limit(120s)
  tab = open_on_laptop()
  for _ in 0..3 { press(tab, "Sleep instead") }
  for _ in 4..=5 {
    add_hours(tab, 1)
    run_to_dawn(tab)
    press(tab, "Next clear night")
  }

  expect catch_row(tab)[..2] == ["2.9σ", "Not tonight"] and curve_row(tab)[0] == "Needs better gear"
  tab.click("Fill the night")
  expect catch_row(tab)[0] == "2.9σ → 3.6σ" and tab.texts(css(".expected")) == ["+$76 by dawn"]
  run_to_dawn(tab)
  expect curve_row(tab)[0] == "Can't be earned"
}

test "dawn tells of a light curve on a night that had no discovery, and a catch fades quietly" {
  set_time_limit(120s)
  tab = open_game(after_chasing([5, 1]))
  add_hours(tab, 1)
  run_to_dawn(tab)
  expect dawn_report(tab) == "Light curve earned, for $78."
  press(tab, "Next clear night")
  expect news(tab) == []
}

test "one that's missed fades on its fourth dusk, and pays nothing after" {
  set_time_limit(120s)
  tab = open_game(after_chasing([]))
  for (at_dusk, hours, at_dawn) in [
    ("Needs 4½ h", 3, "4.1σ"), ("Needs 3 h", 1, "4.4σ"), ("Not tonight", 1, "4.5σ"),
  ] {
    expect news(tab) == [] and catch_row(tab)[1] == at_dusk
    add_hours(tab, hours)
    run_to_dawn(tab)
    expect catch_row(tab)[..2] == [at_dawn, "Not tonight"]
    press(tab, "Next clear night")
  }

  expect savings(tab) == "$98"
    and news(tab) == ["The Saffron Galaxy's supernova has faded uncaught."]
  tab.click("Fill the night")
  run_to_dawn(tab)
  expect dawn_report(tab) == "1 discovery paid $72." and savings(tab) == "$170"
  tab.click("Logbook")
  expect tab.texts(css(".stats dd"))[4..] == ["$0", "0 caught of 1, 0 light curves"]
}

test "each host is the chart's first row for its three nights, which are marked ahead" {
  set_time_limit(240s)
  tab = open_game(after_chasing([]))
  for host in ["Saffron", "Clover", "Saffron", "Foxglove", "Clover"] {
    for (left, ahead) in [("3 nights", 2), ("2 nights", 1), ("1 night", 0)] {
      expect tab.texts(css(".target strong"))[0] == "{host} Galaxy"
      expect tab.texts(css(".target:has(.supernova) strong")) == ["{host} Galaxy"]
      expect tab.texts(css(".target .supernova")) == ["Supernova, {left} left"]
      expect tab.texts(css(".outlook li")).map(it => it.contains("Supernova"))
        == [0, 1, 2].map(at => at < ahead)
      press(tab, "Sleep instead")
    }

    expect tab.count(css(".target .supernova, .outlook .supernova")) == 0
    press(tab, "Sleep instead")
  }
}

test "earlier light counts for nothing, and a mirror that's bought afterward helps" {
  set_time_limit(120s)
  var game = known_game()
  observe(edit game, 0)
  sleep_until(edit game, 4)
  tab = open_game(game)
  expect catch_row(tab)[..2] == ["0.0σ", "Needs 4½ h"]
    and tab.texts(css(".figures dd"))[1] == "29.2"
  for button in ["Workshop", "Buy the 20 cm mirror for $150", "Tonight"] { tab.click(button) }
  expect catch_row(tab)[1] == "Needs 2½ h"
  add_hours(tab, 3)
  run_until(tab, "00:30")
  expect catch_row(tab)[1] == "By dawn"
  run_until(tab, "01:00")
  expect catch_row(tab)[1] == "Paid"
  for button in ["Carry on", "Skip to dawn"] { tab.click(button) }
  expect savings(tab) == "$176"
}

test "the first version's save has its first supernova on night 28, at its host's rarity" {
  set_time_limit(120s)
  tab = open_game(late_game())
  expect tab.texts(css(".standing dd")) == ["57 of 65", "$3,383"]
  tab.click("Clear")
  for _ in 25..=27 {
    expect not tab.screen().contains("Supernova,") and tab.count(css(".pursuit")) == 0
    press(tab, "Sleep instead")
  }

  expect news(tab) == ["Supernova in the Anchor Galaxy, with 3 nights left."]
  tab.click(css(".target:has(.supernova) .name"))
  expect (catch_row(tab)[2], curve_row(tab)[1]) == ("$195", "$97")
}

test "on night 7 the mark is gone and the label stays, and the Logbook has its lines and totals" {
  set_time_limit(120s)
  tab = open_game(after_chasing([5, 1, 1]))
  wait(1s)
  expect tab.count(css(".target .supernova, .pursuit")) == 0
  expect tab.texts(css(".circle")).has("Supernova")
  tab.click("Logbook")
  expect tab.texts(css(".stats dd"))[2..] == ["$98", "$0", "$234", "1 caught of 1, 1 light curve"]
  expect tab.texts(css("tbody td"))[..8] == [
    "Saffron Galaxy", "Light curve earned", "6", "$78",
    "Saffron Galaxy", "Supernova caught", "4", "$156",
  ]
}

// The survey is finished, and then one supernova has an hour on each night, and the next on one.
fn after_survey() -> Game {
  var game = finished_game()
  for (night, hours) in [(36, 12), (37, 1), (38, 1), (40, 12)] {
    sleep_until(edit game, night)
    chase(edit game, hours)
  }

  game
}

test "the finished survey's banner counts the supernovae, and goes on counting" {
  set_time_limit(120s)
  game = after_survey()
  tab = open_game(game)
  expect tab.texts(css(".finale p"))[1] == "Supernovae so far: 5 caught of 10, 1 light curve."
  expect tab.has_text(css(".finale"), "the last of 66 features on night 33.")
}

test "How to play explains supernovae, and on a phone opens at its top" {
  set_time_limit(60s)
  tab = open_game(known_game())
  tab.resize(320, 640)
  tab.click("How to play")
  expect tab.is_visible("Catch a supernova.") and tab.bounding_box(css(".guide h2")).y > 0.0
}

// Late in a game the figures are at their widest, and night 6 has the longest words.
fn crowded_games() -> List<Game> {
  var late = after_survey(), both = after_chasing([3, 2])
  late.begin_next_night()
  planning.fill_night(edit late, late.shining()?.host else panic("no supernova is shining"))
  chase(edit both, 12)
  [late, both, after_chasing([1, 1]), after_chasing([0])]
}

test "all that's said about a supernova fits a 320 px phone" {
  set_time_limit(240s)
  for game in crowded_games() {
    tab = open_game(game)
    tab.resize(320, 640)
    tab.click(css(".target:has(.supernova) .name"))
    wait(1s)
    tab.scroll_by(css(".outlook"), 0.0, 3000.0)
    expect not tab.bounding_box(css(".outlook")).overlaps(tab.bounding_box(css(".controls")))
    for part in [
      "html",
      ".pursuit",
      ".pursuit li:first-child .feature",
      ".curve .feature",
      ".target .supernova",
      ".outlook",
    ] {
      expect not tab.overflows_horizontally(css(part))
    }

    expect are_apart(tab.bounding_boxes(css(".pursuit li > *")))
    tab.click(role(:tab, "Logbook"))
    expect not tab.overflows_horizontally(css("html"))
    tab.close()
  }
}

test "two tabs that run its night at once are paid for one catch" {
  set_time_limit(120s)
  first = open_game(after_chasing([]))
  add_hours(first, 5)
  second = open_tab("/")
  second.set_frame_rate(4)
  for tab in [first, second] { tab.click("Start observing") }
  wait(3s)
  (if first.is_visible("Pause") { first } else { second }).click("Skip to dawn")
  wait(1s)
  for tab in [first, second] {
    expect savings(tab) == "$254" and catch_row(tab) == ["5.2σ", "Paid", "$156"]
  }
}
