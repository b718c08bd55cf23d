import test_tabs { css }
import ../helpers { open_game, saved_game }
import ../rules/game { Game, TargetId }
import ../rules/games { known_game, late_game }
import ../rules/player { observe }

with test_tabs

test "nothing can be bought at first, and each offer says what it would do" {
  set_time_limit(60s)
  tab = open_game(known_game())
  tab.click("Workshop")
  expect tab.count(css(".lamp")) == 0 and tab.count(css(".parts button:disabled")) == 3

  // These are 400 / 225 for the mirror, 120 / 90 for the camera, and 120 / 85 for the site.
  expect tab.texts(css(".parts em")) == ["1.8× as fast", "1.3× as fast", "1.4× as fast"]
}

test "a double click buys one mirror, and the picture keeps its exposures" {
  set_time_limit(60s)
  var game = known_game()
  observe(edit game, 0)
  tab = open_game(game)
  expect tab.count(css(".lamp")) == 1
  tab.click("Workshop")
  tab.double_click("Buy the 20 cm mirror for $150")
  expect tab.texts(css(".cash")) == ["$20"] and tab.texts(css(".summary strong")) == ["1.8 hours"]
  expect tab.texts(css(".fitted strong")) == ["20 cm mirror", "Secondhand camera", "Backyard"]
  expect tab.is_disabled("Buy the fan-cooled camera for $120")
  tab.click("Tonight")
  expect tab.texts(css(".figures dd"))[..2] == ["9 h", "29.2"]
  expect saved_game(tab).pictures == game.pictures
}

test "the next mirror is compared with the one in use, and is $117 out of reach" {
  set_time_limit(60s)
  tab = open_game(late_game())
  tab.click("Workshop")

  // These are 4,900 / 2,025, and 2,025 / 10 over 225 / 120.
  expect tab.texts(css(".parts em")) == ["2.4× as fast"]
  expect tab.texts(css(".summary strong")) == ["108.0 hours"]
  expect tab.is_disabled("Buy the 70 cm mirror for $3,500") and tab.count(css(".lamp")) == 0
}

test "before any upgrade, the Workshop says what upgrades are for" {
  set_time_limit(60s)
  tab = open_game(known_game())
  tab.click("Workshop")
  expect tab.texts(css(".summary")) == [
    "Upgrades make each hour count for more, so that pictures clear sooner. Every earlier exposure is kept through an upgrade.",
  ]
}

test "a gain is claimed just when something has been bought, whichever part comes first" {
  set_time_limit(60s)
  (part, gain) = each((1, "1.8 hours"), (2, "1.3 hours"), (3, "1.4 hours"))
  var game = known_game()
  for id in [0, 1, 0, 1] {
    observe(edit game, id)
    game.sell_prints(id)
    game.begin_next_night()
  }

  tab = open_game(game)
  tab.click("Workshop")
  expect not tab.has_text(css(".summary"), "does the work of")
  tab.click(css(".parts section:nth-child({part}) button"))
  expect tab.has_text(css(".summary"), "does the work of {gain}")
  expect tab.has_text(css(".summary"), "Every earlier exposure is kept")
}

// A game with the 70 cm mirror, the best camera and the best site, which has sold just those prints
// that bring its savings to some amount.
fn with_savings(amount: Int) -> Game {
  var game = late_game()
  for id in 0..game.pictures.size { game.sell_prints(id) }
  for _ in 0..90 {
    observe(edit game, game.night_number % 18)
    game.buy(:mirror_70)
    game.begin_next_night()
  }

  var sales = Map<Int, List<TargetId>>()
  sales[game.cash] = []
  for id, picture in game.pictures {
    for total, ids in copy sales { sales[total + picture.offer()] = ids + [id] }
  }

  for id in sales.get(amount) else panic("no prints add up to that") { game.sell_prints(id) }
  game
}

const largest_mirror = "Buy the 100 cm mirror for $5,000"

test "the 100 cm mirror is refused with $4,999" {
  set_time_limit(60s)
  var game = with_savings(4_999)
  game.buy(:mirror_100)
  tab = open_game(game)
  tab.click("Workshop")
  expect tab.texts(css(".fitted strong")) == ["70 cm mirror", "Cryogenic camera", "Dark hilltop"]
  expect tab.texts(css(".cash")) == ["$4,999"] and tab.is_disabled(largest_mirror)
}

test "the 100 cm mirror is bought with $5,000, and leaves every picture as it was" {
  set_time_limit(60s)
  game = with_savings(5_000)
  tab = open_game(game)
  tab.click("Workshop")
  tab.click(largest_mirror)
  expect tab.texts(css(".cash")) == ["$0"] and tab.texts(css(".summary strong")) == ["533.3 hours"]
  expect tab.count(css(".parts button")) == 0 and saved_game(tab).pictures == game.pictures
}
