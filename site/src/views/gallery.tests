import test_tabs { css, wait }
import ../helpers { open_game }
import ../rules/games { known_game }
import ../rules/player { observe }

with test_tabs

test "the wall has a card for each charted target, and says when the rest will come" {
  set_time_limit(60s)
  var game = known_game()
  observe(edit game, 0)
  tab = open_game(game)
  tab.click("Gallery")
  expect tab.texts(css(".wall small"))[..2] == ["9 h · clarity 29.2", "Not yet observed"]
  expect tab.texts(css(".wall strong"))[5..] == ["Smudge 40", "Smudge 42", "Smudge 49"]
  expect tab.count(css(".blank")) == 10
  expect tab.texts(css(".blank"))[0] == "Charted at 8 discoveries"
}

test "a picture opens large, lists its finds, and is saved as a PNG" {
  set_time_limit(120s)
  var game = known_game()
  observe(edit game, 0)
  tab = open_game(game)
  tab.click("Gallery")
  tab.click("Open Saffron Galaxy")
  wait(1s)
  expect tab.texts(css(".found")) == ["Main body · Spiral arms · Dust lanes · Newborn stars"]
  tab.click("Save picture")

  // The browser encodes a PNG in real time, which one long wait on the test's clock doesn't give
  // it.
  for _ in 0..5_000 {
    if not tab.downloads().is_empty() { break }
    wait(10ms)
  }

  expect tab.downloads().map(file => (file.name, file.body.be32(16)))
    == [("Saffron Galaxy.png", 960)]
  tab.press("escape")
  expect tab.count(css("dialog")) == 0
}
