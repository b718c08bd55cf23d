import test_tabs { BoundingBox, BrowserTab, css, wait }
import ../helpers { are_apart, on_show, open_game, open_on_laptop, overlaps_any, saved_game }
import ../rules/games { finished_game, known_game }
import ../rules/player { observe }

with test_tabs

// The galaxy is 56 degrees up at its best, so each of the three best slots gives it 17,437 of
// light, which is 225 × 93 × 100 / 120. Its faintness is 300.
fn after_best_hour() -> Game {
  var game = known_game()
  observe(edit game, 0, from: 11, to: 13)
  game
}

fn column(tab: BrowserTab, name: Str) -> List<Text> { tab.texts(css(".features .{name}")) }

test "a booked hour is forecast, feature by feature" {
  set_time_limit(60s)
  tab = open_game(known_game())
  expect tab.is_visible("Nothing but static, so far")

  // The dust lanes take 120,000 of light, and the seven best slots give 120,748. The companion
  // takes 480,000, which is the whole night's 256,477 and 14 slots more.
  expect column(tab, "when")
    == ["Needs ½ h", "Needs 1½ h", "Needs 3½ h", "Needs 7½ h", "Needs 16 h"]
  tab.click("Another hour on Saffron Galaxy")

  // The square root of 34,874 / 300 is 10.78.
  expect tab.texts(css(".figures dd")) == ["0 h", "0.0 → 10.7", "–"]
  expect column(tab, "when")[..2] == ["By dawn", "Needs 1½ h"]
}

test "after an hour, each feature shows its confidence, and doubling takes over three more" {
  set_time_limit(60s)
  tab = open_game(after_best_hour())
  expect tab.texts(css(".figures dd")) == ["1 h", "10.7", "3½ h more"]

  // Each is 5 × 10.78 over the clarity that the feature takes, which is 6, 13, 20, 28 or 40.
  expect column(tab, "sigma") == ["8.9σ", "4.1σ", "2.6σ", "1.9σ", "1.3σ"]
  expect column(tab, "pay") == ["$10", "$36", "$52", "$72", "$124"]
  expect column(tab, "when")[..2] == ["Paid", "Needs ½ h"]
  expect column(tab, "confirmed .feature") == ["Main body"]
}

test "a target that's below the horizon can be shown, and says that it isn't up" {
  set_time_limit(60s)
  tab = open_on_laptop()
  tab.click("Clover Galaxy (best in February)")
  expect on_show(tab) == "Clover Galaxy" and tab.texts(css(".figures dd"))[2] == "Not up tonight"
  expect column(tab, "when") == ["Not up", "Not up", "Not up", "Not up"]
  expect tab.is_disabled("Fill the night")
}

test "a print is sold once" {
  set_time_limit(60s)
  tab = open_game(after_best_hour())
  expect tab.texts(css(".prints strong")) == ["$12", "$24", "$49", "$99", "$199"]
  expect tab.is_visible("Prints to sell")
  tab.double_click("Sell for $12")
  expect not tab.is_visible("Prints to sell")
  expect tab.is_disabled("None ready") and tab.texts(css(".prints .sold strong")) == ["Sold"]
  expect saved_game(tab).cash == 10 + 12
}

test "a smudge keeps its name, its features and its prices to itself" {
  set_time_limit(60s)
  tab = open_game(known_game())
  tab.click("Show Smudge 40")
  expect column(tab, "feature") == ["What is it?"]
  expect tab.texts(css(".prints strong")).all(price => price == "?")
  expect not tab.screen().contains("Anchor")
}

test "an identified smudge lists only what has been hinted at" {
  set_time_limit(60s)
  var game = known_game()
  observe(edit game, 5, from: 7, to: 11)
  tab = open_game(game)
  tab.click("Show Anchor Nebula")
  expect column(tab, "feature") == ["Main body", "Shell of gas"]
  expect tab.is_visible("Something fainter is still hiding in the noise.")
}

// The average of red, green and blue over a few pixels, at a share of the way across and down.
fn brightness(tab: BrowserTab, across: F64, down: F64) -> Int {
  frame = tab.bounding_box(css("#picture"))
  var total = 0
  for step in -6..6 {
    seen = tab.color_at(css("#picture"), frame.width * across + F64(step), frame.height * down)
    total += seen.r + seen.g + seen.b
  }

  total / 36
}

test "the galaxy is drawn from its own light, and its finds are circled" {
  set_time_limit(60s)
  var game = known_game()
  observe(edit game, 0)
  tab = open_game(game)
  wait(1s)
  expect brightness(tab, 0.5, 0.5) > 150 and brightness(tab, 0.9, 0.5) < 60
  expect tab.texts(css(".circle")) == ["Spiral arms", "Dust lanes", "Newborn stars"]

  tab.click("Labels")
  expect tab.count(css(".circle")) == 0
  tab.click("Labels")

  // The nebula has had no light, so its bright heart doesn't show.
  tab.click("Show Hare Nebula")
  wait(1s)
  expect brightness(tab, 0.5, 0.5) < 100 and tab.count(css(".circle")) == 0
}

test "a meter fills toward five sigma" {
  set_time_limit(60s)
  tab = open_game(after_best_hour())
  full = tab.bounding_boxes(css(".meter"))[0].width
  bars = tab.bounding_boxes(css(".meter i:not(.planned)"))
  percents = bars.map(bar => (100.0 * bar.width / full).round())
  expect percents == [100.0, 82.0, 52.0, 38.0, 26.0]
}

test "the circle for the newborn stars is round the pink clouds where they are" {
  set_time_limit(60s)
  var game = known_game()
  for _ in 0..8 {
    game.begin_next_night()
    observe(edit game, 0)
  }

  tab = open_game(game)
  tab.click(css(".planner button", showing: "Saffron Galaxy"))
  wait(1s)
  frame = tab.bounding_box(css("#picture"))
  circle = tab.bounding_box(css(".circle", text: "Newborn stars"))
  (x, y) = (circle.x + circle.width / 2.0 - frame.x, circle.y + circle.height / 2.0 - frame.y)

  // The clouds are scattered, with the blue of the arm between them.
  var reddest = 0
  for across in -6..=6 by 3 {
    for down in -6..=6 by 3 {
      seen = tab.color_at(css("#picture"), x + F64(across), y + F64(down))
      reddest = max(reddest, seen.r - seen.g)
    }
  }

  expect reddest > 60
}

test "a companion in the top left corner isn't hidden by the picture's title" {
  set_time_limit(120s)
  tab = open_game(finished_game())
  tab.click("Show Foxglove Galaxy")
  wait(1s)
  companion = tab.bounding_box(css(".circle", text: "Faint companion"))
  expect not companion.overlaps(tab.bounding_box(css(".stack-panel hgroup")))
}

fn encloses(outer: BoundingBox, inner: BoundingBox) -> Bool {
  outer.x <= inner.x
    and inner.x + inner.width <= outer.x + outer.width
    and outer.y <= inner.y
    and inner.y + inner.height <= outer.y + outer.height
}

// They overlap, or come within a pixel of it.
fn touch(one: BoundingBox, other: BoundingBox) -> Bool {
  other.overlaps(BoundingBox {
    x: one.x - 1.0,
    y: one.y - 1.0,
    width: one.width + 2.0,
    height: one.height + 2.0,
  })
}

test "no words or controls cover a picture but its labels, and none of those is cut off or hidden" {
  set_time_limit(240s)
  game = finished_game()
  tab = open_game(game)
  for picture in game.pictures.filter(it => it.confirmed_count() > 1) {
    tab.click(css(".planner button", showing: picture.title()))
    wait(1s)
    for width in [320, 390, 1280] {
      tab.resize(width, 800)
      frame = tab.bounding_box(css("#picture"))
      others = tab.bounding_boxes(css(".stack-panel :is(hgroup, h3, p, label, button, dl, li)"))
      expect not overlaps_any(frame, others)
      labels = tab.bounding_boxes(css(".circle span"))
      expect labels.all(label => encloses(frame, label)) and are_apart(labels)
      circles = tab.bounding_boxes(css(".circle"))
      for at, tie in tab.bounding_boxes(css(".circle i")) {
        expect touch(tie, labels[at]) and touch(tie, circles[at])
      }
    }
  }
}

test "the Saffron Galaxy's four labels are inside the picture, and none covers another" {
  set_time_limit(120s)
  tab = open_game(finished_game())
  tab.click(css(".planner button", showing: "Saffron Galaxy"))
  wait(1s)
  expect tab.texts(css(".circle span"))
    == ["Spiral arms", "Dust lanes", "Newborn stars", "Faint companion"]
  for width in [320, 390, 1366] {
    tab.resize(width, 800)
    (frame, labels) = (tab.bounding_box(css("#picture")), tab.bounding_boxes(css(".circle span")))
    expect labels.all(label => encloses(frame, label)) and are_apart(labels)
  }
}
