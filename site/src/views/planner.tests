import json
import test_tabs { BrowserTab, css }
import ../helpers { Pointer, open_game }
import ../rules/games { known_game }

with test_tabs

test "the buttons book and free an hour at a time, and a reload keeps the bookings" {
  set_time_limit(60s)
  tab = open_game(known_game())
  expect tab.is_disabled("An hour less on Saffron Galaxy")
  for _ in 0..3 { tab.click("Another hour on Saffron Galaxy") }
  tab.click("An hour less on Saffron Galaxy")
  tab.click("Another hour on Hare Nebula")
  tab.reload()
  expect tab.texts(css(".booked.some")) == ["2 h", "1 h"]
  expect tab.count(css(".strip .mine")) == 6
}

test "the chart has the famous targets and two smudges, and gives no smudge away" {
  set_time_limit(60s)
  tab = open_game(known_game())
  expect tab.texts(css(".target strong")) == [
    "Saffron Galaxy", "Hare Nebula", "Marigold Nebula", "Foxglove Galaxy", "Smudge 40", "Smudge 42",
  ]
  expect tab.texts(css(".target small"))[3..]
    == ["Barred spiral galaxy", "Something reddish", "Something reddish"]
  expect tab.texts(css(".absent button")) == ["Clover Galaxy (best in February)"]
}

test "the chart's times stand apart and stay on it, however long the night or narrow the window" {
  set_time_limit(240s)
  tab = open_game(known_game(), pointer: each(Pointer.all))
  var game = known_game()
  for hours in [9, 10, 11, 12, 8, 7, 5, 6] {
    while game.night.dark_minutes() != hours * 60 { game.begin_next_night() }
    tab.store(:local, "observatory", json.encode(game))

    // From 560 and 980, the times have to share their line with the names and the buttons.
    for width in [320, 360, 560, 570, 990, 1366] {
      tab.resize(width, 800)
      (chart, times) = (tab.bounding_box(css(".planner")), tab.bounding_boxes(css(".hours time")))
      expect times.all(it => chart.x <= it.x and it.x + it.width <= chart.x + chart.width)
      for at in 1..times.size {
        expect times[at].x - times[at - 1].x - times[at - 1].width >= 5.0
      }
    }
  }
}

test "the clock has every second hour, over a band that ends when the Moon sets" {
  set_time_limit(60s)
  tab = open_game(known_game())

  // A four-day moon sets soon after dusk.
  expect tab.count(css(".hours .moonlit")) == 1
    and tab.count(css(".hours .moonlit:first-child")) == 1
  expect tab.texts(css(".hours time")) == ["20:00", "22:00", "00:00", "02:00", "04:00"]
}
