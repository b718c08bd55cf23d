// That a double click which closes a dialog does nothing to the page behind it.
import test_tabs { BrowserTab, css, wait }
import ../helpers {
  Pointer, Spot, booked_rows, lift, middle, on_show, open_game, open_on_laptop, press_at,
  press_twice, put_down, run_to_dawn, saved_game,
}
import ../rules/game { Game }
import ../rules/games { known_game }

with test_tabs

// It waits, since a dialog ignores the end of the double click that opened it.
fn open_dialog(tab: BrowserTab, opener: Str) {
  tab.click(opener)
  wait(1s)
}

test "a double click on Go outside leaves the plan alone, and a later press books as usual" {
  set_time_limit(120s)
  (width, height, pointer) = each((1366, 650, Pointer.mouse), (1024, 768, Pointer.finger))
  tab = open_game(known_game(), pointer: pointer)
  tab.resize(width, height)
  tab.click("Fill the night")
  open_dialog(tab, "How to play")
  press_twice(tab, pointer, middle(tab.bounding_box("Go outside")))
  expect tab.count(css("dialog")) == 0 and on_show(tab) == "Saffron Galaxy"
  expect booked_rows(tab) == ["Saffron Galaxy", "9 h"]

  wait(1s)
  bar = css("[aria-label='Half hours on Smudge 40'] [aria-label^='00:30']")
  press_at(tab, pointer, middle(tab.bounding_box(bar)))
  expect booked_rows(tab) == ["Saffron Galaxy", "8½ h", "Smudge 40", "½ h"]
}

// All that a press could change.
fn state_of(tab: BrowserTab) -> (Game, Text) { (saved_game(tab), tab.screen()) }

// A finger strays a little between its taps. A mouse that moved would preview another half hour.
fn closes_and_no_more(tab: BrowserTab, pointer: Pointer, spot: Spot) {
  press_at(tab, pointer, spot)
  wait(150ms)
  after_one = state_of(tab)
  expect tab.count(css("dialog")) == 0
  match pointer {
    :finger => put_down(tab, pointer, Spot { x: spot.x + 6.0, y: spot.y - 6.0 })
    :mouse => tab.pointer_down()
  }

  lift(tab, pointer)
  wait(1s)
  expect state_of(tab) == after_one
}

table Dialog | room: Str | opener: Str                 | closer: Str {
  guide      | "Tonight" | "How to play"               | "Go outside"
  news       | "Tonight" | "All news (2)"              | "Close"
  closeup    | "Gallery" | "Open Hare Nebula"          | "Close"
  declined   | "Logbook" | "Start over with a new sky" | "Keep playing"
  accepted   | "Logbook" | "Start over with a new sky" | "Erase and start over"
}

// The second night, with the first one's news.
fn open_with_news(pointer: Pointer) -> BrowserTab {
  tab = open_game(known_game(), pointer: pointer)
  tab.click("Fill the night")
  run_to_dawn(tab)
  tab.press("n")
  tab
}

test "a double click on any dialog's button does only what its first click does" {
  set_time_limit(240s)
  (width, height, pointer) =
    each((390, 844, Pointer.finger), (1024, 768, Pointer.finger), (1280, 720, Pointer.mouse))
  tab = open_with_news(pointer)
  tab.resize(width, height)
  for dialog in Dialog.all {
    tab.click(dialog.room)
    open_dialog(tab, dialog.opener)
    closes_and_no_more(tab, pointer, middle(tab.bounding_box(dialog.closer)))
  }
}

test "so does one outside a dialog, whichever control is behind it" {
  set_time_limit(480s)
  pointer = each(Pointer.all)
  dialog = each(Dialog.guide, Dialog.news, Dialog.closeup)
  tab = open_with_news(pointer)
  tab.resize(1600, 1100)
  tab.click(dialog.room)
  open_dialog(tab, dialog.opener)
  covered = tab.bounding_box(css("dialog"))
  tab.press("escape")
  controls = tab.bounding_boxes(
    css(
      "header button, .controls button, .axis + .target :is(button, span:last-child), .wall button"
    )
  ).filter(box => not box.overlaps(covered) and box.y + box.height < 1100.0)
  expect controls.size >= 5
  for control in controls {
    open_dialog(tab, dialog.opener)
    closes_and_no_more(tab, pointer, middle(control))
  }
}

// Closes How to play by a press outside it, over the first row's +, and returns that spot.
fn dismiss_over_plus(tab: BrowserTab, pointer: Pointer) -> Spot {
  spot = middle(tab.bounding_box("Another hour on Saffron Galaxy"))
  open_dialog(tab, "How to play")
  press_at(tab, pointer, spot)
  spot
}

test "the wait is half a second, to when a press begins, and an ignored one doesn't prolong it" {
  set_time_limit(120s)
  pointer = each(Pointer.all)
  tab = open_game(known_game(), pointer: pointer)
  spot = dismiss_over_plus(tab, pointer)
  wait(490ms)
  press_at(tab, pointer, spot)
  expect booked_rows(tab) == []
  wait(10ms)
  press_at(tab, pointer, spot)
  expect booked_rows(tab) == ["Saffron Galaxy", "1 h"]

  _ = dismiss_over_plus(tab, pointer)
  wait(400ms)
  put_down(tab, pointer, spot)
  wait(200ms)
  lift(tab, pointer)
  expect booked_rows(tab) == ["Saffron Galaxy", "1 h"]
}

test "a second press is ignored only within 20 px of the first, or 100 for a finger" {
  set_time_limit(120s)
  (pointer, above, hours) = each(
    (Pointer.mouse, 25.0, "1 h"),
    (Pointer.mouse, 15.0, "0 h"),
    (Pointer.finger, 120.0, "1 h"),
    (Pointer.finger, 80.0, "0 h"),
  )
  tab = open_on_laptop(pointer: pointer)
  plus = middle(tab.bounding_box("Another hour on Saffron Galaxy"))
  open_dialog(tab, "How to play")
  press_at(tab, pointer, Spot { ..plus, y: plus.y - above })
  expect tab.count(css("dialog")) == 0
  wait(100ms)
  press_at(tab, pointer, plus)
  expect tab.texts(css(".booked")) == [hours, "0 h", "0 h", "0 h", "0 h", "0 h"]
}

test "keys never wait, and nor does a press elsewhere, or one after a key has closed the dialog" {
  set_time_limit(120s)
  tab = open_game(known_game())
  spot = dismiss_over_plus(tab, :mouse)
  press_at(tab, :mouse, spot)
  tab.press("a")
  tab.press_in("Another hour on Saffron Galaxy", "enter")
  tab.click("Show Hare Nebula")
  expect booked_rows(tab) == ["Saffron Galaxy", "2 h"] and on_show(tab) == "Hare Nebula"

  open_dialog(tab, "How to play")
  tab.press("escape")
  press_at(tab, :mouse, spot)
  expect booked_rows(tab) == ["Saffron Galaxy", "3 h"]
}
