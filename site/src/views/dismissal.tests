// That a double click which closes a dialog does nothing to the page behind it.
import test_tabs { BrowserTab, css, wait }
import ../helpers { Pointer, Spot, booked_rows, known_game, middle, on_show, open_game, press_at }

with test_tabs

fn press_twice(tab: BrowserTab, pointer: Pointer, spot: Spot) {
  press_at(tab, pointer, spot)
  wait(150ms)
  press_at(tab, pointer, spot)
}

// It waits, since a dialog ignores the end of the double click that opened it.
fn open_dialog(tab: BrowserTab, opener: Str) {
  tab.click(opener)
  wait(1s)
}

test "a double click on Go outside leaves the plan alone, and a later press books as usual" {
  set_time_limit(120s)
  (width, height, pointer) = each((1366, 650, Pointer.mouse), (1024, 768, Pointer.finger))
  tab = open_game(known_game(), pointer: pointer)
  tab.resize(width, height)
  tab.click("Fill the night")
  open_dialog(tab, "How to play")
  press_twice(tab, pointer, middle(tab.bounding_box("Go outside")))
  expect tab.count(css("dialog")) == 0 and on_show(tab) == "Saffron Galaxy"
  expect booked_rows(tab) == ["Saffron Galaxy", "9 h"]

  wait(1s)
  bar = css("[aria-label='Half hours on Smudge 40'] [aria-label^='00:30']")
  press_at(tab, pointer, middle(tab.bounding_box(bar)))
  expect booked_rows(tab) == ["Saffron Galaxy", "8½ h", "Smudge 40", "½ h"]
}
