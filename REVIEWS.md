# Reviews

## 9 January 2027, at 699d71f

One bug was found. No wrong pay or light, and no panic, was seen.

### Bug: pressing + moves the chart, so the next press books another target

Both begin with a new game in sky 1. Press Sleep instead three times, which leaves the Saffron Galaxy
on show on night 4.

| Window | Input | Right answer | What it did |
|-|-|-|-|
| 1366×768, mouse | Scroll to the foot of the page. Press Smudge 42's + three times, 0.6 s apart, without moving the mouse | Smudge 42 has 3 h | The chart jumped down 180 px. Smudge 42 has 1 h, and the Marigold Nebula 2 h |
| 390×844, touch | Scroll until the Hare Nebula's + is 200 px above the foot of the window. Tap it twice, 0.5 s apart | The nebula has 2 h | The chart jumped up 186 px. The nebula has 1 h, and the Clover Galaxy 1 h |

README.md says that + books its own target's best free hour, and that "a figure that comes or goes
moves no row, bar or button". The last ticket asked for that "so + stays under my finger". Nobody
would want hours booked for a target that they didn't choose, though − or Clear gives them back.

It doesn't take a supernova. On night 1 at 412×915, the same two taps on Smudge 40's + give an hour
each to Smudge 40 and Smudge 42. Jumps of 16 to 264 px were seen, in windows from 320 to 1920 px
wide. Each was on a row whose target wasn't on show. There was none straight after Go to the chart.

### For the owner to decide

README.md names each of these, so they aren't counted as bugs.

- **The last ticket's case 2 doesn't work as written.** One drag along the Hare Nebula's whole row
  frees its 5 h, and leaves the galaxy at +$134. The ticket expects the nebula to read +$160.
- **A smudge's figure can be far too low for comparing plans.** Fill night 1 of sky 1 with Smudge 40.
  It reads +$14 and brings $79. In random play, another read +$15 and brought $327.
- **Starting over can't be undone.** The dialog warns of it, and no copy of the old game is kept.
- **A save that can't be read can't be had back from the page.** Its text is kept in the browser, but
  the notice doesn't say so, and goes at the first move.
- **A killed browser loses the last moves, with no notice.** Killed 2 s after night 13 began, it came
  back at dusk on night 12, with $1,283 in place of $1,562.
- **Two tabs that book in the same millisecond lose one booking,** in 15 tries of 15. They agreed with
  each other afterward. It took a script to do it.

### What else was tried

All of it was on the released page, in Chromium.

- Three random skies for 45 nights each, with reloads, against a separate model of the pay. None of
  591 figures promised too much, each total was their sum, and the savings always added up. Each
  supernova took the picture, and names on the sky view kept clear at widths from 320 to 1500 px.
- Double clicks and double taps on Buy, with the money for two mirrors, and on Start over, where the
  dialog's Erase opens under the pointer. Enter held on the bar's buttons, and keys under a dialog.
- A save that's cut short, empty or damaged twice, full storage, and going Back to a tab after another
  had played on.
- Sorting the Logbook, saving a picture, overlapping words late in a game on a phone, and the speed of
  a game at night 300.

## 9 January 2027, a second look, at eced2ff

This one looked where the first didn't, mostly at touch screens, dialogs and the keyboard. It found
four bugs, and none is as bad as the one above, which is still open. No wrong pay or light, no lost
save and no panic was seen. All are in sky 1, and touch was Chromium's emulation of it.

### Bug 1: scrolling with a finger changes the target, so Fill the night books the wrong one

- **Input.** A new game at 390×844, with touch. Tap Go to the chart, and then the Hare Nebula's name.
  Put a finger on Smudge 40's bars and slide it 120 px straight down, to scroll. Tap Fill the night.
- **Right answer.** The Hare Nebula has the night, since it's the only target that was chosen. A
  scroll isn't a choice, and the same one from Smudge 40's name leaves the nebula on show.
- **What it did.** The scroll put Smudge 40 on show, and it got all 9 h.

It's the same at 320, 412 and 768 px. On a phone the bars are about two fifths of the chart, and the
picture is out of sight, so the only sign is that another row is lit. Clear gives the hours back.

### Bug 2: on a touch tablet, + hides the last digit of a figure

- **Input.** At 1024×768, with touch, open the game after 27 nights of `play_greedy_night`, which is
  the game that takings.tests uses for a figure in the thousands. Tap the Moth Cluster's + twice.
- **Right answer.** The row reads "+$1,408". README.md says that a figure fits its row.
- **What it did.** It reads "+$1,40", with the 8 under the + button.

The figure ran 7.5 px under + at each of six touch widths from 600 to 1180 px, which include a phone
on its side at 844×390. Even the ticket's +$134 runs 2 px under. Both fit at 320 to 390 px, and at
1366. The bar's total was right.

### Bug 3: a double click on Go outside takes a half hour from one target and gives it to another

- **Input.** A new game at 1366×650, with a mouse. Press Fill the night, open How to play, and double
  click the middle of Go outside.
- **Right answer.** The dialog closes, and the Saffron Galaxy still has all 9 h.
- **What it did.** The second click booked the bar that had been under the button. Smudge 40 got
  00:30 to 01:00, and the picture. Nothing says that the plan has changed.

It happens where a row lies under the button, as on night 2 at 1100×700, 1280×720 and 1366×768, and
with a double tap at 1024×768. A double tap on Erase and start over at 390×844 booked a half hour in
the new sky. No double click on a dialog passed a night, even with Close right over Sleep instead.

### Bug 4: a target that's in the sky is said to be "Below the horizon all night"

- **Input.** A new game. Press Sleep instead seven times, and on night 8 show the Foxglove Galaxy.
- **Right answer.** Words that are true of it. It's up at dusk, and sets within the first half hour.
- **What it did.** The chart says "Below the horizon all night", and its panel "Not up tonight", while
  the sky view shows it, named, with the telescope pointing at it. It's listed so on night 9 too.

This is only wording. It's right that the galaxy can't be booked.

### For the owner to decide

Neither SPEC.md nor README.md rules these out. The first review's list still stands.

- **In a high-contrast theme, the chart has no bars.** With forced colors, only booked half hours
  show, so there's no seeing when a target is up or its light is good. The σ meters go too.
- **The keyboard's focus can be hidden under the night's bar.** On night 28 at 1366×650, going back up
  the chart with Shift+Tab, 21 of 50 stops were wholly covered.
- **In a short window, two dialogs open scrolled to their foot.** On a first visit at 844×390, How to
  play has its title and its four pictures out of sight. At 568×320, a Gallery picture opens with
  over half of it out of sight. Both can be scrolled back.
- **Large text leaves little of a name on a phone.** With the browser's text at 24 px, at 390 px wide,
  every smudge's row reads "Smudg…".

### What else was tried

All of it was on the released page, in Chromium.

- About 900 random taps, drags and keys in two other skies, from nights 4, 12, 33 and 120, some with N
  pressed during a drag. After each, the total was the rows' sum, the savings matched the logbook, and
  no light or logbook line was lost. Each save loaded again.
- A tab that was frozen during a night while another played on. It woke to the newer game, and changed
  nothing. With storage blocked, the page says so and plays on. With the painter's worker missing, a
  picture still gets its labels.
- The ticket's case 6 with touch, at ten widths from 320 to 1366 px. Nothing moved.
- The shortcuts after the focused button goes or is disabled, with Caps Lock, and with Ctrl, Alt or Meta.
- Every room late in a game, on a small phone, a phone on its side and a tablet. None scrolls sideways.
