# Reviews

## 9 January 2027, at 699d71f

One bug was found. No wrong pay or light, and no panic, was seen.

### Bug: pressing + moves the chart, so the next press books another target

Both begin with a new game in sky 1. Press Sleep instead three times, which leaves the Saffron Galaxy
on show on night 4.

| Window | Input | Right answer | What it did |
|-|-|-|-|
| 1366×768, mouse | Scroll to the foot of the page. Press Smudge 42's + three times, 0.6 s apart, without moving the mouse | Smudge 42 has 3 h | The chart jumped down 180 px. Smudge 42 has 1 h, and the Marigold Nebula 2 h |
| 390×844, touch | Scroll until the Hare Nebula's + is 200 px above the foot of the window. Tap it twice, 0.5 s apart | The nebula has 2 h | The chart jumped up 186 px. The nebula has 1 h, and the Clover Galaxy 1 h |

README.md says that + books its own target's best free hour, and that "a figure that comes or goes
moves no row, bar or button". The last ticket asked for that "so + stays under my finger". Nobody
would want hours booked for a target that they didn't choose, though − or Clear gives them back.

It doesn't take a supernova. On night 1 at 412×915, the same two taps on Smudge 40's + give an hour
each to Smudge 40 and Smudge 42. Jumps of 16 to 264 px were seen, in windows from 320 to 1920 px
wide. Each was on a row whose target wasn't on show. There was none straight after Go to the chart.

### For the owner to decide

README.md names each of these, so they aren't counted as bugs.

- **The last ticket's case 2 doesn't work as written.** One drag along the Hare Nebula's whole row
  frees its 5 h, and leaves the galaxy at +$134. The ticket expects the nebula to read +$160.
- **A smudge's figure can be far too low for comparing plans.** Fill night 1 of sky 1 with Smudge 40.
  It reads +$14 and brings $79. In random play, another read +$15 and brought $327.
- **Starting over can't be undone.** The dialog warns of it, and no copy of the old game is kept.
- **A save that can't be read can't be had back from the page.** Its text is kept in the browser, but
  the notice doesn't say so, and goes at the first move.
- **A killed browser loses the last moves, with no notice.** Killed 2 s after night 13 began, it came
  back at dusk on night 12, with $1,283 in place of $1,562.
- **Two tabs that book in the same millisecond lose one booking,** in 15 tries of 15. They agreed with
  each other afterward. It took a script to do it.

### What else was tried

All of it was on the released page, in Chromium.

- Three random skies for 45 nights each, with reloads, against a separate model of the pay. None of
  591 figures promised too much, each total was their sum, and the savings always added up. Each
  supernova took the picture, and names on the sky view kept clear at widths from 320 to 1500 px.
- Double clicks and double taps on Buy, with the money for two mirrors, and on Start over, where the
  dialog's Erase opens under the pointer. Enter held on the bar's buttons, and keys under a dialog.
- A save that's cut short, empty or damaged twice, full storage, and going Back to a tab after another
  had played on.
- Sorting the Logbook, saving a picture, overlapping words late in a game on a phone, and the speed of
  a game at night 300.
