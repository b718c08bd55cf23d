#!/usr/bin/env python3
"""That the chart can be read in a high-contrast theme, going by the pixels on the screen."""
import itertools
import pathlib

from support import browser

NEW_GAME = (pathlib.Path(__file__).parent / "support/sky_1.json").read_text()

# The least contrast that WCAG asks of a graphic.
CLEAR = 3.0


def open_game(tab, scheme, width, height):
    tab.send("Emulation.setDeviceMetricsOverride",
             width=width, height=height, deviceScaleFactor=1, mobile=False)
    features = {"forced-colors": "active", "prefers-color-scheme": scheme,
                "prefers-reduced-motion": "reduce"}
    tab.send("Emulation.setEmulatedMedia",
             features=[{"name": name, "value": value} for name, value in features.items()])
    tab.visit("/icon.svg", "svg:root")
    tab.run("game => localStorage.setItem('observatory', game)", NEW_GAME)
    tab.visit("/", ".target")


def differences(one, other):
    """The (x, y) of each pixel that clearly differs, even for someone who can't see color."""
    return [(x, y) for y, rows in enumerate(zip(one, other)) for x, pair in enumerate(zip(*rows))
            if (max(pair) + 0.05) / (min(pair) + 0.05) >= CLEAR]


def set_visibility(tab, selector, value):
    tab.run("(selector, value) => document.querySelectorAll(selector)"
            ".forEach(it => it.style.visibility = value)", selector, value)


def marks(tab, selector):
    """Each match's box, with the pixels in it that would differ if it weren't there."""
    boxes = tab.boxes(selector)
    assert boxes, f"there's no {selector}"
    shown = tab.luminances(boxes)
    set_visibility(tab, selector, "hidden")
    hidden = tab.luminances(boxes)
    set_visibility(tab, selector, "")
    return [(box, differences(*pair)) for box, *pair in zip(boxes, shown, hidden)]


def expect_drawn(tab, selector, side):
    """Each match can be seen for its whole height or width, but for a line at either end."""
    for box, pixels in marks(tab, selector):
        places = [x if side == "width" else y for x, y in pixels]
        seen = max(places) - min(places) + 1 if places else 0
        assert seen >= max(box[side] - 3, 1), f"{selector} shows {seen} px of a {side} of {box[side]}"


def half_hours(tab, title):
    return tab.luminances(tab.boxes(f"[aria-label='Half hours on {title}'] > span"))


def test_two_hours_on_the_galaxy(tab, scheme):
    open_game(tab, scheme, 1366, 768)
    free = half_hours(tab, "Saffron Galaxy"), half_hours(tab, "Hare Nebula")
    for _ in range(2):
        tab.click("Another hour on Saffron Galaxy")
    assert len(tab.boxes(".strip:has(i)")) == 6
    expect_drawn(tab, ".strip i", "height")

    booked = half_hours(tab, "Saffron Galaxy"), half_hours(tab, "Hare Nebula")
    bookings = tab.run("() => JSON.parse(localStorage.observatory).bookings")
    slots = [slot for slot, owner in enumerate(bookings) if owner is not None]
    assert len(slots) == 4
    for before, after in zip(free, booked):
        assert [slot for slot in range(18) if differences(before[slot], after[slot])] == slots
    for slot in slots:
        assert len(differences(booked[0][slot], booked[1][slot])) >= 100

    for button in ["Start observing", "Skip to dawn"]:
        tab.click(button)
    assert len(tab.boxes(".meter")) == 5
    expect_drawn(tab, ".meter i:last-child", "width")


def test_every_bar_in_every_state(tab):
    """The states are set by hand, so that each bar is compared with itself in the same place."""
    cells = ".strip > span:has(i)"
    looks = {}
    for state in ["", "mine", "taken", "past", "past mine", "past taken"]:
        tab.run("(cells, state) => document.querySelectorAll(cells)"
                ".forEach(it => it.className = state)", cells, state)
        expect_drawn(tab, ".strip i", "height")
        looks[state] = tab.luminances(tab.boxes(cells))

    # Once a half hour has gone by, it doesn't matter whether another target had it.
    for one, other in itertools.combinations(looks, 2):
        if (one, other) == ("past", "past taken"):
            continue
        least = min(len(differences(*pair)) for pair in zip(looks[one], looks[other]))
        assert least >= 12, f"a half hour that's '{one}' is within {least} pixels of '{other}'"


def test_the_moon_and_the_meters(tab):
    expect_drawn(tab, ".hours .moonlit", "width")
    lit, dark = (tab.luminances(tab.boxes(f".hours > span{which}"))
                 for which in [".moonlit", ":not(.moonlit)"])
    assert all(len(differences(*pair)) >= 30 for pair in itertools.product(lit, dark)) and dark

    tab.click("Another hour on Saffron Galaxy")
    for part in [".meter", ".meter .planned"]:
        expect_drawn(tab, part, "width")
    for button in ["Start observing", "Skip to dawn"]:
        tab.click(button)
    expect_drawn(tab, ".meter i:last-child", "width")


with browser.open_tab() as tab:
    for scheme in ["light", "dark"]:
        test_two_hours_on_the_galaxy(tab, scheme)
        for window, test in itertools.product(
                [(340, 1900), (1366, 900)], [test_every_bar_in_every_state, test_the_moon_and_the_meters]):
            # On the second night the Moon is nearly full, so some bars are very short.
            open_game(tab, scheme, *window)
            tab.click("Sleep instead")
            test(tab)
