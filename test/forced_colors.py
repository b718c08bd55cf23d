#!/usr/bin/env python3
"""That the chart can be read in a high-contrast theme, going by the pixels on the screen."""
import pathlib

from support import browser

NEW_GAME = (pathlib.Path(__file__).parent / "support/sky_1.json").read_text()

# The least contrast that WCAG asks of a graphic.
CLEAR = 3.0


def open_game(tab, scheme, width, height):
    tab.send("Emulation.setDeviceMetricsOverride",
             width=width, height=height, deviceScaleFactor=1, mobile=False)
    features = {"forced-colors": "active", "prefers-color-scheme": scheme,
                "prefers-reduced-motion": "reduce"}
    tab.send("Emulation.setEmulatedMedia",
             features=[{"name": name, "value": value} for name, value in features.items()])
    tab.visit("/icon.svg", "svg:root")
    tab.run("game => localStorage.setItem('observatory', game)", NEW_GAME)
    tab.visit("/", ".target")


def differences(one, other):
    """The (x, y) of each pixel that clearly differs, even for someone who can't see color."""
    return [(x, y) for y, rows in enumerate(zip(one, other)) for x, pair in enumerate(zip(*rows))
            if (max(pair) + 0.05) / (min(pair) + 0.05) >= CLEAR]


def set_visibility(tab, selector, value):
    tab.run("(selector, value) => document.querySelectorAll(selector)"
            ".forEach(it => it.style.visibility = value)", selector, value)


def marks(tab, selector):
    """Each match's box, with the pixels in it that would differ if it weren't there."""
    boxes = tab.boxes(selector)
    assert boxes, f"there's no {selector}"
    shown = tab.luminances(boxes)
    set_visibility(tab, selector, "hidden")
    hidden = tab.luminances(boxes)
    set_visibility(tab, selector, "")
    return [(box, differences(*pair)) for box, *pair in zip(boxes, shown, hidden)]


def expect_drawn(tab, selector, side):
    """Each match can be seen for its whole height or width, but for a line at either end."""
    for box, pixels in marks(tab, selector):
        places = [x if side == "width" else y for x, y in pixels]
        seen = max(places) - min(places) + 1 if places else 0
        assert seen >= max(box[side] - 3, 1), f"{selector} shows {seen} px of a {side} of {box[side]}"


def half_hours(tab, title):
    return tab.luminances(tab.boxes(f"[aria-label='Half hours on {title}'] > span"))


def test_two_hours_on_the_galaxy(tab, scheme):
    open_game(tab, scheme, 1366, 768)
    free = half_hours(tab, "Saffron Galaxy"), half_hours(tab, "Hare Nebula")
    for _ in range(2):
        tab.click("Another hour on Saffron Galaxy")
    assert len(tab.boxes(".strip:has(i)")) == 6
    expect_drawn(tab, ".strip i", "height")

    booked = half_hours(tab, "Saffron Galaxy"), half_hours(tab, "Hare Nebula")
    for before, after in zip(free, booked):
        assert [slot for slot in range(18) if differences(before[slot], after[slot])] == [11, 12, 13, 14]
    for slot in range(11, 15):
        assert len(differences(booked[0][slot], booked[1][slot])) >= 100

    for button in ["Start observing", "Skip to dawn"]:
        tab.click(button)
    assert len(tab.boxes(".meter")) == 5
    expect_drawn(tab, ".meter i:last-child", "width")


with browser.open_tab() as tab:
    for scheme in ["light", "dark"]:
        test_two_hours_on_the_galaxy(tab, scheme)
