#!/usr/bin/env -S python3 -B
"""Lets go of the mouse's button without telling the page, which no page test can do."""
from support.chromium import run_tests, wait_for

NO_BUTTON, LEFT = 0, 1
STROKE = [(20, 120), (100, 160), (130, 300), (200, 450)]


def start_drawing(browser):
    tab = browser.open_tab()
    tab.mouse("mousePressed", "#sheet", *STROKE[0], LEFT)
    for place in STROKE[1:]:
        tab.mouse("mouseMoved", "#sheet", *place, LEFT)
    return tab


def pitches(tab):
    return wait_for("a bell", lambda: tab.texts(".tone .hertz"))


def test_a_stroke_ends_where_the_button_was_last_down(browser):
    tab = start_drawing(browser)
    tab.mouse("mouseMoved", "#sheet", 300, 520, NO_BUTTON)
    pitches(tab)
    assert tab.texts("#tone-hum .hertz, #tone-nominal .hertz") == ["220.1 Hz", "899.3 Hz"]


if __name__ == "__main__":
    run_tests(globals())
