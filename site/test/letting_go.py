#!/usr/bin/env -S python3 -B
"""Lets go of the mouse's button without telling the page, which no page test can do."""
import time

from support.chromium import run_tests, wait_for

NO_BUTTON, LEFT, RIGHT = 0, 1, 2
STROKE = [(20, 120), (100, 160), (130, 300), (200, 450)]

# Where the mouse may next be seen, on the stage or over the panel, and what's down by then.
SIGHTINGS = [(*point, down) for point in [(150, 330), (600, 300)] for down in [NO_BUTTON, RIGHT]]


def start_drawing(browser, pointer="mouse"):
    tab = browser.open_tab()
    tab.mouse("mousePressed", "#sheet", *STROKE[0], LEFT, pointer)
    for point in STROKE[1:]:
        tab.mouse("mouseMoved", "#sheet", *point, LEFT, pointer)
    return tab


def pitches(tab):
    return wait_for("a bell", lambda: tab.texts(".tone .hertz"))


def test_a_stroke_ends_where_the_button_was_last_down(browser):
    for pointer in ["mouse", "pen"]:
        tab = start_drawing(browser, pointer)
        tab.mouse("mouseMoved", "#sheet", 300, 520, NO_BUTTON, pointer)
        pitches(tab)
        assert tab.texts("#tone-hum .hertz, #tone-nominal .hertz") == ["220.1 Hz", "899.3 Hz"]
        tab.click("Draw another")


def test_wherever_the_mouse_is_seen_next_the_bell_is_that_of_a_reported_release(browser):
    tab = start_drawing(browser)
    tab.mouse("mouseReleased", "#sheet", *STROKE[-1], NO_BUTTON)
    reported = pitches(tab)
    for sighting in SIGHTINGS:
        tab.click("Draw another")
        tab = start_drawing(browser)
        tab.mouse("mouseMoved", "#sheet", *sighting)
        assert pitches(tab) == reported, sighting


def test_the_brush_stops_shaving_too(browser):
    browser.open_tab().click("Church bell")
    for sighting in SIGHTINGS:
        tab = browser.open_tab()
        tab.click("Hum")
        before = pitches(tab)
        tab.mouse("mousePressed", "#bell", 155, 332, LEFT)
        tab.mouse("mouseMoved", "#bell", 156, 332, LEFT)
        wait_for("a cut", lambda: pitches(tab) != before)
        tab.mouse("mouseMoved", "#bell", *sighting)

        # Coming back to the wall mustn't start it again.
        tab.mouse("mouseMoved", "#bell", 155, 332, NO_BUTTON)
        let_go = pitches(tab)
        time.sleep(1)
        assert pitches(tab) == let_go, sighting


if __name__ == "__main__":
    run_tests(globals())
