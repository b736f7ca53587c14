#!/usr/bin/env -S python3 -B
"""Listens to the built site while its server stalls or fails, or its tab is hidden."""
import time

from support.chromium import run_tests, wait_for
from support.listening import (
    HUM_HERTZ, LOUD, MICROPHONE, SILENT, cast_church_bell, hear, listed_pitches,
)

NOT_LOADED = "The sound couldn't be loaded. Check your connection, and strike a bell to try again."

# The temple bell's hum.
TEMPLE_HERTZ = 178.0

# Only the brush and the mallet's knock reach this high.
HISS_HERTZ = list(range(6000, 9000, 250))


def expect_alerts(tab, alerts):
    wait_for(alerts, lambda: tab.texts("aside [role=alert]"), lambda it: it == alerts)


def test_a_sound_that_could_not_be_loaded_says_so_and_is_heard_at_the_next_blow(browser):
    tab = browser.open_tab(MICROPHONE)
    browser.server.is_down = True
    tab.click("Church bell")
    expect_alerts(tab, [NOT_LOADED])

    browser.server.is_down = False
    tab.click("Hang it up")
    tab.click("Ring the A3 bell")
    hear(tab, [HUM_HERTZ], above=LOUD)
    expect_alerts(tab, [])


def test_however_a_blow_is_struck_it_is_heard_or_the_page_says_why_not(browser):
    tab = browser.open_tab()
    for button in ["Church bell", "Hang it up", "Temple bell", "Hang it up"]:
        tab.click(button)
    keys = {"A3": "1", "F3": "2"}
    for failures, ring in enumerate([
        lambda tab, note: tab.press(keys[note]),
        lambda tab, note: tab.click(f"Ring the {note} bell"),
        lambda tab, note: tab.tap(f"Ring the {note} bell"),
    ], start=1):
        tab = browser.open_tab(MICROPHONE)
        browser.server.is_down = True
        for _ in range(failures):
            ring(tab, "F3")
            time.sleep(0.5)
            expect_alerts(tab, [NOT_LOADED])

        # The very next blow is heard, and those that were missed aren't played late.
        browser.server.is_down = False
        ring(tab, "A3")
        hear(tab, [HUM_HERTZ], above=LOUD, without=[TEMPLE_HERTZ])
        expect_alerts(tab, [])


def hiss(tab):
    return max(tab.evaluate(f"microphone.decibelsAt({HISS_HERTZ})"))


def test_the_brush_is_not_heard_late_when_the_sound_is_slow_to_load(browser):
    cast_church_bell(browser)
    tab = browser.open_tab(MICROPHONE)
    browser.server.is_flowing.clear()
    tab.click("Hum")
    tab.mouse("mousePressed", "#bell", 155, 332, 1)
    time.sleep(1)
    tab.mouse("mouseReleased", "#bell", 155, 332, 0)
    hum = listed_pitches(tab)["Hum"]
    assert hum != HUM_HERTZ

    browser.server.is_flowing.set()
    hear(tab, [hum], above=LOUD)
    assert hiss(tab) < SILENT, hiss(tab)
    tab.mouse("mousePressed", "#bell", 155, 332, 1)
    wait_for("the brush", lambda: hiss(tab), lambda it: it > SILENT)


def test_the_tuners_brush_falls_silent_in_a_hidden_tab(browser):
    browser.open_tab().click("Temple bell")
    tab = browser.open_tab(MICROPHONE)
    tab.call("Emulation.setEmulatedMedia", features=[])
    tab.click("Tune it for me")
    pressed = time.monotonic()
    browser.call("Target.createTarget", url="about:blank")
    wait_for("the tab to hide", lambda: tab.evaluate("document.hidden"))
    wait_for("the brush", lambda: hiss(tab), lambda it: it > SILENT)

    # The echo and the microphone both trail the sound.
    time.sleep(max(0, pressed + 6.5 - time.monotonic()))
    assert hiss(tab) < SILENT, hiss(tab)
    assert tab.evaluate("document.hidden") and tab.texts("#verdict") == ["This bell is true"]


if __name__ == "__main__":
    run_tests(globals())
