#!/usr/bin/env -S python3 -B
"""Listens to what the built site sends to the loudspeaker, which no page test can hear."""
import time

from support.chromium import INSECURE_HOST, run_tests, wait_for
from support.crashes import crash_and_reopen
from support.listening import HUM_HERTZ, LOUD, MICROPHONE, cast_church_bell, hear, listed_pitches

NOTICE = "This browser won't play the bells. Their sound needs Web Audio, over https."

# This is well clear of all the church bell's tones.
STRAY_HERTZ = 330.0


def test_the_first_click_rings_each_listed_tone(browser):
    tab = cast_church_bell(browser)
    pitches = listed_pitches(tab)
    hear(tab, [pitches["Hum"]], above=LOUD)
    hear(tab, list(pitches.values()), without=[STRAY_HERTZ])
    assert tab.texts("aside [role=alert]") == []


def test_a_tone_is_missing_after_a_blow_at_its_still_point(browser):
    tab = cast_church_bell(browser)
    pitches = listed_pitches(tab)
    hum, prime, tierce = pitches["Hum"], pitches["Prime"], pitches["Tierce"]
    tab.click("Prime")
    hear(tab, [prime], without=[hum, tierce])

    # The tierce fades faster than the prime, so just waiting wouldn't bring this about.
    tab.click("Strike its still point")
    hear(tab, [hum, tierce], without=[prime])


def test_it_is_missing_in_the_row_too_after_the_browser_is_killed(browser):
    tab = cast_church_bell(browser)
    pitches = listed_pitches(tab)
    for button in ["Prime", "Strike its still point", "Hang it up"]:
        tab.click(button)
    tab = crash_and_reopen(browser, MICROPHONE)
    wait_for("the row", lambda: tab.texts(".bell-note") == ["A3"])
    tab.press("1")
    hear(tab, [pitches["Hum"], pitches["Tierce"]], without=[pitches["Prime"]])


def test_a_key_or_a_finger_starts_the_sound_on_a_later_visit(browser):
    cast_church_bell(browser).click("Hang it up")
    for ring in [lambda tab: tab.press("1"), lambda tab: tab.tap("A3")]:
        tab = browser.open_tab(MICROPHONE)
        ring(tab)
        hear(tab, [HUM_HERTZ], above=LOUD)


def peak_of_chord(tab, keys):
    """Presses the keys in one instant, and listens for a second."""
    tab.evaluate(f"""for (const key of "{keys}") {{
        const press = new KeyboardEvent("keydown", {{ key, bubbles: true }});
        document.querySelector("main").dispatchEvent(press);
    }}""")
    peaks = []
    for _ in range(10):
        time.sleep(0.1)
        peaks.append(tab.evaluate("microphone.peak()"))
    return max(peaks)


def test_a_whole_row_at_once_does_not_clip(browser):
    for _ in range(2):
        cast_church_bell(browser).click("Hang a scale")
    tab = browser.open_tab(MICROPHONE)
    wait_for("the row", lambda: len(tab.texts(".bell-note")) == 16)

    # A compressor is slowest to act after a hush.
    tab.press("8")
    hear(tab, [2 * HUM_HERTZ])
    wait_for("a hush", lambda: tab.evaluate("microphone.peak()") < 0.1)
    peak = wait_for("the chord", lambda: peak_of_chord(tab, "12345678qwertyui"), lambda it: it > 0.3)
    assert peak < 1, peak


def expect_notice(tab):
    assert tab.texts("aside [role=alert]") == []
    tab.click("Church bell")
    wait_for("the notice", lambda: tab.texts("aside [role=alert]") == [NOTICE])
    tab.click("Hang it up")
    wait_for("the bell to hang", lambda: tab.texts(".bell-note") == ["A3"])


def test_a_browser_with_no_web_audio_is_told_so_and_the_rest_works(browser):
    expect_notice(browser.open_tab("delete window.AudioContext"))


def test_so_is_a_visitor_over_plain_http(browser):
    expect_notice(browser.open_tab(host=INSECURE_HOST))


if __name__ == "__main__":
    run_tests(globals())
