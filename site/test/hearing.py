#!/usr/bin/env -S python3 -B
"""Listens to what the built site sends to the loudspeaker, which no page test can hear."""
import pathlib
import time

from support.chromium import INSECURE_HOST, run_tests, wait_for

MICROPHONE = (pathlib.Path(__file__).parent / "support/microphone.js").read_text()
NOTICE = "This browser won't play the bells. Their sound needs Web Audio, over https."
NOT_LOADED = "The sound couldn't be loaded. Check your connection, and strike a bell to try again."

# In the analyser's decibels, where a fresh hum is about -35.
LOUD, AUDIBLE, SILENT = -50, -80, -100

# The church bell's hum, and a pitch that's well clear of all its tones.
HUM_HERTZ, STRAY_HERTZ = 224.2, 330.0

# The temple bell's hum.
TEMPLE_HERTZ = 178.0

# Only the brush and the mallet's knock reach this high.
HISS_HERTZ = list(range(6000, 9000, 250))


def listed_pitches(tab):
    pitches = [float(text.removesuffix(" Hz")) for text in tab.texts(".tone .hertz")]
    assert len(pitches) == 8, pitches
    return dict(zip(tab.texts(".tone .name"), pitches))


def hear(tab, pitches, above=AUDIBLE, without=()):
    """Waits for one moment at which all of these pitches sound, and none of the others do."""
    count = len(pitches)
    wait_for(
        f"{pitches} Hz without {without}",
        lambda: tab.evaluate(f"microphone.decibelsAt({[*pitches, *without]})"),
        lambda levels: min(levels[:count]) > above and all(it < SILENT for it in levels[count:]),
    )


def cast_church_bell(browser):
    tab = browser.open_tab(MICROPHONE)
    tab.click("Church bell")
    wait_for("the bell", lambda: tab.texts(".tone"))
    return tab


def test_the_first_click_rings_each_listed_tone(browser):
    tab = cast_church_bell(browser)
    pitches = listed_pitches(tab)
    hear(tab, [pitches["Hum"]], above=LOUD)
    hear(tab, list(pitches.values()), without=[STRAY_HERTZ])
    assert tab.texts("aside [role=alert]") == []


def test_a_tone_is_missing_after_a_blow_at_its_still_point(browser):
    tab = cast_church_bell(browser)
    pitches = listed_pitches(tab)
    hum, prime, tierce = pitches["Hum"], pitches["Prime"], pitches["Tierce"]
    tab.click("Prime")
    hear(tab, [prime], without=[hum, tierce])

    # The tierce fades faster than the prime, so just waiting wouldn't bring this about.
    tab.click("Strike its still point")
    hear(tab, [hum, tierce], without=[prime])


def test_it_is_missing_in_the_row_too_after_the_browser_is_killed(browser):
    tab = cast_church_bell(browser)
    pitches = listed_pitches(tab)
    for button in ["Prime", "Strike its still point", "Hang it up"]:
        tab.click(button)
    time.sleep(2)
    browser.kill()
    browser.start()
    tab = browser.open_tab(MICROPHONE)
    wait_for("the row", lambda: tab.texts(".bell-note") == ["A3"])
    tab.press("1")
    hear(tab, [pitches["Hum"], pitches["Tierce"]], without=[pitches["Prime"]])


def test_a_key_or_a_finger_starts_the_sound_on_a_later_visit(browser):
    cast_church_bell(browser).click("Hang it up")
    for ring in [lambda tab: tab.press("1"), lambda tab: tab.tap("A3")]:
        tab = browser.open_tab(MICROPHONE)
        ring(tab)
        hear(tab, [HUM_HERTZ], above=LOUD)


def peak_of_chord(tab, keys):
    """Presses the keys in one instant, and listens for a second."""
    tab.evaluate(f"""for (const key of "{keys}") {{
        const press = new KeyboardEvent("keydown", {{ key, bubbles: true }});
        document.querySelector("main").dispatchEvent(press);
    }}""")
    peaks = []
    for _ in range(10):
        time.sleep(0.1)
        peaks.append(tab.evaluate("microphone.peak()"))
    return max(peaks)


def test_a_whole_row_at_once_does_not_clip(browser):
    for _ in range(2):
        cast_church_bell(browser).click("Hang a scale")
    tab = browser.open_tab(MICROPHONE)
    wait_for("the row", lambda: len(tab.texts(".bell-note")) == 16)

    # A compressor is slowest to act after a hush.
    tab.press("8")
    hear(tab, [2 * HUM_HERTZ])
    wait_for("a hush", lambda: tab.evaluate("microphone.peak()") < 0.1)
    peak = wait_for("the chord", lambda: peak_of_chord(tab, "12345678qwertyui"), lambda it: it > 0.3)
    assert peak < 1, peak


def expect_notice(tab):
    assert tab.texts("aside [role=alert]") == []
    tab.click("Church bell")
    wait_for("the notice", lambda: tab.texts("aside [role=alert]") == [NOTICE])
    tab.click("Hang it up")
    wait_for("the bell to hang", lambda: tab.texts(".bell-note") == ["A3"])


def test_a_browser_with_no_web_audio_is_told_so_and_the_rest_works(browser):
    expect_notice(browser.open_tab("delete window.AudioContext"))


def test_so_is_a_visitor_over_plain_http(browser):
    expect_notice(browser.open_tab(host=INSECURE_HOST))


def expect_alerts(tab, alerts):
    wait_for(alerts, lambda: tab.texts("aside [role=alert]"), lambda it: it == alerts)


def test_a_sound_that_could_not_be_loaded_says_so_and_is_heard_at_the_next_blow(browser):
    tab = browser.open_tab(MICROPHONE)
    browser.server.is_down = True
    tab.click("Church bell")
    expect_alerts(tab, [NOT_LOADED])

    browser.server.is_down = False
    tab.click("Hang it up")
    tab.click("Ring the A3 bell")
    hear(tab, [HUM_HERTZ], above=LOUD)
    expect_alerts(tab, [])


def test_however_a_blow_is_struck_it_is_heard_or_the_page_says_why_not(browser):
    tab = browser.open_tab()
    for button in ["Church bell", "Hang it up", "Temple bell", "Hang it up"]:
        tab.click(button)
    keys = {"A3": "1", "F3": "2"}
    for failures, ring in enumerate([
        lambda tab, note: tab.press(keys[note]),
        lambda tab, note: tab.click(f"Ring the {note} bell"),
        lambda tab, note: tab.tap(f"Ring the {note} bell"),
    ], start=1):
        tab = browser.open_tab(MICROPHONE)
        browser.server.is_down = True
        for _ in range(failures):
            ring(tab, "F3")
            time.sleep(0.5)
            expect_alerts(tab, [NOT_LOADED])

        # The very next blow is heard, and those that were missed aren't played late.
        browser.server.is_down = False
        ring(tab, "A3")
        hear(tab, [HUM_HERTZ], above=LOUD, without=[TEMPLE_HERTZ])
        expect_alerts(tab, [])


def hiss(tab):
    return max(tab.evaluate(f"microphone.decibelsAt({HISS_HERTZ})"))


def test_the_brush_is_not_heard_late_when_the_sound_is_slow_to_load(browser):
    cast_church_bell(browser)
    tab = browser.open_tab(MICROPHONE)
    browser.server.is_flowing.clear()
    tab.click("Hum")
    tab.mouse("mousePressed", "#bell", 155, 332, 1)
    time.sleep(1)
    tab.mouse("mouseReleased", "#bell", 155, 332, 0)
    hum = listed_pitches(tab)["Hum"]
    assert hum != HUM_HERTZ

    browser.server.is_flowing.set()
    hear(tab, [hum], above=LOUD)
    assert hiss(tab) < SILENT, hiss(tab)
    tab.mouse("mousePressed", "#bell", 155, 332, 1)
    wait_for("the brush", lambda: hiss(tab), lambda it: it > SILENT)


def test_the_tuners_brush_falls_silent_in_a_hidden_tab(browser):
    browser.open_tab().click("Temple bell")
    tab = browser.open_tab(MICROPHONE)
    tab.call("Emulation.setEmulatedMedia", features=[])
    tab.click("Tune it for me")
    pressed = time.monotonic()
    browser.call("Target.createTarget", url="about:blank")
    wait_for("the tab to hide", lambda: tab.evaluate("document.hidden"))
    wait_for("the brush", lambda: hiss(tab), lambda it: it > SILENT)

    # The echo and the microphone both trail the sound.
    time.sleep(max(0, pressed + 6.5 - time.monotonic()))
    assert hiss(tab) < SILENT, hiss(tab)
    assert tab.evaluate("document.hidden") and tab.texts("#verdict") == ["This bell is true"]


if __name__ == "__main__":
    run_tests(globals())
