#!/usr/bin/env -S python3 -B
"""Tunes with a real worker and a real clock, which a page test only simulates."""
import time

from support.chromium import run_tests, wait_for


def cast(browser, pattern):
    tab = browser.open_tab()
    tab.click(pattern)
    wait_for("a bell", lambda: tab.texts(".figure"))
    return tab


def is_true(tab):
    return tab.texts("#verdict") == ["This bell is true"]


def test_the_brush_is_seen_and_is_done_in_five_seconds(browser):
    tab = cast(browser, "Temple bell")
    tab.call("Emulation.setEmulatedMedia", features=[])
    tab.middle_of_button("Tune it for me")
    started = time.monotonic()
    tab.click("Tune it for me")
    wait_for("the brush", lambda: tab.texts(".brush"))
    wait_for("the blow", lambda: tab.texts(".level"))
    seconds = time.monotonic() - started
    assert seconds < 5 and is_true(tab), seconds


def test_the_page_says_when_it_finds_no_way(browser):
    tab = cast(browser, "Bowl")
    tab.click("Tune it for me")
    (alert,) = wait_for("an answer", lambda: tab.texts("aside [role=alert]"))
    assert alert.endswith("Its prime is furthest from true, at +595¢."), alert


def test_a_tuner_that_cant_be_loaded_can_be_asked_again(browser):
    tab = cast(browser, "Lily")
    network = {"latency": 0, "downloadThroughput": -1, "uploadThroughput": -1}
    tab.call("Network.enable")
    tab.call("Network.emulateNetworkConditions", offline=True, **network)
    tab.click("Tune it for me")
    (alert,) = wait_for("an answer", lambda: tab.texts("aside [role=alert]"))
    assert alert.startswith("The tuner couldn't be loaded."), alert
    assert tab.texts("#tone-hum .hertz") == ["435.8 Hz"]

    tab.call("Network.emulateNetworkConditions", offline=False, **network)
    tab.click("Tune it for me")
    wait_for("a true bell", lambda: is_true(tab))


if __name__ == "__main__":
    run_tests(globals())
