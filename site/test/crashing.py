#!/usr/bin/env -S python3 -B
"""Kills the browser and looks at what's left, which no page test can do."""
import time

from support.chromium import run_tests, wait_for

# A change that's this many seconds old has to outlast a crash.
GRACE = 2


def hang(tab, pattern):
    tab.click(pattern)
    tab.click("Hang it up")


def crash(browser):
    time.sleep(GRACE)
    browser.kill_and_restart()
    return browser.open_tab()


def expect_row(tab, notes):
    wait_for(f"the row {notes}", lambda: " ".join(tab.texts(".bell-note")), lambda it: it == notes)
    assert tab.texts("[role=alert]:not(:empty)") == []


def test_a_bell_that_was_hung_soon_after_another_is_still_there(browser):
    tab = browser.open_tab()
    hang(tab, "Church bell")
    time.sleep(7)
    hang(tab, "Bowl")
    expect_row(crash(browser), "A3 B♭3")


if __name__ == "__main__":
    run_tests(globals())
