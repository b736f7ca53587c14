#!/usr/bin/env -S python3 -B
"""Kills the browser and looks at what's left, which no page test can do."""
import json
import time

from support.chromium import run_tests, wait_for
from support.crashes import crash_and_reopen


def hang(tab, pattern):
    tab.click(pattern)
    tab.click("Hang it up")


def hang_scale(tab):
    tab.click("Temple bell")
    tab.click("Hang a scale")


def swap_first_two(tab):
    tab.evaluate("document.querySelector('.hooks button').focus()")
    for key in [" ", "ArrowRight", " "]:
        tab.press(key)


def melt_hang_and_put_back(tab):
    tab.click("Melt down the A4 bell")
    hang(tab, "Bowl")
    tab.click("Put it back")


def expect_row(tab, notes):
    wait_for(f"the row {notes}", lambda: " ".join(tab.texts(".bell-note")), lambda it: it == notes)
    assert tab.texts("[role=alert]:not(:empty)") == []


def test_a_bell_that_was_hung_soon_after_another_is_still_there(browser):
    tab = browser.open_tab()
    hang(tab, "Church bell")
    time.sleep(7)
    hang(tab, "Bowl")
    tab = crash_and_reopen(browser)
    expect_row(tab, "A3 B♭3")
    wait_for("a clean sheet", lambda: tab.texts("#sheet"))


def test_the_last_bench_is_there_too(browser):
    browser.open_tab().click("Lily")
    tab = crash_and_reopen(browser)
    wait_for("the Lily", lambda: tab.texts("aside h2") == ["A bell in A4"])


def test_a_reload_right_after_a_change_does_not_leave_it_to_a_crash(browser):
    tab = browser.open_tab()
    hang(tab, "Church bell")
    tab.load()
    expect_row(crash_and_reopen(browser), "A3")


def test_each_kind_of_change_to_the_row_outlasts_a_crash(browser):
    tab = browser.open_tab()

    # No two of these rows are alike, so each wait lasts until the latest has been put back.
    for change, notes in [
        (lambda tab: hang(tab, "Church bell"), "A3"),
        (lambda tab: hang(tab, "Lily"), "A3 A4"),
        (swap_first_two, "A4 A3"),
        (melt_hang_and_put_back, "A4 A3 B♭3"),
        (lambda tab: tab.click("Melt down the A3 bell"), "A4 B♭3"),
        (hang_scale, "A4 B♭3 F3 G3 A3 B♭3 C4 D4 E4 F4"),
    ]:
        change(tab)
        expect_row(tab, notes)
        tab = crash_and_reopen(browser)
        expect_row(tab, notes)


def test_a_crash_does_not_bring_back_the_row_of_an_earlier_version(browser):
    tab = browser.open_tab()
    tube = {"rings": [{"radius": 300000, "depth": 20000 * i, "wall": 30000} for i in range(33)]}
    former = json.dumps({"hung": [{"id": 0, "bell": tube}], "next_id": 1})
    tab.evaluate(f"localStorage.setItem('row', {json.dumps(former)})")
    browser.quit()
    browser.start()
    tab = browser.open_tab()
    hang(tab, "Lily")
    tab.click("Melt down the")
    expect_row(crash_and_reopen(browser), "A4")


if __name__ == "__main__":
    run_tests(globals())
