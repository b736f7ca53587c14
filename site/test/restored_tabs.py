#!/usr/bin/env -S python3 -B
"""Kills the browser and has it restore its tabs, which no page test can do."""
import time

from support.chromium import run_tests, wait_for
from support.crashes import crash_and_restore

# By then Chromium has written a new tab's own storage to disk, and it won't again for a minute.
SETTLED = 12

CHURCH, BOWL, LILY = "224.2 Hz", "238.7 Hz", "435.8 Hz"


def hum(tab):
    return "".join(tab.texts("#tone-hum .hertz"))


def expect_hum(tab, hertz):
    wait_for(f"a hum of {hertz}", lambda: hum(tab), lambda it: it == hertz)
    assert tab.texts("[role=alert]:not(:empty)") == []


def recast(tab, note):
    tab.evaluate(f"""{{
        const notes = document.querySelector("aside select");
        notes.value = [...notes.options].find(it => it.text == "{note}").value;
        for (const kind of ["input", "change"]) notes.dispatchEvent(new Event(kind, {{ bubbles: true }}));
    }}""")
    tab.click("Recast")


def test_a_restored_tab_has_its_last_change(browser):
    tab = browser.open_tab(fragment="#only")
    tab.click("Church bell")
    time.sleep(SETTLED)
    tab.click("Tune it for me")
    wait_for("a true bell", lambda: tab.texts("#verdict") == ["This bell is true"])
    recast(tab, "C4")
    expect_hum(tab, "261.6 Hz")

    (tab,) = crash_and_restore(browser, "#only")
    expect_hum(tab, "261.6 Hz")
    tab.reload()
    expect_hum(tab, "261.6 Hz")
    assert tab.texts("#verdict") == ["This bell is true"]

    # The browser hasn't had time to write the restored tab's storage again.
    recast(tab, "A3")
    (tab,) = crash_and_restore(browser, "#only")
    expect_hum(tab, "220.0 Hz")


def duplicate(browser, tab, fragment):
    """A window that a page opens gets a copy of its storage, as a duplicate does."""
    tab.call("Runtime.evaluate", expression=f"void window.open('{fragment}')", userGesture=True)
    return browser.find_tab(fragment)


def test_other_restored_tabs_keep_their_own_benches(browser):
    first = browser.open_tab(fragment="#first")
    first.click("Church bell")
    second = browser.open_tab(fragment="#second")
    for button in ["Draw another", "Lily"]:
        second.click(button)
    duplicate(browser, second, "#twin")
    second = browser.find_tab("#second")
    time.sleep(SETTLED)
    for button in ["Draw another", "Bowl"]:
        second.click(button)

    first, second, twin = crash_and_restore(browser, "#first", "#second", "#twin")
    expect_hum(second, BOWL)
    expect_hum(first, CHURCH)
    expect_hum(twin, LILY)


if __name__ == "__main__":
    run_tests(globals())
