"""Kills the browser, as a crash would."""
import time

# A change that's this many seconds old has to outlast a crash.
GRACE = 2


def crash(browser):
    time.sleep(GRACE)
    browser.kill()


def crash_and_reopen(browser, first_script=""):
    """Gives a new tab, in a browser that restores none."""
    crash(browser)
    browser.start()
    return browser.open_tab(first_script)


def crash_and_restore(browser, *fragments):
    """Gives the tabs that the browser restores at these fragments."""
    crash(browser)
    return browser.restore(*fragments)
