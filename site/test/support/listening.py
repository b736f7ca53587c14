"""Listens to what a tab sends to the loudspeaker."""
import pathlib

from .chromium import wait_for

# The first script of a tab that's to be heard.
MICROPHONE = (pathlib.Path(__file__).parent / "microphone.js").read_text()

# In the analyser's decibels, where a fresh hum is about -35.
LOUD, AUDIBLE, SILENT = -50, -80, -100

# The church bell's hum.
HUM_HERTZ = 224.2


def listed_pitches(tab):
    pitches = [float(text.removesuffix(" Hz")) for text in tab.texts(".tone .hertz")]
    assert len(pitches) == 8, pitches
    return dict(zip(tab.texts(".tone .name"), pitches))


def hear(tab, pitches, above=AUDIBLE, without=()):
    """Waits for one moment at which all of these pitches sound, and none of the others do."""
    count = len(pitches)
    wait_for(
        f"{pitches} Hz without {without}",
        lambda: tab.evaluate(f"microphone.decibelsAt({[*pitches, *without]})"),
        lambda levels: min(levels[:count]) > above and all(it < SILENT for it in levels[count:]),
    )


def cast_church_bell(browser):
    tab = browser.open_tab(MICROPHONE)
    tab.click("Church bell")
    wait_for("the bell", lambda: tab.texts(".tone"))
    return tab
