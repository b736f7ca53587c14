// What becomes of the row when the browser can't save it for a while.
import random
import test_tabs { BrowserTab, css, wait }
import ./sound/speaker { Speaker }
import ./visitor { Ear, arrive, notes }

with test_tabs, Speaker = Ear {}

// It asks for less motion, so that a bell is cast at once.
fn new_tab() -> BrowserTab {
  tab = arrive()
  tab.set_reduced_motion(true)
  tab
}

fn hang(tab: BrowserTab, pattern: Str) {
  if tab.is_visible("Draw another") { tab.click("Draw another") }
  for button in [pattern, "Hang it up"] { tab.click(button) }
}

fn says_unsaved(tab: BrowserTab) -> Bool { tab.has_text(css("body"), "couldn't be saved") }

// Toasts go by themselves, once the pointer and the focus have left them.
fn dismiss_notices(tab: BrowserTab) {
  tab.click(css("h1"))
  wait(11s)
  if says_unsaved(tab) { tab.click("Dismiss") }
  expect not says_unsaved(tab)
}

test "a tab that once couldn't save shows another's bell, and saves its own again" {
  set_time_limit(120s)
  first = new_tab()
  hang(first, "Church bell")
  first.set_storage_full(true)
  hang(first, "Lily")
  expect says_unsaved(first)
  dismiss_notices(first)
  first.set_storage_full(false)

  second = new_tab()
  hang(second, "Bowl")
  expect notes(first) == "A3 B♭3"
  hang(first, "Temple bell")
  for tab in [first, second] {
    expect notes(tab) == "A3 B♭3 F3" and not says_unsaved(tab)
    tab.reload()
    expect notes(tab) == "A3 B♭3 F3"
  }
}

test "a second change that can't be saved says so, though the first's notice was dismissed" {
  set_time_limit(120s)
  tab = new_tab()
  for pattern in ["Church bell", "Lily"] { hang(tab, pattern) }
  tab.set_storage_full(true)
  for note in ["A3", "A4"] {
    tab.click("Melt down the {note} bell")
    expect says_unsaved(tab)
    dismiss_notices(tab)
  }
}

type Change = hang | melt | move | melt_and_put_back

// Returns the notes that the row should then have. It hangs a bell if there are too few to change.
fn change_row(tab: BrowserTab, change: Change, edit dice: random.Rng) -> List<Text> {
  var row = tab.texts(css(".bell-note"))
  if change == :hang or row.size < 2 {
    (pattern, note) = [("Church bell", "A3"), ("Bowl", "B♭3"), ("Lily", "A4")][dice.below(3)]
    if tab.is_visible("Draw another") { tab.click("Draw another") }
    tab.click(pattern)

    // The bench has a notice of its own.
    dismiss_notices(tab)
    tab.click("Hang it up")
    row.push(note)
  } else if change == :move {
    tab.press_in(css(".hooks li:first-child > button:first-child"), "space")
    for key in ["right", "space"] { tab.press(key) }
    row.swap(0, 1)
  } else {
    tab.press_in(css(".hooks li:first-child [data-tip='Melt down']"), "enter")
    if change == :melt { _ = row.remove(0) } else { tab.click("Put it back") }
  }

  row
}

test "as storage fills and empties, each change in either tab is saved for both, or says it isn't" {
  set_time_limit(240s)
  var dice = random.new(each(0..3))
  tabs = [new_tab(), new_tab()]
  var saved = ""
  for _ in 0..14 {
    is_full = dice.below(2) == 0
    for tab in tabs { tab.set_storage_full(is_full) }
    tab = tabs[dice.below(2)]
    changed = change_row(tab, Change.all[dice.below(Change.all.size)], edit dice).join(" ")
    expect notes(tab) == changed
    if is_full {
      // A change that only takes back an unsaved one needs no room.
      expect says_unsaved(tab) or changed == saved
    } else {
      saved = changed
      expect tabs.all(it => notes(it) == saved) and not says_unsaved(tab)
    }

    dismiss_notices(tab)
  }

  for tab in tabs {
    tab.reload()
    expect notes(tab) == saved
  }
}
