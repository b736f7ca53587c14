// What becomes of the row when the browser can't save it for a while.
import test_tabs { BrowserTab, css, wait }
import ./sound/speaker { Speaker }
import ./visitor { Ear, arrive, notes }

with test_tabs, Speaker = Ear {}

// It asks for less motion, so that a bell is cast at once.
fn new_tab() -> BrowserTab {
  tab = arrive()
  tab.set_reduced_motion(true)
  tab
}

fn hang(tab: BrowserTab, pattern: Str) {
  if tab.is_visible("Draw another") { tab.click("Draw another") }
  for button in [pattern, "Hang it up"] { tab.click(button) }
}

fn says_unsaved(tab: BrowserTab) -> Bool { tab.has_text(css("body"), "couldn't be saved") }

// Toasts go by themselves, once the pointer and the focus have left them.
fn dismiss_notices(tab: BrowserTab) {
  tab.click(css("h1"))
  wait(11s)
  if says_unsaved(tab) { tab.click("Dismiss") }
  expect not says_unsaved(tab)
}

test "a tab that once couldn't save shows another's bell, and saves its own again" {
  set_time_limit(120s)
  first = new_tab()
  hang(first, "Church bell")
  first.set_storage_full(true)
  hang(first, "Lily")
  expect says_unsaved(first)
  dismiss_notices(first)
  first.set_storage_full(false)

  second = new_tab()
  hang(second, "Bowl")
  expect notes(first) == "A3 B♭3"
  hang(first, "Temple bell")
  for tab in [first, second] {
    expect notes(tab) == "A3 B♭3 F3" and not says_unsaved(tab)
    tab.reload()
    expect notes(tab) == "A3 B♭3 F3"
  }
}

test "a second change that can't be saved says so, though the first's notice was dismissed" {
  set_time_limit(120s)
  tab = new_tab()
  for pattern in ["Church bell", "Lily"] { hang(tab, pattern) }
  tab.set_storage_full(true)
  for note in ["A3", "A4"] {
    tab.click("Melt down the {note} bell")
    expect says_unsaved(tab)
    dismiss_notices(tab)
  }
}
