// What becomes of the row when the browser can't save it for a while.
import random
import test_tabs { BrowserTab, css, wait }
import ./sound/speaker { Speaker }
import ./visitor { Ear, RowChange, change_row, hang, new_tab, notes }

with test_tabs, Speaker = Ear {}

fn says_unsaved(tab: BrowserTab) -> Bool { tab.has_text(css("body"), "couldn't be saved") }

// Toasts go by themselves, once the pointer and the focus have left them.
fn dismiss_notices(tab: BrowserTab) {
  tab.click(css("h1"))
  wait(11s)
  if says_unsaved(tab) { tab.click("Dismiss") }
  expect not says_unsaved(tab)
}

test "a tab that once couldn't save shows another's bell, and saves its own again" {
  set_time_limit(120s)
  first = new_tab()
  hang(first, "Church bell")
  first.set_storage_full(true)
  hang(first, "Lily")
  expect says_unsaved(first)
  dismiss_notices(first)
  first.set_storage_full(false)

  second = new_tab()
  hang(second, "Bowl")
  expect notes(first) == "A3 B♭3"
  hang(first, "Temple bell")
  for tab in [first, second] {
    expect notes(tab) == "A3 B♭3 F3" and not says_unsaved(tab)
    tab.reload()
    expect notes(tab) == "A3 B♭3 F3"
  }
}

test "a second change that can't be saved says so, though the first's notice was dismissed" {
  set_time_limit(120s)
  tab = new_tab()
  for pattern in ["Church bell", "Lily"] { hang(tab, pattern) }
  tab.set_storage_full(true)
  for note in ["A3", "A4"] {
    tab.click("Melt down the {note} bell")
    expect says_unsaved(tab)
    dismiss_notices(tab)
  }
}

// Returns the notes that the row should then have. It hangs a bell if there are too few to change.
fn change_at_random(tab: BrowserTab, edit dice: random.Rng) -> Text {
  var row = tab.texts(css(".bell-note"))
  picked = RowChange.all[dice.below(RowChange.all.size)]
  change = if row.size < 2 { RowChange.hang } else { picked }
  match change {
    :hang => {
      (pattern, note) = [("Church bell", "A3"), ("Bowl", "B♭3"), ("Lily", "A4")][dice.below(3)]
      if tab.is_visible("Draw another") { tab.click("Draw another") }
      tab.click(pattern)

      // The bench has a notice of its own.
      dismiss_notices(tab)
      row.push(note)
    }
    :move => row.swap(0, 1)
    :melt => _ = row.remove(0)
    :melt_and_put_back => {}
  }

  change_row(tab, change)
  row.join(" ")
}

test "as storage fills and empties, each change in either tab is saved for both, or says it isn't" {
  set_time_limit(240s)
  var dice = random.new(each(0..3))
  tabs = [new_tab(), new_tab()]
  var saved = ""
  for _ in 0..14 {
    is_full = dice.below(2) == 0
    for tab in tabs { tab.set_storage_full(is_full) }
    tab = tabs[dice.below(2)]
    changed = change_at_random(tab, edit dice)
    expect notes(tab) == changed
    if is_full {
      // A change that only takes back an unsaved one needs no room.
      expect says_unsaved(tab) or changed == saved
    } else {
      saved = changed
      expect tabs.all(it => notes(it) == saved) and not says_unsaved(tab)
    }

    dismiss_notices(tab)
  }

  for tab in tabs {
    tab.reload()
    expect notes(tab) == saved
  }
}
