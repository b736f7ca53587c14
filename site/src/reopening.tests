// Which bench a tab starts with.
import test_tabs { BrowserTab, css, open_blank_tab }
import ./sound/speaker { Speaker }
import ./visitor { Ear, listed, notes }

with test_tabs, Speaker = Ear {}

// It asks for less motion, so that a bell is cast at once.
fn new_tab() -> BrowserTab {
  tab = open_blank_tab()
  tab.set_reduced_motion(true)
  tab.visit("/")
  tab
}

fn has_clean_sheet(tab: BrowserTab) -> Bool { tab.count(css("#sheet")) == 1 }

test "a tuned bell outlasts its tab, until it's hung" {
  set_time_limit(120s)
  first = new_tab()
  first.click("Church bell")
  first.click(css("#tone-nominal"))
  first.press_in(css("#bell"), "right")
  for _ in 0..5 { first.press("enter") }
  tuned = listed(first)
  first.close()

  second = new_tab()
  expect listed(second) == tuned and second.browser_messages().is_empty()
  expect second.texts(css("#tone-hum .hertz, #tone-nominal .hertz")) == ["224.3 Hz", "891.6 Hz"]
  second.click("Hang it up")
  second.close()

  third = new_tab()
  expect has_clean_sheet(third) and notes(third) == "A3"
}

test "a reload gives a tab its own bench, and a new tab gets the one that changed last" {
  set_time_limit(120s)
  (first, second) = (new_tab(), new_tab())
  first.click("Bowl")
  second.reload()
  expect has_clean_sheet(second)
  second.click("Lily")
  first.reload()
  expect first.is_visible("A bell in B♭3")
  expect new_tab().is_visible("A bell in A4")
}
