// Which bench a tab starts with.
import random
import test_tabs { BrowserTab, css, open_blank_tab }
import ./rules/bell { Bell, Cut, lip }
import ./rules/patterns { Pattern }
import ./rules/samples
import ./sound/speaker { Speaker }
import ./visitor { Ear, listed, notes, pitches_of }

with test_tabs, Speaker = Ear {}

// It asks for less motion, so that a bell is cast at once.
fn new_tab() -> BrowserTab {
  tab = open_blank_tab()
  tab.set_reduced_motion(true)
  tab.visit("/")
  tab
}

fn has_clean_sheet(tab: BrowserTab) -> Bool { tab.count(css("#sheet")) == 1 }

test "a tuned bell outlasts its tab, until it's hung" {
  set_time_limit(120s)
  first = new_tab()
  first.click("Church bell")
  first.click(css("#tone-nominal"))
  first.press_in(css("#bell"), "right")
  for _ in 0..5 { first.press("enter") }
  tuned = listed(first)
  first.close()

  second = new_tab()
  expect listed(second) == tuned and second.browser_messages().is_empty()
  expect second.texts(css("#tone-hum .hertz, #tone-nominal .hertz")) == ["224.3 Hz", "891.6 Hz"]
  second.click("Hang it up")
  second.close()

  third = new_tab()
  expect has_clean_sheet(third) and notes(third) == "A3"
}

test "a reload gives a tab its own bench, and a new tab gets the one that changed last" {
  set_time_limit(120s)
  (first, second) = (new_tab(), new_tab())
  first.click("Bowl")
  second.reload()
  expect has_clean_sheet(second)
  second.click("Lily")
  first.reload()
  expect first.is_visible("A bell in B♭3")
  expect new_tab().is_visible("A bell in A4")
}

// An open tab, what its bench should have, and what Undo would bring back.
data Visit { tab: BrowserTab, bell: Bell?, earlier: List<Bell?> = [] }

type Step = open | close | reload | undo | shave | hang | draw_another

// Each step that works on a bell casts one instead if there's none.
fn Visit.change(edit self, step: Step, pattern: Pattern) {
  @earlier.push(copy @bell)
  if @bell is none {
    @tab.click(pattern.label)
    @bell = samples.cast(pattern)
  } else if step == :shave {
    @tab.click(css("#tone-hum"))
    @tab.press_in(css("#bell"), "right")
    for key in ["enter", "escape"] { @tab.press(key) }
    @bell = @bell?.shaved(Cut { ring: lip, brush: :fine })
  } else {
    @tab.click(if step == :hang { "Hang it up" } else { "Draw another" })
    @bell = none
  }
}

test "whatever is done in up to three tabs, each has its own bench, and a new one has the last" {
  set_time_limit(240s)
  var dice = random.new(each(0..3))
  var visits = List<Visit>(), last: Bell? = none
  for _ in 0..30 {
    step = Step.all[dice.below(Step.all.size)]
    if visits.is_empty() or (step == :open and visits.size < 3) {
      visits.push(Visit { tab: new_tab(), bell: last })
    } else if step == :close {
      visits.remove(dice.below(visits.size)).tab.close()
    } else {
      edit visit = visits[dice.below(visits.size)]
      if step is :open | :reload {
        visit.tab.reload()
        visit.earlier.clear()
      } else {
        if step == :undo and visit.earlier.pop() is some(before) {
          visit.tab.click("Undo")
          visit.bell = before
        } else {
          visit.change(step, Pattern.all[dice.below(Pattern.all.size)])
        }

        last = copy visit.bell
      }
    }

    for visit in visits {
      expect listed(visit.tab) == (visit.bell.map(bell => pitches_of(bell)) else [])
      expect visit.tab.browser_messages().is_empty()
    }
  }
}
