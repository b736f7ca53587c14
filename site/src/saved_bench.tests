// Which bench a tab opens with, when it's new, reloaded, duplicated or restored after a crash.
import random
import test_tabs { BrowserTab, css, open_blank_tab, wait }
import ./rules/bell { Bell, Cut, lip }
import ./rules/patterns { Pattern }
import ./rules/samples
import ./sound/speaker { Speaker }
import ./visitor { Ear, listed, new_tab, notes, pitches_of }

with test_tabs, Speaker = Ear {}

fn has_clean_sheet(tab: BrowserTab) -> Bool { tab.count(css("#sheet")) == 1 }

test "a tuned bell outlasts its tab, until it's hung" {
  set_time_limit(120s)
  first = new_tab()
  first.click("Church bell")
  first.click(css("#tone-nominal"))
  first.press_in(css("#bell"), "right")
  for _ in 0..5 { first.press("enter") }
  tuned = listed(first)
  first.close()

  second = new_tab()
  expect listed(second) == tuned and second.browser_messages().is_empty()
  expect second.texts(css("#tone-hum .hertz, #tone-nominal .hertz")) == ["224.3 Hz", "891.6 Hz"]
  second.click("Hang it up")
  second.close()

  third = new_tab()
  expect has_clean_sheet(third) and notes(third) == "A3"
}

test "a reload gives a tab its own bench, and a new tab gets the one that changed last" {
  set_time_limit(120s)
  (first, second) = (new_tab(), new_tab())
  first.click("Bowl")
  second.reload()
  expect has_clean_sheet(second)
  second.click("Lily")
  first.reload()
  expect first.is_visible("A bell in B♭3")
  expect new_tab().is_visible("A bell in A4")
}

// An open tab, what its bench should have, and what Undo would bring back.
data Visit { tab: BrowserTab, bell: Bell?, earlier: List<Bell?> = [] }

fn Visit.shows(self, bell: Bell?) -> Bool {
  listed(@tab) == (bell.map(it => pitches_of(it)) else [])
}

type Step = open | close | reload | undo | shave | hang | draw_another

// Each step that works on a bell casts one instead if there's none.
fn Visit.change(edit self, step: Step, pattern: Pattern) {
  @earlier.push(copy @bell)
  if @bell is none {
    @tab.click(pattern.label)
    @bell = samples.cast(pattern)
  } else if step == :shave {
    @tab.click(css("#tone-hum"))
    @tab.press_in(css("#bell"), "right")
    for key in ["enter", "escape"] { @tab.press(key) }
    @bell = @bell?.shaved(Cut { ring: lip, brush: :fine })
  } else {
    @tab.click(if step == :hang { "Hang it up" } else { "Draw another" })
    @bell = none
  }
}

test "whatever is done in up to three tabs, each has its own bench, and a new one has the last" {
  set_time_limit(240s)
  var dice = random.new(each(0..3))
  var visits = List<Visit>(), last: Bell? = none
  for _ in 0..30 {
    step = Step.all[dice.below(Step.all.size)]
    if visits.is_empty() or (step == :open and visits.size < 3) {
      visits.push(Visit { tab: new_tab(), bell: last })
    } else if step == :close {
      visits.remove(dice.below(visits.size)).tab.close()
    } else {
      edit visit = visits[dice.below(visits.size)]
      if step is :open | :reload {
        visit.tab.reload()
        visit.earlier.clear()
      } else {
        if step == :undo and visit.earlier.pop() is some(before) {
          visit.tab.click("Undo")
          visit.bell = before
        } else {
          visit.change(step, Pattern.all[dice.below(Pattern.all.size)])
        }

        last = copy visit.bell
      }
    }

    for visit in visits {
      expect visit.shows(visit.bell)
      expect visit.tab.browser_messages().is_empty()
    }
  }
}

// A tab's own storage, which is what the browser copies to duplicate it, or writes to disk.
data Session { texts: List<(Text, Text?)>, bell: Bell? }

fn Visit.session(self) -> Session {
  texts = @tab.stored_keys(:session).map(key => (copy key, @tab.stored(:session, key)))
  Session { texts, bell: @bell }
}

fn reopen(session: Session) -> Visit {
  tab = open_blank_tab()
  tab.set_reduced_motion(true)
  for (key, text) in session.texts { tab.store(:session, key, text, is_heard: false) }
  tab.visit("/")
  wait(1s)
  Visit { tab, bell: session.bell }
}

type Happening = shave | draw_another | reload | duplicate | write_to_disk | crash

test "after any crash, the tab that changed last has that change, and no other tab gets it" {
  set_time_limit(240s)
  var dice = random.new(each(0..3))
  var visits: List<Visit> = [Visit { tab: new_tab(), bell: none }]
  var on_disk: List<Session> = [visits[0].session()], changed_last: Int? = none
  for _ in 0..24 {
    i = dice.below(visits.size)
    match Happening.all[dice.below(Happening.all.size)] {
      :duplicate if visits.size < 3 => {
        visits.push(reopen(visits[i].session()))
        on_disk.push(visits[visits.size - 1].session())
      }
      :reload => visits[i].tab.reload()
      :write_to_disk => on_disk[i] = visits[i].session()
      :crash => {
        for visit in visits { visit.tab.close() }
        for j in 0..visits.size {
          newest = copy visits[j].bell
          visits[j] = reopen(on_disk[j])
          if j == changed_last { visits[j].bell = newest }
        }
      }
      other => {
        visits[i].change(if other == :shave { :shave } else { :draw_another }, :lily)
        changed_last = i
      }
    }

    for visit in visits { expect visit.shows(visit.bell) }
  }
}

test "a restored tab takes its last change even if that's put back a moment after it opens" {
  set_time_limit(120s)
  var visit = Visit { tab: new_tab(), bell: none }
  visit.change(:shave, :lily)
  (session, early) = (visit.session(), visit.tab.stored(:unsent, "last-bench"))
  visit.change(each(Step.shave, :hang), :lily)
  late = visit.tab.stored(:unsent, "last-bench")
  visit.tab.store(:unsent, "last-bench", early, is_heard: false)
  visit.tab.close()

  restored = reopen(session)
  expect restored.shows(session.bell)
  restored.tab.store(:unsent, "last-bench", late)
  expect restored.shows(visit.bell)
  restored.tab.reload()
  expect restored.shows(visit.bell)
}

test "a tab never goes back to an older change of its own" {
  set_time_limit(120s)
  var visit = Visit { tab: new_tab(), bell: none }
  visit.change(:shave, :lily)
  early = visit.tab.stored(:unsent, "last-bench")
  visit.change(:shave, :lily)
  visit.tab.store(:unsent, "last-bench", early)
  visit.tab.reload()
  expect visit.shows(visit.bell)
}

test "a tab keeps its bench when its duplicate changes, even once that has closed" {
  set_time_limit(120s)
  var original = Visit { tab: new_tab(), bell: none }
  original.change(:shave, :lily)
  var twin = reopen(original.session())
  twin.change(:shave, :lily)
  expect original.shows(original.bell) and twin.shows(twin.bell)
  twin.tab.close()
  original.tab.reload()
  expect original.shows(original.bell)
}
