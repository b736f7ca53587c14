// Saves the bench, and decides which one a tab opens with. There are two saves. Each tab has its
// own bench, which outlasts a reload. The last bench is the one that changed last, in whichever
// tab, and it outlasts a crash.
import json { Json }
import storage
import ./bench
import ./crash_proof
import ./rules/bell { Bell }
import ./this_tab

// `changes` counts a tab's changes to its bench, and `tab` is the id of the one that made the last.
data OwnBench is Json { bell: Bell? = none, changes: Int = 0 }

data LastBench is Json {
  bell: Bell? = none,
  changed_ms: Int = 0,
  tab: Text? = none,
  changes: Int = 0,
}

const own_key = "bench"

live own_bench = storage.slot(own_key, OwnBench {}, area: :session)

live last_bench =
  storage.slot("last-bench", LastBench {}, area: :unsent, on.outside_change: open_again())

// When this tab opened, if it's new and its bench is still as it came.
var new_since_ms: Int? = none

var took_unreadable = false
pub live is_unreadable = @own_bench.is_unreadable or @took_unreadable

// A tab opens with its own bench, and so this is none, except in two cases.
fn replacement(is_new_tab: Bool) -> OwnBench? {
  (own, last) = (@own_bench.value, @last_bench.value)

  // It made the last change, and a crash has taken that from its own bench, as it can for a minute.
  if last.tab == this_tab.id and last.changes > own.changes and not @own_bench.is_unreadable {
    return OwnBench { bell: last.bell, changes: last.changes }
  }

  // It's new, so it starts with the last bench.
  if is_new_tab { OwnBench { ..own, bell: last.bell } } else { none }
}

fn replace_if_due(is_new_tab: Bool) {
  next = replacement(is_new_tab) else return
  if next != @own_bench.value { @own_bench.set(next) }
  @took_unreadable = @last_bench.is_unreadable
  bench.restore(next.bell)
}

// This has to stay above `save`, which would otherwise find the bench empty.
task open {
  is_new_tab = Storage.get(:session, own_key) is none
  if is_new_tab {
    // Even a clean sheet is the tab's own. It bypasses the slot, since failing needs no notice.
    _ = Storage.set(:session, own_key, json.encode(OwnBench {}))
    @new_since_ms = Clock.now().ms()
  }

  bench.restore(copy @own_bench.value.bell)
  replace_if_due(is_new_tab)
}

// What a crash took is put back a moment after the page opens, so the choice is made again. Unlike
// another tab's change, it's older than this tab, unless the clock has been set back.
fn open_again() {
  is_new_tab = @new_since_ms.take() is some(opened_ms)
    and @last_bench.value.changed_ms < opened_ms <= Clock.now().ms()
  replace_if_due(is_new_tab)
}

task save {
  restart on bench.bell

  if bench.bell == @own_bench.value.bell { return }
  (@new_since_ms, @took_unreadable) = (none, false)
  changes = @own_bench.value.changes.checked_add(1) else 0
  @own_bench.set(OwnBench { bell: bench.bell, changes })
  save_as_last()
}

// An earlier version of the page may have left a bell in this tab, and remembered no last bench.
task save_former_bench {
  await sleep(crash_proof.recovery_time)
  has_no_last = @last_bench.found is none and not @last_bench.is_unreadable
  if bench.bell is not none and has_no_last { save_as_last() }
}

fn save_as_last() {
  changes = @own_bench.value.changes
  @last_bench.set(LastBench {
    bell: bench.bell,
    changed_ms: Clock.now().ms(),
    tab: this_tab.id,
    changes,
  })
}
