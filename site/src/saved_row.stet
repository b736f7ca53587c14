// Keeps the row in the browser, where it outlasts a crash.
import storage
import widgets/toasts
import ./rules/row { Row }
import ./rules/salvage { Salvage }

const row_key = "row"

// As the page opens, :unsent may be putting back what a crash took. The page's own writes wait.
pub const recovery_time = 500ms

live saved = storage.slot(row_key, Row(), area: :unsent)

// Earlier versions of the page kept the row here.
live former = storage.slot(row_key, Row(), shows_notice: false)

// A slot refuses a row with any damage, so that it sets the text aside before saving over it. The
// sound bells have to be read from the text itself.
var text = saved_text()
live other_tabs = storage.watch(row_key, on.outside_change: read_again())
live reading: Salvage? = if @text is some(text) { salvage.read(text) } else { Salvage {} }

pub live has_failed = @saved.has_failed
pub live is_unreadable = @reading is none
pub live damaged_bells = @reading?.damaged_bells else 0
pub live damaged_spots = @reading?.damaged_spots else 0

// Changes that couldn't be saved wait for the next save, unless another tab's comes first.
var unsaved: Row? = none

// The slot has the last row that it could read.
pub live value: Row = @unsaved else @reading?.row else @saved.value

// A reload can cancel the crash-proof copy of the last change. Any write has it made again.
task copy_again {
  await sleep(recovery_time)
  _ = Storage.set(:unsent, "opened", "{Clock.now().ms()}")
}

// A former row only moves at its first change. As the page opens, it may just be standing in for a
// later one, which a crash took and which is about to be put back.
pub fn change<R: Owned>(make_change: pure fn(edit Row) -> R) -> R {
  (had_moved, had_failed) = (has_moved(), @has_failed)
  read_again()
  var row = copy @value
  answer = make_change(edit row)

  // After a failure, the slot's own `change` would refuse for good if another tab had saved since.
  @saved.set(row)
  @unsaved = if @has_failed { row } else { none }

  // The slot only gives notice of the first failure in a run.
  if had_failed and @has_failed {
    toasts.show("That change to the row couldn't be saved.", kind: :error)
  }

  if has_moved() and not had_moved { close_former() }
  read_again()
  answer
}

fn read_again() {
  newest = saved_text()
  if newest != @text { (@text, @unsaved) = (newest, none) }
}

// One last save there sets any damaged text aside. The word that's left isn't a row, so a tab that
// still runs an earlier version refuses to save, and can't hang a bell where it would be lost.
fn close_former() {
  moved = copy @saved.value
  @former.change(it => it = copy moved)
  if not @former.is_unreadable { _ = Storage.set(:local, row_key, "moved") }
}

fn has_moved() -> Bool { Storage.get(:unsent, row_key) is not none }

fn saved_text() -> Text? {
  Storage.get(if has_moved() { :unsent } else { :local }, row_key)
}
