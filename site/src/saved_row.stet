// Keeps the row in the browser, where all tabs share it.
import storage
import widgets/toasts
import ./former_row
import ./rules/row { Row }
import ./rules/salvage

const row_key = "row"

// The row is written through this slot, which sets damaged text aside before saving over it. But a
// slot reads nothing from a row with any damage, so the row is read from the text itself.
live slot = storage.slot(row_key, Row(), area: :unsent)

// What this tab knows of the row. `row` starts as what could be read from the saved `text`, and
// takes each of the tab's changes, whether or not that's saved. When the text changes, all of this
// is read afresh. So an unsaved change waits for the next save, unless another tab's comes first.
data Known { text: Text?, row: Row?, damage: Damage = Damage {} }
pub data Damage { is_to_whole_row: Bool = false, bells: Size = 0, spots: Size = 0 }

var known = read(saved_text())

// If nothing can be read from the text, the slot still has the last row that it could read.
pub live value: Row = @known.row else @slot.value
pub live damage = @known.damage
pub live has_failed = @slot.has_failed

// This shows another tab's changes, and what a crash took once that's put back. Nothing has to name
// it, since it listens for as long as the page is open. It hears the key in every area, where the
// slot's own `on.outside_change` would miss the former row, and any text that it can't read.
live other_tabs = storage.watch(row_key, on.outside_change: read_again())

// Makes a change to the newest row, and saves it.
pub fn change<R: Owned>(make_change: pure fn(edit Row) -> R) -> R {
  read_again()
  var row = copy @value
  answer = make_change(edit row)
  save(row)
  answer
}

// A former row only moves here at its first change. As the page opens, it may just be standing in
// for a later one, which a crash took and which is about to be put back.
fn save(row: Row) {
  had_moved = has_moved()
  write_or_report(row)
  if has_moved() and not had_moved { former_row.retire(row) }
  @known.row = row
  read_again()
}

fn write_or_report(row: Row) {
  had_failed = @has_failed

  // After a failure, the slot's own `change` would refuse for good if another tab had saved since.
  @slot.set(row)

  // The slot only gives notice of the first failure in a run.
  if had_failed and @has_failed {
    toasts.show("That change to the row couldn't be saved.", kind: :error)
  }
}

fn read_again() {
  newest = saved_text()
  if newest != @known.text { @known = read(newest) }
}

fn read(text: Text?) -> Known {
  saved = text else return Known { text, row: Row() }
  found = salvage.read(saved)
    else return Known { text, row: none, damage: Damage { is_to_whole_row: true } }
  Known {
    text,
    row: found.row,
    damage: Damage { bells: found.damaged_bells, spots: found.damaged_spots },
  }
}

fn saved_text() -> Text? { Storage.get(:unsent, row_key) else former_row.text() }

fn has_moved() -> Bool { Storage.get(:unsent, row_key) is not none }
