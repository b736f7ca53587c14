// Earlier versions of the page kept the row in plain local storage. It's read from there until a
// change has been saved in the new area.
import storage
import ./rules/row { Row }

const row_key = "row"

live slot = storage.slot(row_key, Row(), shows_notice: false)

pub fn text() -> Text? { Storage.get(:local, row_key) }

// One last save here sets any damaged text aside. The word that's left isn't a row, so a tab that
// still runs an earlier version refuses to save, and can't hang a bell where it would be lost.
pub fn retire(moved: Row) {
  @slot.change(it => it = copy moved)
  if not @slot.is_unreadable { _ = Storage.set(:local, row_key, "moved") }
}
