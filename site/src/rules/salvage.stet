// Reads a saved row a bell at a time, so that damage inside one costs no other.
import json { Json, RawJson }
import ./bell { Bell }
import ./row { Found, Row }

pub data Salvage { row: Row = Row(), damaged_bells: Size = 0 }

data RawRow is Json { hung: List<RawHung> = [], next_id: Int = 0 }
data RawHung { id: Int, bell: RawJson? = none }

// What the page writes on either side of a bell.
const before_bell = `"bell":`
const next_entry = `},{"id":`
const end_of_entries = `}],"next_id":`

// Returns none if the damage is to the row itself.
pub fn read(text: Str) -> Salvage? {
  raw = try (json.try_decode<RawRow>(text) else json.try_decode<RawRow>(try blank_garbled(text)))
  found = raw.hung.map(entry => Found { id: entry.id, bell: read_bell(entry.bell?.text() else "") })
  Salvage {
    row: try Row.of_found(found, raw.next_id),
    damaged_bells: found.count(entry => entry.bell is none),
  }
}

fn read_bell(text: Str) -> Bell? { json.try_decode<Bell>(text) }

// A bell that's no longer JSON spoils the whole text. This finds each bell by what's around it,
// and puts null for any that can't be read.
fn blank_garbled(text: Str) -> Text? {
  pieces = text.split_text(before_bell)
  var mended = Text(try pieces.first())
  for piece in pieces[1..] {
    after_bell = if piece.contains(next_entry) { next_entry } else { end_of_entries }
    (bell, rest) = piece.cut_text(after_bell)
    kept = if read_bell(bell) is none { "null" } else { bell }
    mended.add("{before_bell}{kept}{after_bell}{try rest}")
  }

  mended
}
