// Reads a saved row a bell at a time, so that damage inside one costs no other.
import json { Json, RawJson }
import ./bell { Bell }
import ./row { Found, Row }
import ./striking { Spot }

pub data Salvage { row: Row = Row(), damaged_bells: Size = 0, damaged_spots: Size = 0 }

data RawRow is Json { hung: List<RawHung> = [], next_id: Int = 0 }
data RawHung { id: Int, bell: RawJson? = none, spot: RawJson? = none }

// What the page writes on either side of a bell and its spot.
const before_bell = `"bell":`
const before_spot = `,"spot":`
const next_entry = `},{"id":`
const end_of_entries = `}],"next_id":`

// Returns none if the damage is to the row itself.
pub fn read(text: Str) -> Salvage? {
  raw = try (json.try_decode<RawRow>(text) else json.try_decode<RawRow>(try blank_garbled(text)))
  found = raw.hung.map(entry => Found {
    id: entry.id,
    bell: entry.sound_bell(),
    spot: entry.sound_spot(),
  })

  Salvage {
    row: try Row.of_found(found, raw.next_id),
    damaged_bells: found.count(entry => entry.bell is none),
    damaged_spots: raw.hung.count(entry => entry.has_lost_only_its_spot()),
  }
}

fn RawHung.sound_bell(self) -> Bell? { json.try_decode<Bell>(try @bell?.text()) }
fn RawHung.sound_spot(self) -> Spot? { json.try_decode<Spot>(try @spot?.text()) }

fn RawHung.has_lost_only_its_spot(self) -> Bool {
  @spot is not none and @sound_spot() is none and @sound_bell() is not none
}

// A bell or a spot that's no longer JSON spoils the whole text. This finds each by what's around
// it, and puts null for any that can't be read.
fn blank_garbled(text: Str) -> Text? {
  var entries = text.split_text(next_entry)
  (last, rest) = (try entries.pop()).cut_text(end_of_entries)
  entries.push(last)
  entries.map(blank_entry).join(next_entry) + end_of_entries + try rest
}

fn blank_entry(entry: Str) -> Text {
  (id, some(contents)) = entry.cut_text(before_bell) else return entry
  (bell, spot) = contents.cut_text(before_spot)
  mended = id + before_bell + sound_or_null<Bell>(bell)
  if spot is some(text) { mended + before_spot + sound_or_null<Spot>(text) } else { mended }
}

fn sound_or_null<T: Json + Owned>(text: Str) -> Str {
  if json.try_decode<T>(text) is none { "null" } else { text }
}
