import ./samples { tube }

fn three_tubes() -> Row {
  var row = Row()
  expect row.hang(List.filled_by(3, i => tube(wall: i + 1)))
  row
}

test "a sound row is read as it was saved, however it's spaced" (seeds: List<Int>) {
  var row = Row()
  for seed in seeds {
    if samples.drawn(seed) is some(bell) { _ = row.hang([samples.worn(bell, seed)]) }
  }

  expect read(json.encode(row)) == Salvage { row }
  expect read(json.pretty(json.encode(row))) == Salvage { row }
}

test "whatever replaces a stretch of one bell, the others are read exactly" (
  from: u16,
  length: u16,
  junk: Text,
) {
  // Junk that looks like the edge of an entry is damage to the row itself.
  if [`"bell":`, `},{"id":`, `}],"next_id":`].any(edge => junk.contains(edge)) { return }
  row = three_tubes()
  place = each(0..3)
  bell = json.encode(row.hung[place].bell)
  start = Int(from) % bell.size
  spoiled = bell.first_bytes(start) + junk + bell.last_bytes(max(0, bell.size - start - length))

  // The change may happen to leave a bell.
  expected = List
    .filled_by(3, i => if i == place {
      json.try_decode<Bell>(spoiled)
    } else {
      some(row.hung[i].bell)
    })
    .filter_map(it => it)
  found = read(json.encode(row).replace(bell, spoiled)) else panic("the row itself is sound")
  expect found.row.hung.map(entry => entry.bell) == expected
  expect found.damaged_bells == 3 - expected.size
}

test "a hook that has lost its bell counts as a damaged one" {
  text = each(`{"hung":[{"id":0}],"next_id":1}`, `{"hung":[{"id":0,"bell":null}],"next_id":1}`)
  expect read(text)?.damaged_bells == 1
}

test "a row that's cut short anywhere is refused whole" {
  text = json.encode(three_tubes())
  for size in 0..text.size { expect read(text.first_bytes(size)) is none }
}

test "damage to the row itself isn't hidden by damage to a bell" {
  row = three_tubes()
  text = json.encode(row).replace(json.encode(row.hung[1].bell), each("0", "\{"))
  expect read(text)?.damaged_bells == 1
  for (sound, damaged) in [
    (`"id":1`, `"id":0`),
    (`"id":1`, `"id":3`),
    (`"id":1`, `"id":"one"`),
    (`"id":2,"bell"`, `"id":2,"bell`),
    (`"hung":[`, `"hung":`),
  ] {
    expect read(text.replace(sound, damaged)) is none
  }
}
