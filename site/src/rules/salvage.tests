import ./row { Hung }
import ./samples { tube }

// Each has a spot of its own, or else none has.
fn three_tubes(has_spots: Bool) -> Row {
  var row = Row()
  for i in 0..3 {
    expect row.hang([tube(wall: i + 1)], if has_spots { Spot.on_ring(i + 10) } else { none })
  }

  row
}

test "a sound row is read as it was saved, however it's spaced" (seeds: List<(Int, Spot?)>) {
  var row = Row()
  for (seed, spot) in seeds {
    if samples.drawn(seed) is some(bell) { _ = row.hang([samples.worn(bell, seed)], spot) }
  }

  expect read(json.encode(row)) == Salvage { row }
  expect read(json.pretty(json.encode(row))) == Salvage { row }
}

// Damage that looks like the edge of an entry is damage to the row itself.
fn has_an_edge(spoiled: Str) -> Bool {
  [`},{"id":`, `}],"next_id":`].any(edge => spoiled.contains(edge))
}

fn spoil(text: Str, from: u16, length: u16, junk: Str) -> Text {
  start = Int(from) % text.size
  text.first_bytes(start) + junk + text.last_bytes(max(0, text.size - start - length))
}

test "whatever replaces a stretch of one bell, the others are read exactly" (
  from: u16,
  length: u16,
  junk: Text,
) {
  row = three_tubes(each(true, false))
  hook = each(0..3)
  bell = json.encode(row.hung[hook].bell)
  spoiled = spoil(bell, from, length, junk)
  if has_an_edge(spoiled) { return }

  // The change may happen to leave a bell.
  expected = List
    .filled_by(3, i => if i == hook {
      json.try_decode<Bell>(spoiled).map(left => Hung { ..row.hung[i], bell: left })
    } else {
      some(row.hung[i])
    })
    .filter_map(it => it)
  found = read(json.encode(row).replace(bell, spoiled)) else panic("the row itself is sound")
  expect found.row.hung == expected
  expect found.damaged_bells == 3 - expected.size and found.damaged_spots == 0
}

test "whatever replaces a stretch of one spot, no bell and no other spot is lost" (
  from: u16,
  length: u8,
  junk: Text,
) {
  row = three_tubes(true)
  hook = each(0..3)
  spot = json.encode(row.hung[hook].spot)
  spoiled = spoil(spot, from, length, junk)
  if has_an_edge(spoiled) { return }

  var expected = copy row.hung
  expected[hook].spot = json.try_decode<Spot>(spoiled)
  found = read(json.encode(row).replace(spot, spoiled)) else panic("the row itself is sound")
  expect found.row.hung == expected and found.damaged_bells == 0
  expect found.damaged_spots == expected.count(entry => entry.spot is none)
}

test "damage that spells a bell's own key costs no other" {
  row = three_tubes(true)
  (text, bell, spot) =
    (json.encode(row), json.encode(row.hung[0].bell), json.encode(row.hung[0].spot))
  expect read(text.replace(bell, spoil(bell, 8, 0, `bell"`)))?.row.hung == row.hung[1..]
  expect read(text.replace(spot, spoil(spot, 2, 0, `bell":`)))?.damaged_spots == 1
}

test "a spot that's off the wall is a damaged one" {
  row = three_tubes(true)
  spoiled = each(
    `{"ring":32,"part":0,"whole":1}`,
    `{"ring":-1,"part":0,"whole":1}`,
    `{"ring":10,"part":2,"whole":1}`,
    `{"ring":10,"part":0,"whole":0}`,
  )
  found = read(json.encode(row).replace(json.encode(row.hung[0].spot), spoiled))
  expect found?.damaged_spots == 1 and found?.row.hung[0] == Hung { id: 0, bell: tube(wall: 1) }
}

test "a hook that has lost its bell counts as a damaged one" {
  text = each(`{"hung":[{"id":0}],"next_id":1}`, `{"hung":[{"id":0,"bell":null}],"next_id":1}`)
  expect read(text)?.damaged_bells == 1
}

test "a row that's cut short anywhere is refused whole" {
  text = json.encode(three_tubes(each(true, false)))
  for size in 0..text.size { expect read(text.first_bytes(size)) is none }
}

test "damage to the row itself isn't hidden by damage to a bell" {
  row = three_tubes(each(true, false))
  text = json.encode(row).replace(json.encode(row.hung[1].bell), each("0", "\{"))
  expect read(text)?.damaged_bells == 1
  for (sound, damaged) in [
    (`"id":1`, `"id":0`),
    (`"id":1`, `"id":3`),
    (`"id":1`, `"id":"one"`),
    (`"id":2,"bell"`, `"id":2,"bell`),
    (`"hung":[`, `"hung":`),
  ] {
    expect read(text.replace(sound, damaged)) is none
  }
}
