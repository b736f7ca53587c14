import json
import ./samples { tube }

fn walls(bell: Bell) -> List<Int> { bell.rings.map(ring => Int(ring.wall)) }

test "a cut is deepest under the middle of the brush" {
  after = tube().shaved(Cut { ring: 10, brush: :fine }) else panic("refused")
  expect walls(after)[7..14] == [30_000, 29_950, 29_850, 29_800, 29_850, 29_950, 30_000]
}

test "the brush can hang over the lip" {
  after = tube().shaved(Cut { ring: lip, brush: :coarse }) else panic("refused")
  expect walls(after)[29..] == [30_000, 29_625, 28_875, 28_500]
}

test "a cut as deep as the wall is refused, and one that leaves a micron isn't" {
  cut = Cut { ring: each(0, 16, lip), brush: :fine }
  expect tube(wall: 200).shaved(cut) is none
  expect tube(wall: 201).shaved(cut) is not none
}

test "a cut is refused if only the edge of the brush would go through" {
  var bell = tube()
  bell.rings[12].wall = 50
  expect bell.shaved(Cut { ring: 10, brush: :fine }) is none
  expect bell.shaved(Cut { ring: 9, brush: :fine }) is not none
}

test "a saved bell reads back, unless it has a hole or is short of rings" {
  saved = json.encode(tube())
  expect json.try_decode<Bell>(saved) == tube()
  expect json.try_decode<Bell>(saved.replace(`"wall":30000`, `"wall":0`)) is none
  expect json.try_decode<Bell>(`{"rings":[]}`) is none
}
