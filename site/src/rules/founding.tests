import random
import ./patterns { Pattern }

const slope = [point(16, 100), point(100, 300), point(200, 500)]

test "a straight stroke makes a cone of its size" {
  made = cast([point(16, 100), point(216, 420)])
  expect made.crown_y == 100.0
  expect made.bell.rings[0] == Ring { radius: 32_000, depth: 0, wall: 43_200 }
  expect made.bell.rings[16] == Ring { radius: 232_000, depth: 320_000, wall: 43_200 }
  expect (made.bell.widest_radius(), made.bell.height()) == (432_000, 640_000)
}

test "a side makes the same bell if it's drawn upward, on the left, or on both sides" {
  left = curve.mirrored(slope)
  expect cast(slope.reversed()) == cast(slope)
  expect cast(left) == cast(slope)
  expect cast(left.reversed() + slope) == cast(slope)
}

test "a hook at the end of the stroke is left out" {
  expect cast(slope.list() + [point(260, 440)]) == cast(slope)
}

test "so is a level line across the mouth" {
  expect cast(slope.list() + [point(100, 500), point(0, 500), point(-200, 500)]) == cast(slope)
}

test "a level brim is part of the bell, even on a narrow stem" {
  stem = each(100.0, 30.0)
  hat = [point(16, 100), point(stem, 400), point(300, 400)]
  expect cast(hat).bell.widest_radius() == 600_000
}

test "a level top is flat, whichever end it's drawn from" {
  can = [point(16, 100), point(200, 100), point(200, 101), point(200, 400)]
  expect cast(can).crown_y == 100.0
  expect cast(can.reversed()).crown_y == 100.0
}

test "a side that starts away from the axis gets a crown" {
  made = cast([point(216, 200), point(216, 500)])
  expect made.bell.rings[0].radius == 32_000
  expect made.crown_y.is_near(172.0, 1e-9)
}

test "a stroke that leaves the sheet is held at its edge" {
  expect cast([point(16, -900), point(900, 900)]) == cast([point(16, 60), point(340, 540)])
}

test "a dot, a level line and a line down the axis aren't bells" {
  expect cast([]) fails :too_short
  expect cast([point(100, 100)]) fails :too_short
  expect cast([point(0, 100), point(300, 169)]) fails :too_short
  expect cast([point(0, 100), point(39, 500)]) fails :too_narrow
}

test "each pattern can be cast" {
  for pattern in Pattern.all { expect cast(pattern.stroke()).bell.height() > 300_000 }
}

fn expect_stacked(stroke: [Point]) {
  made = cast(stroke) catch _ { return }
  rings = made.bell.rings
  expect rings[0].depth == 0
  for i in 1..ring_count { expect rings[i - 1].depth <= rings[i].depth }
}

test "any scribble is refused, or makes rings that are stacked downward" (moves: List<(i16, i16)>) {
  expect_stacked(moves.map(((x, y)) => point(F64(x % 400), F64(y % 310) + 310.0)))
}

test "so does a stroke of wild numbers" (points: List<(F64, F64)>) {
  expect_stacked(points.map(((x, y)) => point(x, y)))
}

test "a stroke that starts at the crown's edge has a dome of no length, and keeps its top" {
  made = cast([point(16, 60), point(16, 60), point(340, 540)])
  expect made.crown_y == 60.0 and made.bell.height() == 960_000
}

test "the largest bell that the sheet allows can be cast" {
  made = cast([point(340, 60), point(340, 540)])

  // Its dome adds 0.14 * 324 units to the sheet's 480.
  expect (made.bell.widest_radius(), made.bell.height()) == (680_000, 1_050_720)
}

// A side of ledges and slopes that ends in a brim. Like a mouse's, its points are whole pixels.
fn terraced_stroke(seed: Int) -> List<Point> {
  var dice = random.new(seed)
  var corners: List<Point> = [point(16, 100)]
  var y = 100.0
  for _ in 0..1 + dice.below(3) {
    if dice.below(2) == 0 { corners.push(point(F64(40 + dice.below(200)), y)) }
    y += F64(70 + dice.below(70))
    corners.push(point(F64(40 + dice.below(200)), y))
  }

  corners.push(corners[corners.size - 1] + point(F64(dice.below(100)), 0))
  curve.resampled(corners, 1_000).map(it => point(it.x.round(), it.y.round()))
}

fn is_within(reach: F64, line: [Point], other: [Point]) -> Bool {
  line.all(point => other.any(near => (near - point).length() <= reach))
}

test "a bell follows the whole of any side that never rises" (seed: u32) {
  stroke = terraced_stroke(seed)
  made = cast(stroke)
  outline = made.bell.rings.map(ring => {
    point(F64(ring.radius), F64(ring.depth)) / microns_per_unit + point(0, made.crown_y)
  })

  lowest_and_widest = stroke.max_by(point => 1_000.0 * point.y + point.x) else panic("no stroke")
  expect is_within(0.01, [stroke[0], lowest_and_widest], [outline[0], outline[lip]])

  // Smoothing rounds a corner off, by less than one ring's share of the stroke.
  length = List.filled_by(stroke.size - 1, i => stroke[i + 1] - stroke[i]).sum(it => it.length())
  reach = length / F64(lip)
  expect is_within(reach, stroke, curve.resampled(outline, 200))
  expect is_within(reach, outline, stroke)
}

test "any such side makes the same bell from either end, and on either hand" (seed: u32) {
  stroke = terraced_stroke(seed)
  expect cast(stroke.reversed()) == cast(stroke)
  expect cast(curve.mirrored(stroke)) == cast(stroke)
}
