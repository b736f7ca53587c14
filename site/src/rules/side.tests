// What's cast from a stroke that has two sides, or a line across its mouth.
import random
import ./bell { Bell, centimeters, ring_count }
import ./curve { mirrored }
import ./founding { Cast }
import ./samples
import ./sheet { microns_per_unit }
import ./tones { kilograms }

// As a hand draws, there's a point every 8 units or so between the corners.
fn traced(corners: [Point]) -> List<Point> {
  var stroke: List<Point> = [corners[0]]
  for i in 1..corners.size {
    leg = corners[i - 1..=i]
    steps = ((leg[1] - leg[0]).length() / 8.0).round().to_int_clamped(1, 1_000)
    stroke.extend(curve.resampled(leg, steps + 1)[1..steps])
    stroke.push(leg[1])
  }

  stroke
}

fn cast_through(corners: [(Int, Int)], is_backward: Bool = false) -> Bell {
  stroke = traced(corners.map(((x, y)) => point(F64(x), F64(y))))
  samples.cast_stroke(if is_backward { stroke.reversed() } else { stroke })
}

fn hum(bell: Bell) -> F64 { tones.of(bell)[0].hertz() }

test "a cowbell whose flat top drops a little has no lid" {
  is_backward = each(false, true)
  cowbell =
    cast_through([(-200, 450), (-140, 150), (140, 152), (200, 450)], is_backward: is_backward)
  expect 580.0 <= kilograms(cowbell) <= 605.0 and 182.0 <= hum(cowbell) <= 185.0
  lopsided =
    cast_through([(-200, 450), (-140, 150), (140, 156), (200, 453)], is_backward: is_backward)
  expect 570.0 <= kilograms(lopsided) <= 610.0 and 180.0 <= hum(lopsided) <= 186.0
}

test "a closed outline whose bottom line sinks a little has an open mouth" {
  closed = cast_through(
    [(0, 120), (90, 130), (120, 250), (200, 450), (-200, 460), (-120, 250), (-90, 130), (0, 121)],
    is_backward: each(false, true),
  )
  expect 490.0 <= kilograms(closed) <= 525.0 and 206.0 <= hum(closed) <= 215.0
}

test "so has one side with such a line" {
  half = cast_through(
    [(0, 120), (90, 130), (120, 250), (200, 450), (0, 452)],
    is_backward: each(false, true),
  )
  expect 490.0 <= kilograms(half) <= 510.0 and 212.0 <= hum(half) <= 215.0
}

fn expect_near(bell: Bell, weight: F64, hertz: F64) {
  expect kilograms(bell).is_near(weight, 3.0) and hum(bell).is_near(hertz, 0.5)
}

test "a wall that curls in, an undercut waist and a brim are all part of the bell" {
  curled = cast_through([(0, 120), (120, 160), (200, 300), (170, 400), (110, 460)])
  expect_near(curled, 594.0, 218.3)
  undercut = cast_through([(0, 120), (160, 150), (170, 280), (60, 290), (70, 400), (180, 470)])
  expect_near(undercut, 576.0, 278.5)
  expect_near(cast_through([(0, 120), (90, 130), (120, 440), (260, 450)]), 802.0, 245.3)
  expect_near(samples.cast(:church), 609.0, 224.2)
}

test "an outline casts its taller side, or the wider of two that are as tall" {
  (left_lip, width, weight, hertz) =
    each((450, "80 cm", 550.0, 193.6), (470, "60 cm", 328.0, 230.0))
  bell = cast_through(
    [(-150, left_lip), (-100, 150), (0, 120), (120, 150), (200, 450)],
    is_backward: each(false, true),
  )
  expect centimeters(2 * bell.widest_radius()) == width
  expect_near(bell, weight, hertz)
}

test "a line in from the lip is left out, unless it's steep like a floor or short like a lip" {
  side: List<(Int, Int)> = [(0, 120), (90, 130), (120, 250), (200, 450)]
  expect_near(cast_through(side), 499.0, 213.5)
  for end in [(0, 462), (100, 452)] { expect cast_through(side + [end]) == cast_through(side) }
  expect_near(cast_through(side + [(0, 470)]), 612.0, 263.3)
  expect_near(cast_through(side + [(140, 452)]), 563.0, 203.0)
}

test "a wall that strays far over the center line loses its shorter part" {
  lower = cast_through([(0, 120), (100, 150), (-40, 230), (120, 320), (200, 480)])
  expect centimeters(lower.height()) == "47 cm"
  expect_near(lower, 363.0, 229.3)
}

fn between(edit dice: random.Rng, low: Int, high: Int) -> F64 {
  F64(low + dice.below(high - low + 1))
}

// A shoulder, a waist and a lip. The wall may flare or narrow toward the mouth.
fn any_wall(edit dice: random.Rng) -> List<Point> {
  [(130, 150), (230, 300), (420, 500)].map(((high, low)) => {
    point(between(edit dice, 70, 240), between(edit dice, high, low))
  })
}

// Like a mouse's, its points are whole pixels.
fn cast_by_mouse(corners: [Point], is_backward: Bool = false) -> Cast {
  stroke = traced(corners).map(it => point(it.x.round(), it.y.round()))
  founding.cast(if is_backward { stroke.reversed() } else { stroke })
}

fn ring_on_sheet(made: Cast, i: Int) -> Point {
  ring = made.bell.rings[i]
  point(F64(ring.radius), F64(ring.depth)) / microns_per_unit + point(0, made.crown_y)
}

// The furthest that any ring is from its fellow, in the sheet's units.
fn distance(first: Cast, second: Cast) -> F64 {
  gaps = List.filled_by(ring_count, i => ring_on_sheet(first, i) - ring_on_sheet(second, i))
  gaps.map(gap => gap.length()).max() else panic("a bell has rings")
}

test "any whole outline casts one of its sides, and the same from either end" (seed: u32) {
  var dice = random.new(seed)
  right = any_wall(edit dice)
  left = mirrored(right).map(corner => {
    corner + point(between(edit dice, -6, 6), between(edit dice, -6, 6))
  })

  // Its top is flat or pointed. It's left open, or else closed from any of its corners.
  rise = if dice.below(2) == 0 { 0.0 } else { between(edit dice, 1, 60) }
  crown = point(0, (left[0].y + right[0].y) / 2.0 - rise)
  open = left.reversed() + [crown] + right
  start = dice.below(open.size)
  outline = if dice.below(2) == 0 { open } else { open[start..] + open[..=start] }

  made = cast_by_mouse(outline)
  sides = [left, right, [crown].list() + left, [crown].list() + right]
  expect sides.any(side => distance(made, cast_by_mouse(side)) < 3.0)
  expect distance(made, cast_by_mouse(outline, is_backward: true)) < 3.0
}

test "any line across the mouth that's within one in twenty of level changes nothing" (seed: u32) {
  var dice = random.new(seed)
  side = [point(0, 120)].list() + any_wall(edit dice)
  lip = side[3]

  // In whole pixels, a line that's under 40 long may be much steeper than it was meant to be.
  length = max(40.0, lip.x * (0.42 + 1.58 * dice.float()))
  slope = [-1.0, 0.0, 0.1, dice.float(), 1.0][dice.below(5)] / 20.0
  closed = side + [lip + point(-length, slope * length)]
  for corners in [closed, mirrored(closed)] {
    for is_backward in [false, true] {
      expect cast_by_mouse(corners, is_backward: is_backward) == cast_by_mouse(side)
    }
  }
}

// It may rise, hook and cross itself, but only one corner is near the bottom.
fn scribble_on_one_side(seed: Int) -> List<Point> {
  var dice = random.new(seed)
  var corners = List.filled_by(1 + dice.below(7), _ => {
    point(between(edit dice, 0, 340), between(edit dice, 60, 440))
  })

  corners.insert(dice.below(corners.size + 1), point(between(edit dice, 0, 340), 490))
  traced(if dice.below(2) == 0 { corners } else { mirrored(corners) })
}

// Its lip rolls in and up, so it's level for a moment at the bottom.
fn side_with_rolled_lip(seed: Int) -> List<Point> {
  var dice = random.new(seed)
  side = [point(0, 120)].list() + any_wall(edit dice)
  radius = side[3].x * (0.05 + 0.25 * dice.float())
  center = side[3] - point(radius, 0)
  steps = 8 + dice.below(20)
  roll = List.filled_by(steps, step => {
    angle = 2.5 * F64(step + 1) / F64(steps)
    center + point(angle.cos(), angle.sin()) * radius
  })

  // The sheet's edge would flatten the lowest into a real line.
  traced(side + roll).map(it => point(it.x.round(), it.y.round() - 40.0))
}

fn checksum(stroke_of: fn(Int) -> List<Point>) -> Int {
  var sum = 0
  for seed in 0..500 {
    made = founding.cast(stroke_of(seed)) catch _ { continue }
    for ring in made.bell.rings {
      sum = (31 * sum + ring.radius + 7 * ring.depth + ring.wall) % 1_000_000_007
    }
  }

  sum
}

// The figures were taken before whole outlines or mouths had rules of their own.
test "a stroke on one side, with no line across its mouth, casts the bell that it always has" {
  expect checksum(scribble_on_one_side) == 794_227_416
  expect checksum(side_with_rolled_lip) == 608_080_287
}
