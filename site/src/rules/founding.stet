// Turns a freehand stroke into a bell. In a stroke, x is measured from the bell's axis and y points
// down, both in the units of the sheet that it's drawn on.
import ./bell { Bell, Ring, RingIndex, Wall, lip, ring_count }
import ./curve { Point, point }
import ./framing { Edge, Frame }

pub const microns_per_unit = 2_000.0

// The part of the sheet that can be drawn on.
pub const sheet_radius = 340.0
pub const sheet_top = 60.0
pub const sheet_bottom = 540.0

const crown_radius = 16.0
const least_radius = 40.0
const least_height = 70.0
const smoothing_passes = 12

// The steepest line across the mouth. It's one in twenty, with room for the shake of a hand.
const mouth_slope = 1.0 / 16.0

// How much of the way to the axis such a line has to go. A rolled lip is level for less than this.
const least_mouth_share = 0.4

pub type Flaw = too_short | too_narrow

// `crown_y` is where the bell's top is on the sheet, so that it can appear just where it was drawn.
pub data Cast { bell: Bell, crown_y: F64 }

pub fn on_sheet(drawn: Point) -> Point {
  point(drawn.x.clamp(-sheet_radius, sheet_radius), drawn.y.clamp(sheet_top, sheet_bottom))
}

pub fn cast(stroke: [Point]) -> Cast fails Flaw uses nothing {
  claim never panics
  claim terminates

  side = falling_side(tallest_piece(stroke.filter(point => point.is_finite()).map(on_sheet)))
  if height(side) < least_height { fail Flaw.too_short }
  if widest(side) < least_radius { fail Flaw.too_narrow }

  profile = profile_of(with_crown(side))
  Cast { bell: bell_along(profile), crown_y: profile[0].y }
}

// The center line cuts a stroke into pieces, and this gives the tallest, on the right-hand side. A
// piece may stray over the line by the crown's radius, since the wall never comes nearer than that.
fn tallest_piece(stroke: [Point]) -> List<Point> {
  proved require every point in stroke { is_on_sheet(point) }
  claim every point in result { is_on_sheet(point) }

  (right, left) = (tallest_on_right(stroke), tallest_on_right(curve.mirrored(stroke)))
  if is_larger(left, right) { left } else { right }
}

fn tallest_on_right(stroke: [Point]) -> List<Point> {
  proved require every point in stroke { is_on_sheet(point) }
  claim every point in result { is_on_sheet(point) }

  var tallest = List<Point>(), start = 0
  for end in 0..=stroke.size {
    if end < stroke.size and stroke[end].x >= -crown_radius { continue }
    if start < end and is_larger(stroke[start..end], tallest) {
      tallest = stroke[start..end].list()
    }

    start = end + 1
  }

  tallest
}

// Of two that are as tall, the wider is the larger.
fn is_larger(piece: [Point], other: [Point]) -> Bool {
  if height(piece) == height(other) {
    widest(piece) > widest(other)
  } else {
    height(piece) > height(other)
  }
}

// People draw downward or upward, and may turn back. In each case, the side is the longer fall from
// the stroke's highest point.
fn falling_side(stroke: [Point]) -> List<Point> {
  proved require every point in stroke { is_on_sheet(point) }
  claim is_side(result)

  (onward, backward) = (from_top(stroke), from_top(stroke.reversed()))
  fall(down_to_lip(if height(onward) >= height(backward) { onward } else { backward }))
}

// Goes on from the first of the highest points.
fn from_top(stroke: [Point]) -> List<Point> {
  proved require every point in stroke { is_on_sheet(point) }
  claim every point in result { is_on_sheet(point) }

  var top = 0
  for i, point in stroke {
    if point.y < stroke[top].y { top = i }
  }

  stroke[top..].list()
}

// The lip is the last of the lowest points, unless that's on a line across the mouth. Then it's the
// corner where that line leaves the wall.
fn down_to_lip(stroke: [Point]) -> List<Point> {
  proved require every point in stroke { is_on_sheet(point) }
  claim every point in result { is_on_sheet(point) }

  if stroke.is_empty() { return [] }
  var lowest = 0
  for i, point in stroke {
    if point.y >= stroke[lowest].y { lowest = i }
  }

  var corner = lowest
  for i in reverse 0..lowest {
    if jut(stroke[i]) > jut(stroke[corner]) and crosses_mouth(stroke[i..], lowest - i) {
      corner = i
    }
  }

  stroke[..=corner].list()
}

// How far down and out a point is. Depth counts for more, so that a wall which curls in is kept.
fn jut(point: Point) -> F64 { point.x + 4.0 * point.y }

// Whether the line starts with a stretch that runs well inward, is nearly level, and takes in its
// lowest point. It's judged as a whole, since a mouse draws a gentle slope as steep little steps.
fn crosses_mouth(line: [Point], lowest: Size) -> Bool {
  require lowest < line.size

  var top = line[0].y
  for i, point in line {
    top = min(top, point.y)
    inward = line[0].x - point.x
    if i < lowest or inward < least_mouth_share * line[0].x { continue }
    if line[lowest].y - top <= mouth_slope * inward { return true }
  }

  false
}

// Rings can only be stacked, so this leaves out whatever turns back up. A level line is followed
// outward, but not in.
fn fall(stroke: [Point]) -> List<Point> {
  proved require every point in stroke { is_on_sheet(point) }
  claim is_side(result)

  var side = List<Point>()
  for drawn in stroke {
    next = point(max(drawn.x, crown_radius), drawn.y)
    if side.last() is some(last) {
      if next.y < last.y or (next.y == last.y and next.x <= last.x) { continue }
    }

    side.push(next)
  }

  side
}

// A side that starts away from the axis is closed with a shallow dome.
fn with_crown(side: [Point]) -> List<Point> {
  proved require side.size >= 1 and is_side(side)
  claim result.size >= 2 and hangs_from_crown(result, 1)

  shoulder = side[0]
  gap = shoulder.x - crown_radius
  dome = List.filled_by(4, step => {
    along = F64(step) / 4.0
    point(crown_radius + gap * along, shoulder.y - 0.14 * gap * (1.0 - along * along))
  })

  dome + side
}

// Takes the shake out of a side, and gives a point on it for each ring.
fn profile_of(side: [Point]) -> List<Point> {
  require side.size >= 2
  proved require hangs_from_crown(side, 1)
  claim result.size == ring_count
  claim every point in result { fits_a_ring(point, result[0].y) }

  spec frame = sheet_below(side[0].y)
  spaced = curve.resampled(side, 4 * lip + 1)
  prove frame.holds_all(spaced, 2)
  steadied = curve.smoothed(spaced, smoothing_passes)
  prove frame.holds_all(steadied, 2 + smoothing_passes)
  profile = curve.resampled(steadied, ring_count)
  prove frame.holds_all(profile, 3 + smoothing_passes)
  prove profile[0].y == side[0].y
  profile
}

fn bell_along(profile: [Point]) -> Bell {
  require profile.size == ring_count
  proved require every point in profile { fits_a_ring(point, profile[0].y) }
  claim never panics

  radius = widest(profile)
  prove crown_radius - 1.0 <= radius <= sheet_radius + 1.0
  rings = List.filled_by(ring_count, i => Ring {
    radius: microns(profile[i].x),
    depth: microns(profile[i].y - profile[0].y),
    wall: wall_at(i, radius),
  })

  Bell { rings }
}

fn wall_at(ring: RingIndex, radius: F64) -> Wall {
  proved require crown_radius - 1.0 <= radius <= sheet_radius + 1.0
  claim never panics

  microns(radius * wall_share(ring))
}

// The wall's thickness as a share of the bell's radius. As in a real bell, it swells just above the
// lip, where the clapper would land.
fn wall_share(ring: RingIndex) -> F64 {
  claim 0.01 <= result <= 0.25

  along = F64(ring) / F64(lip)
  0.1 + 0.04 * curve.ease(along, 0.65, 0.9) - 0.05 * curve.ease(along, 0.9, 1.05)
}

fn microns(units: F64) -> Int {
  (units * microns_per_unit).round().to_int() else panic("the sheet is finite")
}

fn height(line: [Point]) -> F64 {
  levels = line.map(point => point.y)
  (levels.max() else 0.0) - (levels.min() else 0.0)
}

fn widest(side: [Point]) -> F64 { side.map(point => point.x).max() else 0.0 }

spec fn is_on_sheet(point: Point) -> Bool {
  point.x.abs() <= sheet_radius and sheet_top <= point.y <= sheet_bottom
}

spec fn is_side(line: [Point]) -> Bool {
  every point in line {
    is_on_sheet(point) and point.x >= crown_radius and point.y >= line[0].y
  }
}

// Apart from rounding, the line is on the right of the sheet and nowhere above its first point.
spec fn hangs_from_crown(line: [Point], hairs: Int) -> Bool {
  line.size >= 1
    and 0.0 <= line[0].y <= sheet_bottom
    and sheet_below(line[0].y).holds_all(line, hairs)
}

spec fn sheet_below(top: Edge) -> Frame {
  Frame { left: crown_radius, right: sheet_radius, top, bottom: sheet_bottom }
}

// A point may be a hair above the crown, since that rounds to a depth of no microns.
spec fn fits_a_ring(point: Point, crown_y: F64) -> Bool {
  crown_radius - 1.0 <= point.x <= sheet_radius + 1.0
    and -1e-6 <= point.y - crown_y <= sheet_bottom + 1.0
}
