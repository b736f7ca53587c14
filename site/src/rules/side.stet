// Chooses the part of a stroke that's the bell's side. `side_of` has a step for each rule under
// "Drawing a bell" in README.md, and each step's comment starts with that rule.
import ./curve { Point, height, point, rightmost }
import ./sheet { crown_radius, is_on_sheet, on_sheet }

// The steepest line across the mouth. It's one in twenty, with room for the shake of a hand.
const mouth_slope = 1.0 / 16.0

// How much of the way to the axis such a line has to go. A rolled lip is level for less than this.
const least_mouth_share = 0.4

// The side is on the right, and runs from its top down to its lip. It may be empty.
pub fn side_of(stroke: [Point]) -> List<Point> {
  claim is_side(result)

  drawn = stroke.filter(point => point.is_finite()).map(on_sheet)
  piece = taller_side(drawn)
  downward = from_top_down(piece)
  open = without_mouth_line(downward)
  without_rises(open)
}

pub spec fn is_side(line: [Point]) -> Bool {
  every point in line {
    is_on_sheet(point) and point.x >= crown_radius and point.y >= line[0].y
  }
}

// A whole outline casts its taller side. One on the left is mirrored.
fn taller_side(stroke: [Point]) -> List<Point> {
  proved require every point in stroke { is_on_sheet(point) }
  claim every point in result { is_on_sheet(point) }

  (right, left) = (tallest_piece_on_right(stroke), tallest_piece_on_right(curve.mirrored(stroke)))
  if is_larger(left, right) { left } else { right }
}

// The center line cuts a stroke into pieces. A piece may stray over the line by the crown's radius,
// since the wall never comes nearer than that.
fn tallest_piece_on_right(stroke: [Point]) -> List<Point> {
  proved require every point in stroke { is_on_sheet(point) }
  claim every point in result { is_on_sheet(point) }

  var tallest = List<Point>(), start = 0
  for end in 0..=stroke.size {
    if end < stroke.size and stroke[end].x >= -crown_radius { continue }
    if start < end and is_larger(stroke[start..end], tallest) {
      tallest = stroke[start..end].list()
    }

    start = end + 1
  }

  tallest
}

// Of two that are as tall, the wider is the larger.
fn is_larger(piece: [Point], other: [Point]) -> Bool {
  if height(piece) == height(other) {
    rightmost(piece) > rightmost(other)
  } else {
    height(piece) > height(other)
  }
}

// A side can be drawn from either end. It's the longer fall from the highest point.
fn from_top_down(piece: [Point]) -> List<Point> {
  proved require every point in piece { is_on_sheet(point) }
  claim every point in result { is_on_sheet(point) }

  (onward, backward) = (onward_from_top(piece), onward_from_top(piece.reversed()))
  if height(onward) >= height(backward) { onward } else { backward }
}

// Goes on from the first of the highest points.
fn onward_from_top(line: [Point]) -> List<Point> {
  proved require every point in line { is_on_sheet(point) }
  claim every point in result { is_on_sheet(point) }

  var top = 0
  for i, point in line {
    if point.y < line[top].y { top = i }
  }

  line[top..].list()
}

// A line across the mouth is left out. The side ends at the corner where that line leaves the wall,
// or at the last of its lowest points if there's no such line.
fn without_mouth_line(line: [Point]) -> List<Point> {
  proved require every point in line { is_on_sheet(point) }
  claim every point in result { is_on_sheet(point) }

  if line.is_empty() { return [] }
  var lowest = 0
  for i, point in line {
    if point.y >= line[lowest].y { lowest = i }
  }

  var corner = lowest
  for i in reverse 0..lowest {
    if jut(line[i]) > jut(line[corner]) and crosses_mouth(line[i..], lowest - i) { corner = i }
  }

  line[..=corner].list()
}

// How far down and out a point is. Depth counts for more, so that a wall which curls in is kept.
fn jut(point: Point) -> F64 { point.x + 4.0 * point.y }

// Whether the line starts with a stretch that runs well inward, is nearly level, and takes in its
// lowest point. It's judged as a whole, since a mouse draws a gentle slope as steep little steps.
fn crosses_mouth(line: [Point], lowest: Size) -> Bool {
  require lowest < line.size

  var top = line[0].y
  for i, point in line {
    top = min(top, point.y)
    inward = line[0].x - point.x
    if i < lowest or inward < least_mouth_share * line[0].x { continue }
    if line[lowest].y - top <= mouth_slope * inward { return true }
  }

  false
}

// Whatever turns back up is left out, since rings can only be stacked. A level line is followed
// outward, but not in.
fn without_rises(line: [Point]) -> List<Point> {
  proved require every point in line { is_on_sheet(point) }
  claim is_side(result)

  var side = List<Point>()
  for drawn in line {
    next = point(max(drawn.x, crown_radius), drawn.y)
    if side.last() is some(last) {
      if next.y < last.y or (next.y == last.y and next.x <= last.x) { continue }
    }

    side.push(next)
  }

  side
}
