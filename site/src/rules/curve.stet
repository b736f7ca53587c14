// Plain geometry on lines that are made of points.
import vectors { Vec2, vec2 }
import ./framing { Frame, most_hairs, stays_framed }

pub type Point = Vec2<F64>

pub fn point(x: F64, y: F64) -> Point { vec2(x, y) }

pub fn mix(from: F64, to: F64, fraction: F64) -> F64 { from + (to - from) * fraction }

pub fn height(line: [Point]) -> F64 {
  levels = line.map(point => point.y)
  (levels.max() else 0.0) - (levels.min() else 0.0)
}

pub fn rightmost(line: [Point]) -> F64 { line.map(point => point.x).max() else 0.0 }

// The same line on the other side of the axis.
pub fn mirrored(line: [Point]) -> List<Point> { line.map(it => point(-it.x, it.y)) }

expect mirrored([point(3, 1), point(-2, 5)]) == [point(-3, 1), point(2, 5)]

// Reads between a list's items, where position 2.5 is halfway from the third to the fourth.
pub fn value_at(values: [F64], position: F64) -> F64 {
  require values.size >= 2

  i = position.floor().to_int_clamped(0, values.size - 2)
  mix(values[i], values[i + 1], position - F64(i))
}

// Rises gently from 0 to 1 as `value` goes from `start` to `end`.
pub fn ease(value: F64, start: F64, end: F64) -> F64 {
  fraction = ((value - start) / (end - start)).clamp(0.0, 1.0)
  fraction * fraction * (3.0 - 2.0 * fraction)
}

// Spaces `count` points evenly along a line, from its first point to its last.
pub fn resampled(line: [Point], count: Size) -> List<Point> {
  require line.size >= 2, count >= 2
  claim result.size == count
  claim if is_modest(line) { result[0].y == line[0].y }
  claim stays_framed(line, result, 1)

  distances = distances_along(line)
  List.filled_by(count, step => {
    point_at(line, distances, distances[line.size - 1] * F64(step) / F64(count - 1))
  })
}

// Such a line can be measured without overflow, however many points it has.
spec fn is_modest(line: [Point]) -> Bool {
  every point in line { point.x.abs() <= 2e3 and point.y.abs() <= 2e3 }
}

spec fn are_finite(distances: [F64]) -> Bool {
  every distance in distances { 0.0 <= distance <= 1e21 }
}

fn distances_along(line: [Point]) -> List<F64> {
  require line.size >= 1
  claim result.size == line.size and result[0] == 0.0
  claim if is_modest(line) { are_finite(result) }

  var distances: List<F64> = [0.0]
  for i in 1..line.size {
    invariant if is_modest(line) { are_finite(distances) }

    distances.push(distances[i - 1] + (line[i] - line[i - 1]).length())
  }

  distances
}

fn point_at(line: [Point], distances: [F64], wanted: F64) -> Point {
  require line.size >= 2, distances.size == line.size
  claim if is_modest(line) and are_finite(distances) and distances[0] == 0.0 and wanted == 0.0 {
    result.y == line[0].y
  }

  claim every frame: Frame {
    every hairs in 0..most_hairs {
      if frame.holds_all(line, hairs) and are_finite(distances) and 0.0 <= wanted <= 1e40 {
        frame.holds(result, hairs + 1)
      }
    }
  }

  next = distances.partition_point(distance => distance < wanted).clamp(1, line.size - 1)
  gap = distances[next] - distances[next - 1]

  // Rounding can ask for a point just past the line's end.
  fraction = if gap == 0.0 { 0.0 } else { ((wanted - distances[next - 1]) / gap).clamp(0.0, 1.0) }
  between(line[next - 1], line[next], fraction)
}

fn between(from: Point, to: Point, fraction: F64) -> Point {
  claim every frame: Frame {
    every hairs in 0..most_hairs {
      if frame.holds(from, hairs) and frame.holds(to, hairs) and 0.0 <= fraction <= 1.0 {
        frame.holds(result, hairs + 1)
      }
    }
  } by {
    framing.holds_mix(frame, hairs, from, to, fraction)
  }

  from.mix(to, fraction)
}

// Takes the shake out of a line, and leaves its ends where they are.
pub fn smoothed(take line: List<Point>, passes: Size) -> List<Point> {
  claim result.size == (old line).size and identical(result.first(), (old line).first())
  claim stays_framed(old line, result, passes)

  for pass in 0..passes {
    invariant stays_framed(old line, line, pass)

    line = smoothed_once(line)
  }

  line
}

fn smoothed_once(line: [Point]) -> List<Point> {
  claim result.size == line.size and identical(result.first(), line.first())
  claim stays_framed(line, result, 1)

  List.filled_by(line.size, i => averaged(line, i))
}

fn averaged(line: [Point], i: Size) -> Point {
  require i < line.size
  claim every frame: Frame {
    every hairs in 0..most_hairs {
      if frame.holds_all(line, hairs) { frame.holds(result, hairs + 1) }
    }
  } by {
    framing.holds_loosely(frame, hairs, line[i])
    if 0 < i < line.size - 1 {
      framing.holds_average(frame, hairs, line[i - 1], line[i], line[i + 1])
    }
  }

  if i == 0 or i == line.size - 1 { return line[i] }
  (line[i - 1] + line[i] * 2.0 + line[i + 1]) / 4.0
}

expect resampled([point(0, 0), point(3, 0), point(3, 1)], 3)
  == [point(0, 0), point(2, 0), point(3, 1)]

expect smoothed([point(0, 0), point(4, 1), point(0, 2)], 1)
  == [point(0, 0), point(2, 1), point(0, 2)]

// A point on a smooth curve through a line's points, where position 2.5 is between the third and
// the fourth. It's a Catmull-Rom spline.
pub fn along(line: [Point], position: F64) -> Point {
  require line.size >= 2

  i = position.floor().to_int_clamped(0, line.size - 2)
  (t, from, to) = (position - F64(i), line[i], line[i + 1])
  chord = to - from
  leaving = if i == 0 { chord } else { (to - line[i - 1]) / 2.0 }
  arriving = if line.get(i + 2) is some(next) { (next - from) / 2.0 } else { chord }
  from + chord * t + ((leaving - chord) * (1.0 - t) - (arriving - chord) * t) * (t * (1.0 - t))
}

expect along([point(0, 0), point(4, 1), point(0, 2)], 1.0) == point(4, 1)
expect along([point(0, 0), point(4, 1), point(0, 2)], 0.5) == point(2.5, 0.5)

// Whether a closed outline winds round a point, which is how a canvas decides what to fill.
pub fn encloses(outline: [Point], point: Point) -> Bool {
  var turns = 0
  for i, from in outline {
    to = outline[(i + 1) % outline.size]
    if from.y <= point.y < to.y and (to - from).cross(point - from) > 0.0 { turns += 1 }
    if to.y <= point.y < from.y and (to - from).cross(point - from) < 0.0 { turns -= 1 }
  }

  turns != 0
}

expect encloses([point(0, 0), point(4, 1), point(0, 2)], point(1, 1))
expect not encloses([point(0, 0), point(4, 1), point(0, 2)], point(-1, 1))
