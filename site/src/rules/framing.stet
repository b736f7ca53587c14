// What the proofs use to say that a line stays inside a rectangle. None of this runs.
import ./curve { Point }

pub type Edge = F64 where -1e3 <= it <= 1e3
pub data Frame { left: Edge, right: Edge, top: Edge, bottom: Edge }

// Rounding can carry a point outside, but one step of geometry carries it less than a hair.
const hair = 1e-9
pub const most_hairs = 100

spec fn is_between(value: F64, low: Edge, high: Edge, hairs: Int) -> Bool {
  opaque

  claim if result { value.abs() <= 2e3 }

  0 <= hairs <= most_hairs and low - F64(hairs) * hair <= value <= high + F64(hairs) * hair
}

pub spec fn Frame.holds(self, point: Point, hairs: Int) -> Bool {
  is_between(point.x, @left, @right, hairs) and is_between(point.y, @top, @bottom, hairs)
}

pub spec fn Frame.holds_all(self, line: [Point], hairs: Int) -> Bool {
  every point in line { @holds(point, hairs) }
}

// Any frame that held the old line holds the new one, with this many more hairs to spare.
pub spec fn stays_framed(before: [Point], after: [Point], more_hairs: Int) -> Bool {
  every frame: Frame {
    every hairs in 0..=most_hairs - more_hairs {
      if frame.holds_all(before, hairs) { frame.holds_all(after, hairs + more_hairs) }
    }
  }
}

pub proof fn holds_loosely(frame: Frame, hairs: Int, point: Point) {
  require hairs < most_hairs, frame.holds(point, hairs)
  claim frame.holds(point, hairs + 1)
}

pub proof fn holds_mix(frame: Frame, hairs: Int, from: Point, to: Point, fraction: F64) {
  require hairs < most_hairs, frame.holds(from, hairs), frame.holds(to, hairs)
  require 0.0 <= fraction <= 1.0
  claim frame.holds(from.mix(to, fraction), hairs + 1)

  mix_is_between(frame.left, frame.right, hairs, from.x, to.x, fraction)
  mix_is_between(frame.top, frame.bottom, hairs, from.y, to.y, fraction)
}

pub proof fn holds_average(frame: Frame, hairs: Int, before: Point, point: Point, after: Point) {
  require hairs < most_hairs
  require frame.holds(before, hairs), frame.holds(point, hairs), frame.holds(after, hairs)
  claim frame.holds((before + point * 2.0 + after) / 4.0, hairs + 1)
}

proof fn mix_is_between(low: Edge, high: Edge, hairs: Int, from: F64, to: F64, fraction: F64) {
  require hairs < most_hairs, is_between(from, low, high, hairs), is_between(to, low, high, hairs)
  require 0.0 <= fraction <= 1.0
  claim is_between(from + (to - from) * fraction, low, high, hairs + 1)
}
