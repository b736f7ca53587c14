// Checks the brush against a slow model of what the eye sees in the open half of a bell. The model
// has true ellipses, and shares no outline with the painter or the brush.
import math { pi }
import random
import /site/src/rules/bell { Bell, lip, ring_count }
import /site/src/rules/curve { Point, point }
import /site/src/rules/patterns { Pattern }
import /site/src/rules/samples { worn }
import ./aiming { ring_under }
import ./section { Camera, Section, tilt }

const steps_per_ring = 10

// A ring's paint starts two fifths of a ring above it, and ends three fifths below. The model may
// be a step out.
const paint_above = 0.5
const paint_below = 0.7

type Sight = cut_edge | inside(rings_down: F64) | mouth | elsewhere

fn traced(face: [Point]) -> List<Point> {
  List.filled_by(lip * steps_per_ring + 1, i => curve.along(face, F64(i) / F64(steps_per_ring)))
}

// Walks down one line and back up the other, and sees whether that goes round the point.
fn is_between(one: [Point], other: [Point], point: Point) -> Bool {
  rays = (one + other.reversed() + [one[0]]).map(corner => corner - point)
  var turned = 0.0
  for i in 1..rays.size {
    turned += rays[i - 1].cross(rays[i]).atan2(rays[i - 1].dot(rays[i]))
  }

  turned.abs() > pi
}

// Goes down from the crown, until the far side of a ring passes over the point.
fn first_crossing(face: [Point], point: Point) -> Sight? {
  is_above = face.map(edge => {
    edge.y - tilt * max(edge.x * edge.x - point.x * point.x, 0.0).sqrt() < point.y
  })

  for i in 1..face.size {
    if is_above[i - 1] != is_above[i] and max(face[i - 1].x, face[i].x) > point.x {
      return :inside((F64(i) - 0.5) / F64(steps_per_ring))
    }
  }

  none
}

fn is_under_lip(face: [Point], point: Point) -> Bool {
  rim = face[face.size - 1]
  is_between(face, curve.mirrored(face), point) and point.x.hypot((rim.y - point.y) / tilt) < rim.x
}

fn sight(outer: [Point], inner: [Point], point: Point) -> Sight {
  if is_between(outer, inner, point) { return :cut_edge }
  for face in [inner, outer] {
    if face == outer and point.y < inner[0].y { break }
    if is_between(face, curve.mirrored(face), point) and first_crossing(face, point) is some(seen) {
      return seen
    }
  }

  if is_under_lip(inner, point) or is_under_lip(outer, point) { :mouth } else { :elsewhere }
}

fn nearest_ring(wall: Section, point: Point) -> Int? {
  List.filled_by(ring_count, ring => ring).min_by(ring => (wall.outer[ring] - point).length())
}

fn expect_brush_follows_eye(bell: Bell, seed: Int) {
  var dice = random.new(seed)
  wall = Section(bell, Camera.fitting(bell))
  (outer, inner) = (traced(wall.outer), traced(wall.inner))
  for ring, edge in wall.outer {
    on_bar = wall.beside(ring, 10.0 + 48.0 * dice.float())
    within = point(1.0 + edge.x * dice.float(), edge.y - 30.0 * dice.float())
    for pointer in [within, on_bar] {
      if pointer.x < 1.0 { continue }

      // The eye looks at the corners of a pixel, and can't judge one that's on a border.
      sights = [(-0.5, -0.5), (0.5, -0.5), (-0.5, 0.5), (0.5, 0.5)].map(
        ((x, y)) => sight(outer, inner, pointer + point(x, y))
      )
      depths = sights.filter_map(it => if it is :inside(down) { down } else { none }).sorted()
      found = ring_under(wall, pointer)
      if depths is [least, _, _, most] {
        expect found is some(at) and least - paint_below <= F64(at) <= most + paint_above
      } else if sights.has(:mouth) {
        if sights.all(it => it == :mouth) { expect found == lip }
      } else if sights.all(it => it == :cut_edge) or (pointer == on_bar and depths.is_empty()) {
        expect found == nearest_ring(wall, pointer)
      }
    }
  }
}

test "the brush goes to the ring that's seen, in any pattern" (pattern: Pattern, seed: u32) {
  expect_brush_follows_eye(worn(samples.cast(pattern), seed), seed)
}

test "the brush goes to the ring that's seen, in any drawn bell" (seed: u32) {
  expect_brush_follows_eye(worn(samples.drawn(seed) else return, seed), seed)
}
