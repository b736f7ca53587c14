// Finds the spot or the ring that's under the pointer.
import /site/src/rules/bell { RingIndex, lip }
import /site/src/rules/curve { Point, point }
import /site/src/rules/striking { Spot }
import ./section { Section, tilt }
import ./solid { Solid }

const spots_per_ring = 8
const mallet_reach = 36.0
const brush_reach = 70.0
const snapping_reach = 9.0

// Where a spot's ring passes closest to `x`, on the front of the bell.
pub fn on_front(wall: Section, spot: Spot, x: F64) -> Point {
  edge = curve.along(wall.outer, spot.position())
  radius = edge.x.abs()
  across = x.clamp(-radius, radius)
  point(across, edge.y + tilt * (radius * radius - across * across).sqrt())
}

// It's none if the pointer is well clear of the bell. No hand could hit a still point exactly, so
// the mallet is drawn onto any that's close.
pub fn spot_under(wall: Section, pointer: Point, still_points: [Spot] = []) -> Spot? {
  if nearest(wall, still_points, pointer, snapping_reach) is some(still) { return still }
  spots = List.filled_by(lip * spots_per_ring, i => Spot {
    ring: i / spots_per_ring,
    part: i % spots_per_ring,
    whole: spots_per_ring,
  })

  nearest(wall, spots + [Spot.on_ring(lip)], pointer, mallet_reach)
}

// The ring for the brush, from anywhere in the bell's open half, or just outside it. On the inside
// it's the ring that's painted there, or the lip in the empty mouth. Elsewhere it's the nearest one
// on the cut edge.
pub fn ring_under(wall: Section, pointer: Point) -> RingIndex? {
  if pointer.x <= 0.0 { return none }
  painted = Solid { wall }.ring_inside_at(pointer)
  if painted is not none { return painted }

  gaps = wall.outer.map(point => (point - pointer).length())
  ring = try gaps.find(try gaps.min())
  is_inside = pointer.x <= wall.outer[ring].x and wall.outer[0].y <= pointer.y <= wall.outer[lip].y
  if is_inside or gaps[ring] <= brush_reach { ring } else { none }
}

fn nearest(wall: Section, spots: [Spot], pointer: Point, reach: F64) -> Spot? {
  best = try spots.min_by(spot => distance(wall, spot, pointer))
  if distance(wall, best, pointer) <= reach { best } else { none }
}

fn distance(wall: Section, spot: Spot, pointer: Point) -> F64 {
  (on_front(wall, spot, pointer.x) - pointer).length()
}
