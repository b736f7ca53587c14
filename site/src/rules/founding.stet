// Casts a bell from a freehand stroke. side.stet chooses the stroke's side, and this turns that
// into rings.
import ./bell { Bell, Ring, RingIndex, Wall, lip, ring_count }
import ./curve { Point, point }
import ./framing { Edge, Frame }
import ./sheet { crown_radius, microns_per_unit, sheet_bottom, sheet_radius }
import ./side { is_side, side_of }

const least_radius = 40.0
const least_height = 70.0
const smoothing_passes = 12

pub type Flaw = too_short | too_narrow

// `crown_y` is where the bell's top is on the sheet, so that it can appear just where it was drawn.
pub data Cast { bell: Bell, crown_y: F64 }

pub fn cast(stroke: [Point]) -> Cast fails Flaw uses nothing {
  claim never panics
  claim terminates

  side = side_of(stroke)
  if curve.height(side) < least_height { fail Flaw.too_short }
  if curve.rightmost(side) < least_radius { fail Flaw.too_narrow }

  profile = profile_of(with_crown(side))
  Cast { bell: bell_along(profile), crown_y: profile[0].y }
}

// A side that starts away from the axis is closed with a shallow dome.
fn with_crown(side: [Point]) -> List<Point> {
  proved require side.size >= 1 and is_side(side)
  claim result.size >= 2 and hangs_from_crown(result, 1)

  shoulder = side[0]
  gap = shoulder.x - crown_radius
  dome = List.filled_by(4, step => {
    along = F64(step) / 4.0
    point(crown_radius + gap * along, shoulder.y - 0.14 * gap * (1.0 - along * along))
  })

  dome + side
}

// Takes the shake out of a side, and gives a point on it for each ring.
fn profile_of(side: [Point]) -> List<Point> {
  require side.size >= 2
  proved require hangs_from_crown(side, 1)
  claim result.size == ring_count
  claim every point in result { fits_a_ring(point, result[0].y) }

  spec frame = sheet_below(side[0].y)
  spaced = curve.resampled(side, 4 * lip + 1)
  prove frame.holds_all(spaced, 2)
  steadied = curve.smoothed(spaced, smoothing_passes)
  prove frame.holds_all(steadied, 2 + smoothing_passes)
  profile = curve.resampled(steadied, ring_count)
  prove frame.holds_all(profile, 3 + smoothing_passes)
  prove profile[0].y == side[0].y
  profile
}

fn bell_along(profile: [Point]) -> Bell {
  require profile.size == ring_count
  proved require every point in profile { fits_a_ring(point, profile[0].y) }
  claim never panics

  radius = curve.rightmost(profile)
  prove crown_radius - 1.0 <= radius <= sheet_radius + 1.0
  rings = List.filled_by(ring_count, i => Ring {
    radius: microns(profile[i].x),
    depth: microns(profile[i].y - profile[0].y),
    wall: wall_at(i, radius),
  })

  Bell { rings }
}

fn wall_at(ring: RingIndex, radius: F64) -> Wall {
  proved require crown_radius - 1.0 <= radius <= sheet_radius + 1.0
  claim never panics

  microns(radius * wall_share(ring))
}

// The wall's thickness as a share of the bell's radius. As in a real bell, it swells just above the
// lip, where the clapper would land.
fn wall_share(ring: RingIndex) -> F64 {
  claim 0.01 <= result <= 0.25

  along = F64(ring) / F64(lip)
  0.1 + 0.04 * curve.ease(along, 0.65, 0.9) - 0.05 * curve.ease(along, 0.9, 1.05)
}

fn microns(units: F64) -> Int {
  (units * microns_per_unit).round().to_int() else panic("the sheet is finite")
}

// Apart from rounding, the line is on the right of the sheet and nowhere above its first point.
spec fn hangs_from_crown(line: [Point], hairs: Int) -> Bool {
  line.size >= 1
    and 0.0 <= line[0].y <= sheet_bottom
    and sheet_below(line[0].y).holds_all(line, hairs)
}

spec fn sheet_below(top: Edge) -> Frame {
  Frame { left: crown_radius, right: sheet_radius, top, bottom: sheet_bottom }
}

// A point may be a hair above the crown, since that rounds to a depth of no microns.
spec fn fits_a_ring(point: Point, crown_y: F64) -> Bool {
  crown_radius - 1.0 <= point.x <= sheet_radius + 1.0
    and -1e-6 <= point.y - crown_y <= sheet_bottom + 1.0
}
