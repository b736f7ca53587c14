// Turns a freehand stroke into a bell. In a stroke, x is measured from the bell's axis and y points
// down, both in the units of the sheet that it's drawn on.
import ./bell { Bell, Ring, lip, ring_count }
import ./curve { Point, point }

pub const microns_per_unit = 2_000.0

// The part of the sheet that can be drawn on.
pub const sheet_radius = 340.0
pub const sheet_top = 60.0
pub const sheet_bottom = 540.0

const crown_radius = 16.0
const least_radius = 40.0
const least_height = 70.0

pub type Flaw = too_short | too_narrow

// `crown_y` is where the bell's top is on the sheet, so that it can appear just where it was drawn.
pub data Cast { bell: Bell, crown_y: F64 }

pub fn on_sheet(place: Point) -> Point {
  point(place.x.clamp(-sheet_radius, sheet_radius), place.y.clamp(sheet_top, sheet_bottom))
}

pub fn cast(stroke: [Point]) -> Cast fails Flaw {
  side = falling_side(stroke.filter(place => place.is_finite()).map(on_sheet))
  if height(side) < least_height { fail Flaw.too_short }
  if widest(side) < least_radius { fail Flaw.too_narrow }

  steadied = curve.smoothed(curve.resampled(with_crown(side), 4 * lip + 1), 12)
  profile = curve.resampled(steadied, ring_count)
  Cast { bell: bell_along(profile), crown_y: profile[0].y }
}

// People draw downward, upward, or over the top from lip to lip. In each case, the side is the
// longer fall from the stroke's highest point.
fn falling_side(stroke: [Point]) -> List<Point> {
  if stroke.is_empty() { return [] }
  var top = 0
  for i, place in stroke {
    if place.y < stroke[top].y { top = i }
  }

  onward = fall(stroke[top..])
  backward = fall(stroke[..top + 1].reversed())
  if height(onward) >= height(backward) { onward } else { backward }
}

// Rings can only be stacked, so this leaves out whatever isn't lower than all that came before it.
fn fall(stroke: [Point]) -> List<Point> {
  var side = List<Point>()
  for place in stroke {
    if side.last() is some(lowest) and place.y <= lowest.y { continue }
    side.push(point(max(place.x.abs(), crown_radius), place.y))
  }

  side
}

// A side that starts away from the axis is closed with a shallow dome.
fn with_crown(side: [Point]) -> List<Point> {
  shoulder = side[0]
  gap = shoulder.x - crown_radius
  dome = List.filled_by(4, step => {
    along = F64(step) / 4.0
    point(crown_radius + gap * along, shoulder.y - 0.14 * gap * (1.0 - along * along))
  })

  dome + side
}

fn bell_along(profile: [Point]) -> Bell {
  radius = widest(profile)
  rings = List.filled_by(ring_count, i => Ring {
    radius: microns(profile[i].x),
    depth: microns(profile[i].y - profile[0].y),
    wall: microns(radius * wall_share(i)),
  })

  Bell { rings }
}

// The wall's thickness as a share of the bell's radius. As in a real bell, it swells just above the
// lip, where the clapper would land.
fn wall_share(ring: Int) -> F64 {
  along = F64(ring) / F64(lip)
  0.1 + 0.04 * curve.ease(along, 0.65, 0.9) - 0.05 * curve.ease(along, 0.9, 1.05)
}

fn microns(units: F64) -> Int {
  (units * microns_per_unit).round().to_int() else panic("the sheet is finite")
}

fn height(side: [Point]) -> F64 {
  if side.is_empty() { 0.0 } else { side[side.size - 1].y - side[0].y }
}

fn widest(side: [Point]) -> F64 { side.map(place => place.x).max() else 0.0 }
