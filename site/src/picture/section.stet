// Where a bell's wall is on the stage. As on the sheet, x is measured from the axis and y points
// down.
import /site/src/rules/bell { Bell, lip, ring_count }
import /site/src/rules/curve { Point, point }
import /site/src/rules/sheet { microns_per_unit }

pub const stage_width = 800.0
pub const stage_height = 600.0
pub const view_box = "-400 0 800 600"

// The bell is seen from a little above, so a ring is an ellipse that's this high for its width.
pub const tilt = 0.17

pub data Camera { crown_y: F64, zoom: F64 = 1.0 }
pub Camera is vector

// How far the hanger reaches above the crown, for each unit of the crown's radius.
const hanger_reach = 2.6

// Centers a bell, and moves as close as leaves room for it and its hanger. So a shape looks the
// same at any size.
pub fn Camera.fitting(bell: Bell) -> Camera {
  radius = F64(bell.widest_radius()) / microns_per_unit
  height = F64(bell.height()) / microns_per_unit + radius * tilt
  hanger = hanger_reach * F64(bell.rings[0].radius) / microns_per_unit
  zoom = min(300.0 / (height / 2.0 + hanger), min(430.0 / height, 290.0 / radius))
  Camera { crown_y: 315.0 - height * zoom / 2.0, zoom }
}

// The wall on the right of the axis, with a point on each face for each ring.
pub data Section { outer: List<Point>, inner: List<Point> }

pub fn Section.new(bell: Bell, camera: Camera) -> Section {
  scale = camera.zoom / microns_per_unit
  outer = bell.rings.map(
    ring => point(F64(ring.radius) * scale, camera.crown_y + F64(ring.depth) * scale)
  )
  inner = List.filled_by(ring_count, i => {
    inside = outer[i] + inward(outer, i) * (F64(bell.rings[i].wall) * scale)
    point(max(inside.x, 0.0), inside.y)
  })

  Section { outer, inner }
}

// The direction through the wall. It's averaged over five rings, to keep a sharp corner's inside
// from folding over itself.
pub fn inward(outer: [Point], ring: Int) -> Point {
  downward = (outer[min(ring + 2, lip)] - outer[max(ring - 2, 0)]).normalize_or_zero()
  point(-downward.y, downward.x)
}

// A point in the air, this far out from a ring.
pub fn Section.beside(self, ring: Int, distance: F64) -> Point {
  @outer[ring] - inward(@outer, ring) * distance
}

pub fn svg_points(line: [Point]) -> Text {
  line.map(point => "{point.x.to_fixed(1)},{point.y.to_fixed(1)}").join(" ")
}

pub fn under_pointer(event: PointerEvent) -> Point {
  point(event.x - event.width / 2.0, event.y) * (stage_width / event.width)
}
