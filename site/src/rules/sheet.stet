// The sheet that a stroke is drawn on. In its units, x is measured from the center line, which is
// the bell's axis, and y points down.
import ./curve { Point, point }

pub const microns_per_unit = 2_000.0

// The part of the sheet that can be drawn on.
pub const sheet_radius = 340.0
pub const sheet_top = 60.0
pub const sheet_bottom = 540.0

// A bell's wall never comes nearer to the center line than this.
pub const crown_radius = 16.0

pub fn on_sheet(drawn: Point) -> Point {
  point(drawn.x.clamp(-sheet_radius, sheet_radius), drawn.y.clamp(sheet_top, sheet_bottom))
}

pub spec fn is_on_sheet(point: Point) -> Bool {
  point.x.abs() <= sheet_radius and sheet_top <= point.y <= sheet_bottom
}
