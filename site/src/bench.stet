// The bell that's being worked on.
import ./rules/bell { Bell }
import ./rules/curve { Point }
import ./rules/founding

// While there's none, the page shows the sheet to draw on.
pub var bell: Bell? = none

pub fn cast(stroke: [Point]) { @bell = founding.cast(stroke).bell }

pub fn clear() { @bell = none }
