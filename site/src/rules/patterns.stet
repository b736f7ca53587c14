// Ready-made strokes, for someone who'd rather not draw, or can't.
import ./curve { Point, point }

pub table Pattern | label: Str {
  church          | "Church bell"
  temple          | "Temple bell"
  bowl            | "Bowl"
  lily            | "Lily"
}

pub fn Pattern.stroke(self) -> List<Point> {
  corners = corners_of(self).map(((x, y)) => point(F64(x), F64(y)))
  curve.smoothed(curve.resampled(corners, 80), 20)
}

// As a founder would have it, the church bell comes out a little sharp of a minor chord, since
// shaving mostly lowers a tone.
table corners_of(pattern: Pattern) -> List<(Int, Int)> {
  :church => [(16, 120), (83, 126), (111, 156), (121, 254), (147, 357), (171, 433), (219, 473)]
  :temple => [(16, 90), (90, 100), (140, 140), (160, 230), (170, 380), (172, 490), (184, 525)]
  :bowl   => [(16, 220), (70, 228), (120, 255), (155, 300), (170, 350), (172, 385)]
  :lily   => [(16, 170), (48, 182), (68, 230), (58, 300), (62, 360), (90, 410), (135, 435)]
}
