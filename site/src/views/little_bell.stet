// A small picture of a bell, shaded in upright strips, with a dot where it's struck.
import /site/src/picture/light { exposed }
import /site/src/picture/section { svg_points, tilt }
import /site/src/rules/bell { Bell }
import /site/src/rules/curve { Point, point }
import /site/src/rules/striking { Spot }

const strips = 24
const strip_width = 2.0 / F64(strips)

pub fn extent(bell: Bell) -> Int { max(2 * bell.widest_radius(), bell.height() * 6 / 5) }

// `largest` is the extent of the largest bell in the row. Smaller ones aren't drawn quite to scale,
// so that a tiny one can still be seen.
pub view LittleBell(bell: Bell, spot: Spot, largest: Int) {
  live scale = 92.0 * (F64(extent(bell)) / F64(largest)).pow(0.7) / F64(extent(bell))
  live side = bell.rings.map(ring => point(F64(ring.radius), F64(ring.depth)) * @scale)
  live dot = on_ring(curve.along(@side, spot.position()), 0.0)

  // It shrinks with the bell, so that it doesn't hide a tiny one.
  live dot_radius = 1.2 + 0.025 * @scale * F64(extent(bell))

  <svg viewBox="-50 -16 100 102" aria-hidden="true">
    <line y1="-16" y2="-7" stroke="#75603f" stroke-width="2.5"/>
    <circle cy="-3.5" r="4" fill="none" stroke="#b98337" stroke-width="2"/>
    // Each strip reaches under the next, so there are no seams.
    for i in 0..strips {
      across = F64(i) * strip_width - 1.0
      color = light.bronze.shade(point(0.95, -0.3), across + strip_width / 2.0)
      <polygon
        points={svg_points(strip(@side, across, min(across + 2.0 * strip_width, 1.0)))}
        fill="rgb({exposed(color.red)} {exposed(color.green)} {exposed(color.blue)})"
      />
    }
    <circle class="dot" cy={@dot.y} r={@dot_radius} fill="#f6ecd9" stroke="#2a1a0a"/>
  </svg>
}

// A strip of the bell's front, whose left edge is at -1 and whose right edge is at 1.
fn strip(side: [Point], left: F64, right: F64) -> List<Point> {
  side.map(edge => on_ring(edge, left)) + side.reversed().map(edge => on_ring(edge, right))
}

fn on_ring(edge: Point, across: F64) -> Point {
  point(edge.x * across, edge.y + tilt * edge.x * (1.0 - across * across).sqrt())
}
