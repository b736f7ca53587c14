// Paints a bell on a canvas, as a stack of thin shaded bands. An angle goes round the axis from the
// right of the picture, by way of the back.
import browser
import math { pi, tau }
import /site/src/rules/bell { lip }
import /site/src/rules/curve { Point, point }
import ./light { Material }
import ./section { Section, tilt }

const slices_per_ring = 5
const gradient_stops = 22

// The slices that have a raised wire round them, which is only for show.
const wires = [42, 46, 128, 132, 150]

pub data Solid { wall: Section, material: Material = light.bronze }

// One level of a face. `facing` points out of the bronze.
data Slice { place: Point, facing: Point }

pub fn Solid.paint(self, pen: CanvasRenderingContext2D) {
  outside = with_wires(slices(@wall.outer))
  @paint_bands(pen, outside, 0.0, pi)
  @paint_bands(pen, outside, pi, tau)
}

fn slices(face: [Point]) -> List<Slice> {
  List.filled_by(lip * slices_per_ring + 1, i => {
    position = F64(i) / F64(slices_per_ring)
    (above, below) = (max(position - 0.5, 0.0), min(position + 0.5, F64(lip)))
    downward = (curve.along(face, below) - curve.along(face, above)).normalize_or_zero()
    Slice { place: curve.along(face, position), facing: point(downward.y, -downward.x) }
  })
}

// A wire is a slice that catches the light, over one that's in its shadow.
fn with_wires(take face: List<Slice>) -> List<Slice> {
  for i in wires {
    face[i].facing = (face[i].facing + point(0.0, -0.3)).normalize_or_zero()
    face[i + 1].facing = point(0.9, 0.44)
  }

  face
}

// The view is from above, so painting upward lets each band hide what it should. A band reaches
// under the next one, which leaves no seam between them.
fn Solid.paint_bands(self, pen: CanvasRenderingContext2D, face: [Slice], from: F64, to: F64) {
  steps = ((to - from) * 9.0).ceil().to_int_clamped(1, 60)
  angles = List.filled_by(steps + 1, i => curve.mix(from, to, F64(i) / F64(steps)))
  arcs = face.map(slice => angles.map(angle => turned(slice, angle)))
  for i in reverse 0..face.size - 1 {
    pen.fill_style = gradient(pen, face[i], @material, if from < pi { -1.0 } else { 1.0 })
    trace_outline(pen, arcs[i + 1] + arcs[max(i - 1, 0)].reversed())
    pen.fill()
  }
}

fn turned(slice: Slice, angle: F64) -> Point {
  point(slice.place.x * angle.cos(), slice.place.y - tilt * slice.place.x * angle.sin())
}

fn gradient(
  pen: CanvasRenderingContext2D,
  slice: Slice,
  material: Material,
  toward: F64,
) -> CanvasGradient {
  radius = max(slice.place.x, 1.0)
  colors = pen.create_linear_gradient(-radius, 0, radius, 0)
  for stop in 0..=gradient_stops {
    fraction = F64(stop) / F64(gradient_stops)
    colors.add_color_stop(
      fraction,
      material.shade(slice.facing, 2.0 * fraction - 1.0, toward).css(),
    )
  }

  colors
}

pub fn trace_outline(pen: CanvasRenderingContext2D, corners: [Point]) {
  pen.begin_path()
  for corner in corners { pen.line_to(corner.x, corner.y) }
  pen.close_path()
}
