// Paints a bell on a canvas, as a stack of thin shaded bands. An angle goes round the axis from the
// right of the picture, by way of the back.
import browser
import math { pi, tau }
import /site/src/rules/bell { RingIndex, lip, ring_count }
import /site/src/rules/curve { Point, point }
import ./light { Material }
import ./ripples { Ripple }
import ./section { Section, tilt }

const slices_per_ring = 5
const gradient_stops = 22

// The angle by which the front overlaps the back.
const seam = 0.05

// The slices that have a raised wire round them, which is only for show.
const wires = [42, 46, 128, 132, 150]

// `swept` is the angle that the bell goes round to. Short of a full turn, its inside shows.
pub data Solid {
  wall: Section,
  material: Material = light.bronze,
  swept: F64 = tau,
  ripples: List<Ripple> = [],
  highlights: List<F64> = List.filled(ring_count, 0.0),
}

// One level of a face, `position` rings below the crown. `facing` points away from the axis.
data Slice { position: F64, edge: Point, facing: Point }

pub fn Solid.paint(self, pen: CanvasRenderingContext2D) {
  (outside, inside) = (with_wires(slices(@wall.outer)), slices(@wall.inner))
  colors = outside.map(slice => gradient(pen, slice.edge.x, slice.facing, @material))
  @paint_bands(pen, outside, colors, 0.0, min(@swept, pi))
  if @swept < tau {
    @paint_hollow(pen, inside)
    @paint_cut(pen, @profile(outside + inside.reversed(), 0.0), 0.0)
  }

  if @swept > pi { @paint_bands(pen, outside, colors, pi - seam, @swept) }

  // The sweep's leading edge only faces the viewer while it's on the left.
  if @swept.cos() < 0.0 { @paint_cut(pen, @near_edge(outside, inside), @swept) }
}

// At a flared lip the inner face ends below the outer one. The underside between them isn't
// painted, so this edge stops level with the outer face, or it would hang there as a spike.
fn Solid.near_edge(self, outside: [Slice], inside: [Slice]) -> List<Point> {
  outer = @profile(outside, @swept)
  lowest = outer.map(point => point.y).max() else panic("a face has slices")
  outer + @profile(inside.reversed(), @swept).map(it => point(it.x, min(it.y, lowest)))
}

// The ring that `paint` leaves showing at a point on the inside of an open bell, right of the axis.
// The empty mouth counts as the lip. It's none on the cut edge, and wherever the inside isn't.
pub fn Solid.ring_inside_at(self, point: Point) -> RingIndex? {
  (outside, inside) = (slices(@wall.outer), slices(@wall.inner))
  if curve.encloses(@profile(outside + inside.reversed(), 0.0), point) { return none }
  if @far_ring_at(inside, point) is some(ring) { return ring }

  // Under a lip that turns inward, the outer face shows past the end of the inner one. It also
  // shows beside the hanger, but that's the crown, and not the inside.
  if point.y < @wall.inner[0].y { return none }
  if @far_ring_at(outside, point) is some(ring) { return ring }
  if @is_seen_through(inside, point) or @is_seen_through(outside, point) { lip } else { none }
}

fn Solid.is_seen_through(self, face: [Slice], point: Point) -> Bool {
  curve.encloses(@opening(face), point)
}

// Where bands overlap, the one that's nearest the crown is painted on top.
fn Solid.far_ring_at(self, face: [Slice], point: Point) -> RingIndex? {
  if not @is_seen_through(face, point) { return none }
  top = try @bands(face, 0.0, pi).find_where(band => curve.encloses(band, point))
  (top + slices_per_ring / 2) / slices_per_ring
}

fn Solid.paint_hollow(self, pen: CanvasRenderingContext2D, inside: [Slice]) {
  colors = inside.map(slice => {
    material = @material.in_shadow().highlighted(curve.value_at(@highlights, slice.position))
    gradient(pen, slice.edge.x, slice.facing * -1.0, material)
  })

  pen.save()
  trace_outline(pen, @opening(inside))
  pen.clip()
  @paint_bands(pen, inside, colors, 0.0, min(@swept, pi))
  pen.restore()
}

fn Solid.paint_cut(self, pen: CanvasRenderingContext2D, outline: [Point], angle: F64) {
  pen.fill_style = (@material.where_cut() * (0.4 + 0.6 * angle.cos().abs())).css()
  trace_outline(pen, outline)
  pen.fill()
}

fn slices(face: [Point]) -> List<Slice> {
  List.filled_by(lip * slices_per_ring + 1, i => {
    position = F64(i) / F64(slices_per_ring)
    (above, below) = (max(position - 0.5, 0.0), min(position + 0.5, F64(lip)))
    downward = (curve.along(face, below) - curve.along(face, above)).normalize_or_zero()
    Slice { position, edge: curve.along(face, position), facing: point(downward.y, -downward.x) }
  })
}

// A wire is a slice that catches the light, over one that's in its shadow.
fn with_wires(take face: List<Slice>) -> List<Slice> {
  for i in wires {
    face[i].facing = (face[i].facing + point(0.0, -0.3)).normalize_or_zero()
    face[i + 1].facing = point(0.9, 0.44)
  }

  face
}

// The view is from above, so painting upward lets each band hide what it should.
fn Solid.paint_bands(
  self,
  pen: CanvasRenderingContext2D,
  face: [Slice],
  colors: [CanvasGradient],
  from: F64,
  to: F64,
) {
  for i, band in reverse @bands(face, from, to) {
    pen.fill_style = colors[i]
    trace_outline(pen, band)
    pen.fill()
  }
}

// The outline of the band below each slice. A band reaches under the one above, which leaves no
// seam between them.
fn Solid.bands(self, face: [Slice], from: F64, to: F64) -> List<List<Point>> {
  steps = ((to - from) * 9.0).ceil().to_int_clamped(1, 60)
  angles = List.filled_by(steps + 1, i => curve.mix(from, to, F64(i) / F64(steps)))
  arcs = face.map(slice => angles.map(angle => @turned(slice, angle)))
  List.filled_by(face.size - 1, i => arcs[i + 1] + arcs[max(i - 1, 0)].reversed())
}

// The outline of a face that's cut down the middle, through which its far side is seen.
fn Solid.opening(self, face: [Slice]) -> List<Point> {
  @profile(face, 0.0) + @profile(face, pi).reversed()
}

fn Solid.profile(self, face: [Slice], angle: F64) -> List<Point> {
  face.map(slice => @turned(slice, angle))
}

fn Solid.turned(self, slice: Slice, angle: F64) -> Point {
  var radius = slice.edge.x
  for ripple in @ripples {
    radius += curve.value_at(ripple.swings, slice.position) * (F64(ripple.waves) * angle).cos()
  }

  point(radius * angle.cos(), slice.edge.y - tilt * radius * angle.sin())
}

fn gradient(
  pen: CanvasRenderingContext2D,
  radius: F64,
  facing: Point,
  material: Material,
) -> CanvasGradient {
  colors = pen.create_linear_gradient(-radius, 0, radius, 0)
  for stop in 0..=gradient_stops {
    fraction = F64(stop) / F64(gradient_stops)
    colors.add_color_stop(fraction, material.shade(facing, 2.0 * fraction - 1.0).css())
  }

  colors
}

pub fn trace_outline(pen: CanvasRenderingContext2D, corners: [Point]) {
  pen.begin_path()
  for corner in corners { pen.line_to(corner.x, corner.y) }
  pen.close_path()
}
