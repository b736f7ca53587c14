// What's drawn over the painted bell.
import math { pi }
import /site/src/bench
import /site/src/lathe
import /site/src/picture/aiming
import /site/src/picture/section { Section, svg_points, tilt }
import /site/src/ringing
import /site/src/rules/bell { ring_count }
import /site/src/rules/curve { Point, point }
import /site/src/rules/striking { Spot }
import /site/src/rules/tones { Tone, full_sway }
import ./moving_bell { open_sweep }

const widest_halo = 34.0
const leftmost_label = -295.0
const brush_length = 84.0
const mallet_length = 81.0

// The mallet's handle points down and to the left.
const mallet_slant = point(-0.766, 0.643)

// The caption is below this.
const lowest_handle = 550.0

pub view Hanger(crown: Point) {
  <g class="hanger" transform="translate(0 {crown.y})">
    <line class="rope" y1={8.0 - crown.y} y2={-2.4 * crown.x}/>
    <line class="twist" y1={8.0 - crown.y} y2={-2.4 * crown.x}/>
    <g transform="scale({crown.x / 16.0})">
      <circle cy="-25" r="14"/>
      <path d="M-21 1 A21 4.5 0 0 0 21 1 Q19 -11 0 -12 Q-19 -11 -21 1"/>
      <path class="glint" d="M-13 -1 Q-12 -7 -5 -8 M-14 -26 A14 14 0 0 1 -5 -38"/>
    </g>
  </g>
}

pub view Mallet(wall: Section, spot: Spot, x: F64) {
  live head = aiming.on_front(wall, spot, x)
  live angle = handle_angle(@head, mallet_slant, mallet_length)

  <path class="aim" d={front_arc(wall, spot)}/>
  <g transform="translate({@head.x} {@head.y})">
    <g class="mallet" class.swung={ringing.last_blow == spot} key={ringing.times_rung}>
      <circle class="shock" r="12"/>
      <line x2={mallet_length * @angle.cos()} y2={mallet_length * @angle.sin()}/>
      <circle r="12"/>
    </g>
  </g>
}

// A halo on the left that's as wide as the tone moves the wall, and a line round each still point.
pub view Motion(wall: Section, tone: Tone) {
  live halo = List.filled_by(ring_count, i => {
    wall.beside(i, widest_halo * F64(tone.sways[i].abs()) / F64(full_sway))
  })

  <polygon class="halo" points={svg_points(curve.mirrored(wall.outer + @halo.reversed()))}/>
  for i, spot in ringing.still_points key i {
    edge = curve.along(wall.outer, spot.position())
    label_x = max(-edge.x - 52.0, leftmost_label)
    <g class="still">
      <path d={front_arc(wall, spot)}/>
      <path d="M{-edge.x} {edge.y} L{label_x} {edge.y - 22.0}"/>
      <text x={label_x - 6.0} y={edge.y - 20.0}>"still point"</text>
    </g>
  }
}

pub view BrushHead(wall: Section, ring: Int) {
  live tip = wall.inner[ring]
  live degrees = handle_angle(@tip, section.inward(wall.outer, ring), brush_length).to_degrees()

  <g
    class="brush"
    class.refused={lathe.was_refused}
    transform="translate({@tip.x} {@tip.y}) rotate({@degrees})"
  >
    <line class="handle" x1="30" x2={brush_length}/>
    for bristle in -4..=4 {
      <line class="bristle" x1={1 + bristle.abs()} y1={bristle * 4} x2="26" y2={bristle * 2}/>
    }
    <rect x="24" y="-11" width="12" height="22" rx="3"/>
  </g>
}

// The brush in the tuner's replay, which scrubs to and fro.
pub view BrushAtWork(wall: Section, ring: Int) {
  <g class="scrubbing"><BrushHead wall={wall} ring={ring}/></g>
}

// A handle points in its usual direction, or is lifted to the left to clear the caption.
fn handle_angle(tip: Point, usual: Point, length: F64) -> F64 {
  steepest = ((lowest_handle - tip.y) / length).clamp(-1.0, 1.0)
  if usual.y <= steepest { usual.y.atan2(usual.x) } else { pi - steepest.asin() }
}

// It stops short while the right of the bell is cut away.
fn front_arc(wall: Section, spot: Spot) -> Text {
  edge = curve.along(wall.outer, spot.position())
  end = aiming.on_front(wall, spot, if bench.is_open { edge.x * open_sweep.cos() } else { edge.x })
  "M{-edge.x} {edge.y} A{edge.x} {edge.x * tilt} 0 0 0 {end.x} {end.y}"
}
