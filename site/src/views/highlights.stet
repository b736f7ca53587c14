// Shows where shaving would move the chosen tone.
import /site/src/picture/section { Section }
import /site/src/rules/bell { ring_count }
import /site/src/rules/brush_advice { Advice }

const longest_bar = 48.0
const bar_gap = 10.0

// There's a bar beside each ring, as long as a cut there would move the tone.
pub view Highlights(wall: Section, advice: Advice) {
  <g class="bars">
    for ring in 0..ring_count {
      foot = wall.beside(ring, bar_gap)
      if advice.strength(ring) is some(strength) {
        tip = wall.beside(ring, bar_gap + longest_bar * strength.abs())
        <line
          class.raises={strength > 0.0}
          class.best={advice.best == ring}
          opacity={0.2 + 0.8 * strength.abs().sqrt()}
          x1={foot.x}
          y1={foot.y}
          x2={tip.x}
          y2={tip.y}
        />
      } else {
        <circle class="too-thin" cx={foot.x} cy={foot.y} r="4"/>
      }
    }
  </g>
  if advice.best is some(ring) {
    end = wall.beside(ring, longest_bar + 2.0 * bar_gap)
    <text x={end.x + 4.0} y={end.y}>"most"</text>
  }
}
