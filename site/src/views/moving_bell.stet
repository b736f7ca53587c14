// The finished bell, which quivers when it rings, and opens when a tone is chosen.
import math { tau }
import /site/src/bench
import /site/src/lathe
import /site/src/picture/ripples
import /site/src/picture/section { Section }
import /site/src/picture/solid { Solid }
import /site/src/ringing
import /site/src/rules/bell { ring_count }
import /site/src/rules/curve
import ../frames
import ./bronze { Bronze }

pub const open_sweep = 0.73 * tau
const opening_seconds = 0.4

pub view MovingBell(wall: Section) {
  var seconds_rung = 0.0
  var swept = tau
  live wanted_sweep = if bench.is_open { open_sweep } else { tau }
  live highlights = List.filled_by(ring_count, ring => lathe.advice?.strength(ring) else 0.0)
  live bends = ripples.after(@seconds_rung, ringing.sounding)

  task quiver {
    restart on ringing.times_rung

    await frames.animate(ripples.lasting_seconds, elapsed => @seconds_rung = elapsed)
  }

  task open_or_close {
    restart on @wanted_sweep

    left_to_go = @wanted_sweep - @swept
    await frames.animate(opening_seconds, elapsed => {
      @swept = @wanted_sweep - left_to_go * (1.0 - curve.ease(elapsed, 0.0, opening_seconds))
    })
  }

  <Bronze solid={Solid { wall, swept: @swept, ripples: @bends, highlights: @highlights }}/>
}
