// The few seconds in which a stroke is spun into a mold, filled, and broken out.
import math { tau }
import /site/src/bench
import /site/src/picture/light
import /site/src/picture/mold { Mold }
import /site/src/picture/section { Camera, Section }
import /site/src/picture/solid { Solid }
import /site/src/rules/bell { Bell }
import /site/src/rules/curve { ease }
import /site/src/sound/speaker { Speaker }
import ../frames
import ./bronze { Bronze }

table Phase | start: F64 | end: F64 | caption: Str {
  spinning  | 0.0        | 1.1      | "Spinning the mold…"
  pouring   | 1.1        | 1.8      | "Pouring the bronze…"
  cracking  | 1.8        | 3.2      | "Cracking the mold away…"
}

pub view Casting(bell: Bell, crown_y: F64) {
  var seconds = 0.0
  live phase = Phase.all.first_where(phase => @seconds < phase.end) else Phase.cracking
  live progress = (@seconds - @phase.start) / (@phase.end - @phase.start)
  live wall = Section(bell, camera(bell, crown_y, ease(@seconds, 0.5, Phase.pouring.end)))

  task play {
    await frames.animate(Phase.cracking.end, elapsed => @seconds = elapsed)
    bench.finish_casting()
  }

  task make_noise {
    restart on @phase

    if @phase == :pouring { Speaker.play(:noise(:pour)) }
    if @phase == :cracking { Speaker.play(:noise(:crack)) }
  }

  live solid = match @phase {
    :spinning => Solid { wall: @wall, material: light.clay, swept: tau * ease(@progress, 0.0, 1.0) }
    else => Solid { wall: @wall, material: light.hot_bronze(1.0 - ease(@progress, 0.15, 1.0)) }
  }

  live mold: Mold? = match @phase {
    :spinning => none
    :pouring => Mold { glow: @progress, fallen: 0.0 }
    :cracking => Mold { glow: 1.0 - ease(@progress, 0.0, 0.5), fallen: @progress }
  }

  <Bronze solid={@solid} mold={@mold}/>
  <p class="caption" role="status">{@phase.caption}</p>
}

// Glides from where the bell was drawn to where it will hang.
fn camera(bell: Bell, crown_y: F64, fraction: F64) -> Camera {
  Camera { crown_y } * (1.0 - fraction) + Camera.fitting(bell) * fraction
}
