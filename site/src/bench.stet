// The bell that's being worked on.
import ./rules/bell { Bell, lip }
import ./rules/curve { Point }
import ./rules/founding
import ./rules/striking { Spot }
import ./rules/tones { Tone }
import ./sound/speaker { Speaker }

// While there's none, the page shows the sheet to draw on.
pub var bell: Bell? = none

// While the bell is still in its mold, this is where on the sheet its crown was drawn.
pub var casting_at: F64? = none

pub var last_blow: Spot? = none
pub var times_rung = 0

pub live chord: List<Tone> = if @bell is some(bell) { tones.of(bell) } else { [] }

pub fn cast(stroke: [Point]) {
  made = founding.cast(stroke)
  put(made.bell)
  @casting_at = made.crown_y
}

pub fn finish_casting() {
  @casting_at = none
  strike(Spot.on_ring(lip))
}

pub fn put(next: Bell?) {
  @bell = next
  @casting_at = none
  @last_blow = none
}

pub fn strike(spot: Spot) {
  @last_blow = spot
  @times_rung += 1
  Speaker.play(:noise(:knock))
  Speaker.play(:ring(:bench, striking.voices(@chord, spot)))
}
