// The bell that's being worked on.
import ./rules/bell { Bell }
import ./rules/curve { Point }
import ./rules/founding
import ./rules/striking { Spot }
import ./rules/tones { Tone }
import ./sound/speaker { Speaker }

// While there's none, the page shows the sheet to draw on.
pub var bell: Bell? = none
pub var last_blow: Spot? = none
pub var times_rung = 0

pub live chord: List<Tone> = if @bell is some(bell) { tones.of(bell) } else { [] }

pub fn cast(stroke: [Point]) { put(founding.cast(stroke).bell) }

pub fn put(next: Bell?) {
  @bell = next
  @last_blow = none
}

pub fn strike(spot: Spot) {
  @last_blow = spot
  @times_rung += 1
  Speaker.play(:noise(:knock))
  Speaker.play(:ring(:bench, striking.voices(@chord, spot)))
}
