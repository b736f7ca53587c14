// How a ringing bell is bent, far larger and slower than in life.
import math { tau }
import /site/src/rules/tones { Tone, full_sway }

pub const lasting_seconds = 3.5
const widest_swing = 15.0

// One tone's bending at one moment. `swings` says how far each ring is pushed out.
pub data Ripple { waves: Int, swings: List<F64> }

pub data Sounding { tone: Tone, loudness: Int }

pub fn after(seconds: F64, sounding: [Sounding]) -> List<Ripple> {
  if seconds >= lasting_seconds { return [] }

  // Several tones share out the swing, so that the bell keeps its shape.
  total = max(full_sway, sounding.sum(it => it.loudness))
  swing = widest_swing * (1.0 - seconds / lasting_seconds).powi(2)
  sounding.map(it => {
    phase = tau * seconds * 0.11 * min(it.tone.hertz(), 3_000.0).sqrt()
    size = swing * phase.sin() * F64(it.loudness) / F64(total)
    Ripple {
      waves: it.tone.partial.waves,
      swings: it.tone.sways.map(sway => size * F64(sway) / F64(full_sway)),
    }
  })
}
