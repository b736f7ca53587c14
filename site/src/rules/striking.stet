// A blow wakes each tone by as much as that tone moves the spot that's struck.
import json { Json }
import ./bell { Bell, RingIndex, lip, ring_count }
import ./tones { Partial, Tone, full_sway }
import ./turning

pub type Share = Int where 0 <= it <= 2 * full_sway

// Where a bell is struck, which is `part / whole` of the way from one ring to the next. It's an
// exact fraction so that a still point can be hit exactly, and not just nearly.
pub data Spot { ring: RingIndex, part: Share, whole: Share }
  where ring < lip and part <= whole and whole > 0

pub Spot is Json

pub fn Spot.on_ring(ring: RingIndex) -> Spot {
  claim result.ring * result.whole + result.part == ring * result.whole

  if ring == lip {
    Spot { ring: lip - 1, part: 1, whole: 1 }
  } else {
    Spot { ring, part: 0, whole: 1 }
  }
}

// How many rings down from the crown it is.
pub fn Spot.position(self) -> F64 { F64(@ring) + F64(@part) / F64(@whole) }

// The wall runs straight between two rings, so it's still where their sways cancel.
spec fn is_still(tone: Tone, spot: Spot) -> Bool {
  above = tone.sways[spot.ring]
  below = tone.sways[spot.ring + 1]
  above * spot.whole == (above - below) * spot.part
}

// From 0, which is silence, to `full_sway`.
pub fn loudness(tone: Tone, spot: Spot) -> Int {
  claim 0 <= result <= full_sway
  claim (result == 0) == is_still(tone, spot)
  claim never panics

  // It's how far the wall moves there, rounded up.
  spec above = tone.sways[spot.ring]
  spec moved = (above * spot.whole + (tone.sways[spot.ring + 1] - above) * spot.part).abs()
  claim (result - 1) * spot.whole < moved <= result * spot.whole

  from_above: Int = tone.sways[spot.ring] * (spot.whole - spot.part)
  from_below: Int = tone.sways[spot.ring + 1] * spot.part
  (from_above + from_below).abs().ceil_div(spot.whole)
}

// From the crown down. The crown itself is held, so it's the first for every tone.
pub fn still_points(tone: Tone) -> List<Spot> {
  claim never panics
  claim every spot in result { loudness(tone, spot) == 0 }
  claim every ring in 0..lip {
    if tone.sways[ring] == 0 or tone.sways[ring] * tone.sways[ring + 1] < 0 {
      any spot in result { spot.ring == ring }
    }
  }

  claim every i in 1..result.size { result[i - 1].ring < result[i].ring }
  claim if turning.only_crown_is_still(tone.sways) {
    result.first() == Spot.on_ring(0) and result.size == 1 + turning.count_turns(tone.sways)
  }

  var spots = List<Spot>()
  for ring in 0..lip {
    invariant if turning.only_crown_is_still(tone.sways) and ring > 0 {
      spots.first() == Spot.on_ring(0)
        and spots.size
          == 1 + range_list(1, ring).count(done => turning.turns_below(tone.sways, done))
    }

    (above, below) = (Int(tone.sways[ring]), Int(tone.sways[ring + 1]))
    if above == 0 {
      spots.push(Spot.on_ring(ring))
    } else if above * below < 0 {
      spots.push(Spot { ring, part: above.abs(), whole: above.abs() + below.abs() })
    }
  }

  spots
}

pub proof fn a_tone_has_the_still_points_of_its_name(bell: Bell) {
  claim every tone in tones.of(bell) {
    still_points(tone).first() == Spot.on_ring(0)
      and still_points(tone).size == 1 + tone.partial.still_rings
  }

  // The solver reads that table too, so this says it again from the names alone.
  claim every tone in tones.of(bell) {
    still_points(tone).size == match tone.partial {
      :hum | :tierce | :nominal | :superquint => 1
      :prime | :quint | :deciem => 2
      :undeciem => 3
    }
  }
}

pub proof fn a_blow_on_the_crown_wakes_nothing(bell: Bell) {
  claim voices(tones.of(bell), Spot.on_ring(0)).is_empty()
}

// So a tone that's missing from a blow is always explained by a mark.
pub proof fn a_tone_is_only_silent_at_its_still_points(bell: Bell, partial: Partial, spot: Spot) {
  spec tone = tones.tone(bell, partial)
  claim if loudness(tone, spot) == 0 {
    any still in still_points(tone) {
      still.ring == spot.ring and still.part * spot.whole == spot.part * still.whole
    }
  }
}

// Where to strike for the most sound that still has the lowest tone in it. That's the lip of an
// ordinary bell, but one with a narrow waist may only hum higher up. The page's notice calls it
// the bell's "usual place".
pub fn usual_spot(tones: [Tone]) -> Spot {
  require 1 <= tones.size <= Partial.all.size
  claim never panics
  claim if any sway in tones[0].sways { sway != 0 } { not is_still(tones[0], result) }

  // It's also loud enough to hear, which isn't so of every spot that moves.
  claim if any sway in tones[0].sways { sway.abs() == full_sway } {
    8 * loudness(tones[0], result) >= full_sway
  }

  rings = List.filled_by(ring_count, ring => RingIndex(ring))
  best = rings.max_by(
    ring => Int(tones[0].sways[ring]).abs() * tones.sum(tone => Int(tone.sways[ring]).abs())
  )
  Spot.on_ring(best else panic("a bell has rings"))
}

// Where the row strikes a bell: where it was last struck, unless that would lose its note.
pub fn hung_spot(tones: [Tone], last_blow: Spot?) -> Spot {
  require 1 <= tones.size <= Partial.all.size
  claim never panics
  claim if last_blow is some(spot) and 8 * loudness(tones[0], spot) >= full_sway {
    result == spot
  } else {
    result == usual_spot(tones)
  }

  // Whatever the last blow was, the bell's note is loud enough to hear.
  claim if any sway in tones[0].sways { sway.abs() == full_sway } {
    8 * loudness(tones[0], result) >= full_sway
  }

  if last_blow is some(spot) and loudness(tones[0], spot) >= full_sway / 8 { return spot }
  usual_spot(tones)
}

pub proof fn a_hung_bell_is_never_mute(bell: Bell, last_blow: Spot?) {
  spec chord = tones.of(bell)
  claim any voice in voices(chord, hung_spot(chord, last_blow)) {
    voice.millihertz == chord[0].millihertz
  }
}

// One tone, as it's handed to the synthesizer.
pub data Voice { millihertz: Int, loudness: Int }

// All that sounds after a blow.
pub fn voices(tones: [Tone], spot: Spot) -> List<Voice> {
  claim never panics

  // Each tone that moves there has one voice, at its own pitch and loudness, and there's no other.
  claim result == tones
    .filter(tone => not is_still(tone, spot))
    .map(tone => Voice { millihertz: tone.millihertz, loudness: loudness(tone, spot) })

  claim every voice in result { 0 < voice.loudness <= full_sway }

  var woken = List<Voice>()
  for tone in tones {
    voice = Voice { millihertz: tone.millihertz, loudness: loudness(tone, spot) }
    if voice.loudness > 0 { woken.push(voice) }
  }

  woken
}
