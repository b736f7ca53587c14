// The tones of a bell. Each ring is a springy hoop that bends into a number of waves, and drags its
// neighbors along. So for each number of waves, the bell is a chain of masses and springs.
import math { tau }
import ./bell { Bell, Ring, lip, meters, ring_count }
import ./chain { Bead }
import ./turning

// Bell bronze, in kilograms per cubic meter and in pascals.
const density = 8_600.0
const elasticity = 1.0e11

// How stiffly one ring drags the next. It's chosen so that a church bell's outline gives roughly a
// church bell's chord.
const drag = 1.3e9

// The ways of vibrating that are modeled, under the names that bell founders give them. `waves` go
// round the bell, and `still_rings` are the heights below the crown where it doesn't move.
pub table Partial | label: Str   | waves: Int | still_rings: Int {
  hum             | "Hum"        | 2          | 0
  prime           | "Prime"      | 2          | 1
  tierce          | "Tierce"     | 3          | 0
  quint           | "Quint"      | 3          | 1
  nominal         | "Nominal"    | 4          | 0
  undeciem        | "Undeciem"   | 3          | 2
  deciem          | "Deciem"     | 4          | 1
  superquint      | "Superquint" | 5          | 0
}

pub const full_sway = 1_000_000

// How far a ring moves in a tone, and which way. The ring that moves most has `full_sway`.
pub type Sway = Int where -full_sway <= it <= full_sway
pub type Sways = List<Sway> where it.size == ring_count

pub data Tone { key partial: Partial, millihertz: Int, sways: Sways }

pub fn Tone.hertz(self) -> F64 { F64(@millihertz) / 1000.0 }

pub fn of(bell: Bell) -> List<Tone> uses nothing {
  claim never panics
  claim terminates
  claim every i in 1..result.size { result[i - 1].millihertz <= result[i].millihertz }
  claim result.size == Partial.all.size
  claim every partial: Partial { result.has(tone(bell, partial)) }
  claim every found in result { found == tone(bell, found.partial) }

  Partial.all.map(partial => tone(bell, partial)).sorted_by(found => found.millihertz)
}

pub proof fn same_profile_same_tones(first: Bell, second: Bell) {
  claim if first.rings == second.rings { of(first) == of(second) }
}

pub fn tone(bell: Bell, partial: Partial) -> Tone {
  claim never panics
  claim result.partial == partial and result.millihertz == millihertz(bell, partial)
  claim turning.only_crown_is_still(result.sways)
  claim turning.count_turns(result.sways) == partial.still_rings

  beads = as_chain(bell, partial.waves)
  rate = chain.rate(beads, partial.still_rings)
  crown: List<Sway> = [0]
  Tone {
    partial,
    millihertz: to_millihertz(rate),
    sways: turning.with_turns(crown + chain.shape(beads, rate).map(to_sway), partial.still_rings),
  }
}

pub fn millihertz(bell: Bell, partial: Partial) -> Int {
  claim never panics
  claim result >= 0

  to_millihertz(chain.rate(as_chain(bell, partial.waves), partial.still_rings))
}

pub fn kilograms(bell: Bell) -> F64 {
  var total = 0.0
  for i in 0..lip { total += mass(bell.rings[i], bell.rings[i + 1]) }
  total
}

// The crown is the chain's support, and each other ring is a bead.
fn as_chain(bell: Bell, waves: Int) -> List<Bead> {
  require 2 <= waves <= 5
  claim result.size == lip
  claim every bead in result { chain.is_in_range(bead) }

  List.filled_by(lip, i => {
    (above, ring) = (bell.rings[i], bell.rings[i + 1])
    Bead {
      mass: mass(above, ring),
      spring: mass(above, ring) * hoop_rate(ring, waves),
      link: link(above, ring),
    }
  })
}

// Hoppe's formula for the squared angular frequency of a lone hoop.
fn hoop_rate(ring: Ring, waves: Int) -> F64 {
  require 2 <= waves <= 5
  claim 0.0 <= result <= 3e19

  squared = F64(waves * waves)
  stoutness = meters(ring.wall) / (meters(ring.radius) * meters(ring.radius))
  bending = squared * (squared - 1.0) * (squared - 1.0) / (squared + 1.0)
  elasticity / (12.0 * density) * stoutness * stoutness * bending
}

fn mass(above: Ring, ring: Ring) -> F64 {
  claim 1e-9 <= result <= 1.3e4

  density * face_area(ring) * span(above, ring)
}

// Half of a link is in each ring, so it's about as weak as the thinner one.
fn link(above: Ring, ring: Ring) -> F64 {
  claim 0.0 <= result <= 1e14

  2.0 * drag / (span(above, ring) * (1.0 / face_area(above) + 1.0 / face_area(ring)))
}

fn face_area(ring: Ring) -> F64 {
  claim 6e-9 <= result <= 1.0

  tau * meters(ring.radius) * meters(ring.wall)
}

// The distance along the wall. Two rings in one place count as a tenth of a millimeter apart.
fn span(above: Ring, ring: Ring) -> F64 {
  claim 1e-4 <= result <= 1.4

  (out, down) = (meters(ring.radius - above.radius), meters(ring.depth - above.depth))
  max((out * out + down * down).sqrt(), 1e-4)
}

fn to_millihertz(rate: F64) -> Int {
  (rate.sqrt() / tau * 1000.0).round().to_int() else panic("a bell's rate is finite")
}

// This rounds away from zero, so that a ring that barely moves isn't taken for a still one.
fn to_sway(motion: F64) -> Sway {
  size = (motion.abs() * F64(full_sway)).ceil().to_int_clamped(1, full_sway)
  if motion < 0.0 { -size } else { size }
}
