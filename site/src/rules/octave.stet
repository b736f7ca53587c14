// Copies one bell in eight sizes, each of which keeps its tuning.
import ./bell { Bell }
import ./pitch
import ./resizing
import ./tones { Partial }

const major_scale = [0, 2, 4, 5, 7, 9, 11, 12]
pub const size = major_scale.size
const tolerated_cents = 20.0

// A major scale, from low to high. The bell is the lowest note, unless it's small enough to be cast
// at twice its size, and then it's the highest. It's none if a copy can't be cast in tune.
pub fn of(bell: Bell) -> List<Bell>? {
  claim if result is some(scale) { scale.size == 8 }

  lowest = if transposed(bell, -12) is none { 0 } else { -12 }
  var bells = List<Bell>()
  for step in major_scale {
    next = try transposed(bell, lowest + step)
    if not is_in_tune(bell, next, lowest + step) { return none }
    bells.push(next)
  }

  bells
}

// Lengths are whole microns, so a wall that's been shaved to foil can't be scaled truly.
fn is_in_tune(bell: Bell, other: Bell, semitones: Int) -> Bool {
  Partial.all.all(partial => {
    cents = pitch.cents_between(tones.millihertz(bell, partial), tones.millihertz(other, partial))
    (cents - 100.0 * F64(semitones)).abs() <= tolerated_cents
  })
}

// It's none if the copy would be too large or too small to cast.
fn transposed(bell: Bell, semitones: Int) -> Bell? {
  factor = (F64(-semitones) / 12.0).exp2()
  resizing.resized(bell, factor, :up) catch _ { return none }
}
