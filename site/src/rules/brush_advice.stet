// Finds where the brush would move a tone most. The model is quick enough to try every cut, so the
// advice is just what the brush will do, and not an estimate.
import ./bell { Bell, Brush, Cut, RingIndex, ring_count }
import ./tones { Partial }

// How many millihertz a cut would add to a tone, or none if it would be refused.
pub fn shift(bell: Bell, partial: Partial, cut: Cut) -> Int? {
  claim never panics
  claim (result is none) == bell.is_pierced_by(cut)
  claim if bell.shaved(cut) is some(shaved) and result is some(added) {
    tones.millihertz(bell, partial) + added == tones.millihertz(shaved, partial)
  }

  after = try bell.shaved(cut)
  tones.millihertz(after, partial) - tones.millihertz(bell, partial)
}

// `shifts` has one entry for each ring. `best` is none when there's nowhere left to cut.
pub data Advice { shifts: List<Int?>, best: RingIndex? }

pub fn advise(bell: Bell, partial: Partial, brush: Brush) -> Advice {
  claim never panics
  claim terminates
  claim result.shifts.size == ring_count
  claim every ring in 0..ring_count {
    result.shifts[ring] == shift(bell, partial, Cut { ring, brush })
  }

  claim is_largest(result.shifts, result.best)

  // Following the advice never gets anyone a refusal.
  claim if result.best is some(ring) { not bell.is_pierced_by(Cut { ring, brush }) }

  shifts = List.filled_by(ring_count, ring => shift(bell, partial, Cut { ring, brush }))
  Advice { best: largest(shifts), shifts }
}

spec fn is_largest(shifts: [Int?], best: RingIndex?) -> Bool {
  ring = best else return every other in shifts { other is none }
  most = shifts[ring] else return false
  every other in shifts {
    if other is some(size) { size.abs() <= most.abs() }
  }
}

fn largest(shifts: [Int?]) -> RingIndex? {
  require shifts.size == ring_count
  claim is_largest(shifts, result)

  var best: RingIndex? = none
  var most = -1
  for ring, entry in shifts {
    invariant if best is some(at) {
      shifts[at] is some(size) and size.abs() == most
    } else {
      most == -1
    }

    // No ring so far moves the tone further than the best one.
    invariant every other in shifts[..ring] {
      if other is some(size) { size.abs() <= most }
    }

    if entry is some(size) and size.abs() > most { (best, most) = (ring, size.abs()) }
  }

  best
}

// A ring's shift beside the best one's, from -1, which lowers the tone most, to 1.
pub fn Advice.strength(self, ring: RingIndex) -> F64? {
  here = try @shifts[ring]
  most = try @shifts[try @best]
  if most == 0 { 0.0 } else { F64(here) / F64(most.abs()) }
}
