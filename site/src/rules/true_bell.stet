// What a true bell is. It goes by the intervals above the hum, whatever the hum's own pitch.
import ./bell { Bell, Cut }
import ./pitch
import ./tones { Partial }

pub const tolerated_cents = 5

// The tones that make a bell true, and how many cents above the hum each should be.
pub table Goal | partial: Partial | cents: Int {
  prime        | :prime           | 1200
  tierce       | :tierce          | 1500
  nominal      | :nominal         | 2400
}

// How many cents a tone is above the hum.
pub fn interval(bell: Bell, partial: Partial) -> F64 {
  pitch.cents_between(tones.millihertz(bell, :hum), tones.millihertz(bell, partial))
}

// How many cents sharp of true the tone is.
pub fn Goal.miss(self, bell: Bell) -> F64 { interval(bell, @partial) - F64(@cents) }

// The same in whole cents, as the page shows it.
pub fn Goal.figure(self, bell: Bell) -> F64 { @miss(bell).round() }

pub fn Goal.is_met_by(self, bell: Bell) -> Bool { is_tolerated(@miss(bell)) }

fn is_tolerated(miss: F64) -> Bool {
  claim result == (-5.5 < miss < 5.5)

  miss.round().abs() <= F64(tolerated_cents)
}

pub fn is_true(bell: Bell) -> Bool uses nothing {
  claim never panics
  claim result
    == (is_near(bell, :prime, 1200.0)
      and is_near(bell, :tierce, 1500.0)
      and is_near(bell, :nominal, 2400.0))

  Goal.all.all(goal => goal.is_met_by(bell))
}

pub fn furthest(bell: Bell) -> Goal {
  Goal.all.max_by(goal => goal.miss(bell).abs()) else panic("there are three goals")
}

// Whether a cut would take the tone across true, or off it. A cut that's refused takes it nowhere.
pub fn Goal.is_passed_by(self, bell: Bell, cut: Cut) -> Bool {
  claim if bell.shaved(cut) is some(after) {
    (from, to) = (@miss(bell), @miss(after))
    result == (to < 0.0 <= from or from <= 0.0 < to)
  } else {
    not result
  }

  after = bell.shaved(cut) else return false
  passes_zero(@miss(bell), @miss(after))
}

fn passes_zero(from: F64, to: F64) -> Bool {
  if to < 0.0 { from >= 0.0 } else { to > 0.0 and from <= 0.0 }
}

// A brush may land exactly on true, and mustn't slide on from there.
expect not passes_zero(1.0, 0.0) and passes_zero(0.0, -1.0) and passes_zero(0.0, 1.0)

// It rounds to no more than five cents from the interval.
spec fn is_near(bell: Bell, partial: Partial, cents: F64) -> Bool {
  above_hum = pitch.cents_between(tones.millihertz(bell, :hum), tones.millihertz(bell, partial))
  -5.5 < above_hum - cents < 5.5
}
