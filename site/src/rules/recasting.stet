// Casts a bell again in the size that gives another note. It keeps its tuning, unless whole microns
// are too coarse for it.
import ./bell { Bell }
import ./pitch
import ./resizing { Refusal }
import ./tones { Partial }
import ./true_bell

// C2 and C7, in semitones above C0.
pub const lowest_note = 24
pub const highest_note = 84
pub type Note = Int where lowest_note <= it <= highest_note

const tolerated_cents = 1.0

pub fn at(bell: Bell, note: Note) -> Bell fails Refusal uses nothing {
  claim if succeeds { cents_above(result, note).abs() <= 1.0 }
  claim if succeeds {
    result == bell or every partial: Partial {
      (true_bell.interval(result, partial) - true_bell.interval(bell, partial)).abs() <= 1.0
    }
  }

  claim if succeeds {
    result == bell or resizing.is_scaled_by(growth(bell, note), :nearest, bell, result)
  }

  // Asking again changes nothing, so it leaves no step to undo.
  claim if cents_above(bell, note).abs() <= 1.0 { succeeds and result == bell }

  if has_note(bell, note) { return bell }
  recast = resizing.resized(bell, growth(bell, note), :nearest)
  if not has_note(recast, note) or not keeps_tuning(bell, recast) { fail Refusal.too_thin }
  recast
}

// How far the hum is above the note.
fn cents_above(bell: Bell, note: Note) -> F64 {
  pitch.cents_above_note(tones.millihertz(bell, :hum), note)
}

fn has_note(bell: Bell, note: Note) -> Bool { cents_above(bell, note).abs() <= tolerated_cents }

fn growth(bell: Bell, note: Note) -> F64 { (cents_above(bell, note) / 1200.0).exp2() }

fn keeps_tuning(bell: Bell, recast: Bell) -> Bool {
  Partial.all.all(partial => {
    (true_bell.interval(recast, partial) - true_bell.interval(bell, partial)).abs()
      <= tolerated_cents
  })
}
