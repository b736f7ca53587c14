// Casts a bell again in the size that gives another note. Scaling a bell moves all of its tones
// alike, so it keeps its tuning, unless whole microns are too coarse for it.
import ./bell { Bell, Depth, Radius, Ring, Wall }
import ./pitch
import ./tones { Partial }
import ./true_bell

// C2 and C7, in semitones above C0.
pub const lowest_note = 24
pub const highest_note = 84
pub type Note = Int where lowest_note <= it <= highest_note

const tolerated_cents = 1.0

// The sizes are those that it would have had, in microns. Only a bell that was saved by hand can
// come out with a wall that's too thick.
pub type Refusal = too_large(width: Int, height: Int) | too_thin | too_thick

pub const widest = 1_400_000
pub const tallest = 1_100_000

pub fn at(bell: Bell, note: Note) -> Bell fails Refusal uses nothing {
  claim if succeeds { cents_above(result, note).abs() <= 1.0 }
  claim if succeeds {
    result == bell or every partial: Partial {
      (true_bell.interval(result, partial) - true_bell.interval(bell, partial)).abs() <= 1.0
    }
  }

  claim if succeeds {
    result == bell or is_scaled_by(growth(bell, note), bell, result)
  }

  // Asking again changes nothing, so it leaves no step to undo.
  claim if cents_above(bell, note).abs() <= 1.0 { succeeds and result == bell }

  if has_note(bell, note) { return bell }
  recast = resized(bell, growth(bell, note))
  if not has_note(recast, note) or not keeps_tuning(bell, recast) { fail Refusal.too_thin }
  recast
}

// How far the hum is above the note.
fn cents_above(bell: Bell, note: Note) -> F64 {
  pitch.cents_above_note(tones.millihertz(bell, :hum), note)
}

fn has_note(bell: Bell, note: Note) -> Bool { cents_above(bell, note).abs() <= tolerated_cents }

fn growth(bell: Bell, note: Note) -> F64 { (cents_above(bell, note) / 1200.0).exp2() }

fn keeps_tuning(bell: Bell, recast: Bell) -> Bool {
  Partial.all.all(partial => {
    (true_bell.interval(recast, partial) - true_bell.interval(bell, partial)).abs()
      <= tolerated_cents
  })
}

spec fn is_scaled_by(factor: F64, before: Bell, after: Bell) -> Bool {
  every i, ring in before.rings {
    after.rings[i].radius == scaled(ring.radius, factor)
      and after.rings[i].depth == scaled(ring.depth, factor)
      and after.rings[i].wall == scaled(ring.wall, factor)
  }
}

fn resized(bell: Bell, factor: F64) -> Bell fails Refusal {
  claim if succeeds { is_scaled_by(factor, bell, result) }

  // In a bell that was saved by hand, the lip may not be the lowest ring.
  lowest = bell.rings.map(ring => ring.depth).max() else panic("a bell has rings")
  (width, height) = (2 * scaled(bell.widest_radius(), factor), scaled(lowest, factor))
  if width > widest or height > tallest { fail Refusal.too_large(width, height) }

  var rings = List<Ring>()
  for ring in bell.rings {
    rings.push(Ring {
      radius: Radius.of(scaled(ring.radius, factor)) else fail Refusal.too_thin,
      depth: scaled(ring.depth, factor),
      wall: Wall.of(scaled(ring.wall, factor))
        else fail if factor < 1.0 { Refusal.too_thin } else { Refusal.too_thick },
    })
  }

  Bell { rings }
}

fn scaled(microns: Int, factor: F64) -> Int { (F64(microns) * factor).round().to_int_clamped() }
