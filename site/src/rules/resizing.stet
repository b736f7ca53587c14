// Scales every length of a bell alike, which moves all of its tones alike.
import ./bell { Bell, Radius, Ring, Wall, largest_depth, largest_radius }

pub const widest = 2 * largest_radius
pub const tallest = largest_depth

// Lengths are whole microns. Recasting takes the nearest, which keeps the tuning best. A scale
// rounds up, so that the thinnest wall is still a wall.
pub type Rounding = nearest | up

// The sizes are those that it would have had, in microns. Only a bell that was saved by hand can
// come out with a wall that's too thick.
pub type Refusal = too_large(width: Int, height: Int) | too_thin | too_thick

pub fn resized(bell: Bell, factor: F64, rounding: Rounding) -> Bell fails Refusal {
  claim if succeeds { is_scaled_by(factor, rounding, bell, result) }

  // In a bell that was saved by hand, the lip may not be the lowest ring.
  lowest = bell.rings.map(ring => ring.depth).max() else panic("a bell has rings")
  width = 2 * scaled(bell.widest_radius(), factor, rounding)
  height = scaled(lowest, factor, rounding)
  if width > widest or height > tallest { fail Refusal.too_large(width, height) }

  var rings = List<Ring>()
  for ring in bell.rings {
    rings.push(Ring {
      radius: Radius.of(scaled(ring.radius, factor, rounding)) else fail Refusal.too_thin,
      depth: scaled(ring.depth, factor, rounding),
      wall: Wall.of(scaled(ring.wall, factor, rounding))
        else fail if factor < 1.0 { Refusal.too_thin } else { Refusal.too_thick },
    })
  }

  Bell { rings }
}

fn scaled(microns: Int, factor: F64, rounding: Rounding) -> Int {
  exact = F64(microns) * factor
  match rounding {
    :nearest => exact.round().to_int_clamped()
    :up => exact.ceil().to_int_clamped()
  }
}

pub spec fn is_scaled_by(factor: F64, rounding: Rounding, before: Bell, after: Bell) -> Bool {
  every i, ring in before.rings {
    after.rings[i].radius == scaled(ring.radius, factor, rounding)
      and after.rings[i].depth == scaled(ring.depth, factor, rounding)
      and after.rings[i].wall == scaled(ring.wall, factor, rounding)
  }
}
