// Bells for the other tests to work on.
import random
import ./bell { Bell, Cut, Radius, Ring, Wall, ring_count }
import ./curve { Point, point }
import ./founding
import ./patterns { Pattern }

// A straight tube that's 64 cm long.
pub fn tube(radius: Radius = 300_000, wall: Wall = 30_000) -> Bell {
  Bell { rings: List.filled_by(ring_count, i => Ring { radius, depth: i * 20_000, wall }) }
}

// A tube with any rings at all in place of its own, as in a saved bell that was edited by hand.
pub fn odd_bell(rings: [Ring]) -> Bell {
  if rings.is_empty() { return tube() }
  Bell { rings: List.filled_by(ring_count, i => rings[i * rings.size / ring_count]) }
}

pub fn cast(pattern: Pattern) -> Bell { cast_stroke(pattern.stroke()) }

// A random stroke's bell, or none if that stroke is refused.
pub fn drawn(seed: Int) -> Bell? {
  var dice = random.new(seed)
  heights = List.filled_by(2 + dice.below(7), _ => 60.0 + 480.0 * dice.float()).sorted()
  made = founding.cast(heights.map(y => point(340.0 * dice.float(), y))) catch _ { return none }
  made.bell
}

// Holds a coarse brush on up to four rings, each for as long as it likes.
pub fn worn(take bell: Bell, seed: Int) -> Bell {
  var dice = random.new(seed)
  for _ in 0..dice.below(5) {
    cut = Cut { ring: dice.below(ring_count), brush: :coarse }
    for _ in 0..dice.below(50) { bell = bell.shaved(cut) else break }
  }

  bell
}

// The eight rings whose every length is the least or the most that a saved bell may have.
pub const extreme_rings = List.filled_by(8, i => Ring {
  radius: if i % 2 == 0 { 1_000 } else { 700_000 },
  depth: if i / 2 % 2 == 0 { 0 } else { 1_100_000 },
  wall: if i / 4 == 0 { 1 } else { 200_000 },
})

pub fn after_passes(take bell: Bell, cut: Cut, passes: Int) -> Bell {
  for _ in 0..passes { bell = bell.shaved(cut) else panic("refused") }
  bell
}

// The church bell, tuned by hand. Its tierce is only just true.
pub fn hand_tuned_bell() -> Bell {
  nearly = after_passes(cast(:church), Cut { ring: 14, brush: :coarse }, 6)
  after_passes(nearly, Cut { ring: 31, brush: :coarse }, 1)
}

// A church bell as a hand might draw it: up to a fifth wider or taller than the pattern, or as much
// less, and with each corner up to 15 units astray.
pub fn sketched_church_bell(seed: Int) -> Bell {
  var dice = random.new(seed)
  (wide, tall) = (0.8 + 0.4 * dice.float(), 0.8 + 0.4 * dice.float())
  corners = [(16, 120), (83, 126), (111, 156), (121, 254), (147, 357), (171, 433), (219, 473)]
  cast_stroke(corners.map(((x, y)) => {
    astray = point(30.0 * dice.float() - 15.0, 30.0 * dice.float() - 15.0)
    point(F64(x) * wide, 300.0 + F64(y - 300) * tall) + astray
  }))
}

pub fn cast_stroke(stroke: [Point]) -> Bell {
  (founding.cast(stroke) catch _ { panic("the stroke has no flaw") }).bell
}
