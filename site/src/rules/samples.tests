// Bells for the other tests to work on.
import ./bell { Bell, Radius, Ring, Wall, ring_count }
import ./founding
import ./patterns { Pattern }

// A straight tube that's 64 cm long.
pub fn tube(radius: Radius = 300_000, wall: Wall = 30_000) -> Bell {
  Bell { rings: List.filled_by(ring_count, i => Ring { radius, depth: i * 20_000, wall }) }
}

// A tube with any rings at all in place of its own, as in a saved bell that was edited by hand.
pub fn odd_bell(rings: [Ring]) -> Bell {
  if rings.is_empty() { return tube() }
  Bell { rings: List.filled_by(ring_count, i => rings[i * rings.size / ring_count]) }
}

pub fn cast(pattern: Pattern) -> Bell {
  (founding.cast(pattern.stroke()) catch _ { panic("a pattern has no flaw") }).bell
}
