// Finds how a chain of masses vibrates. Each has a spring of its own, and a link to the one above
// it. The first is linked to a support that doesn't move.
//
// This only adds, subtracts, multiplies and divides, which every browser does alike.

pub data Bead { mass: F64, spring: F64, link: F64 }

const halvings = 80
pub const fastest_rate = 1e33

// These ranges hold any bell's beads, and keep the search for a rate from overflowing.
pub spec fn is_in_range(bead: Bead) -> Bool {
  1e-9 <= bead.mass <= 1e5 and 0.0 <= bead.spring <= 4e23 and 0.0 <= bead.link <= 1e14
}

// The squared angular frequency of the mode that has `order` slower ones.
pub fn rate(chain: [Bead], order: Int) -> F64 {
  claim if chain.all(is_in_range) { 0.0 <= result <= fastest_rate }

  var low = 0.0, high = rate_ceiling(chain)
  for _ in 0..halvings {
    invariant if chain.all(is_in_range) {
      0.0 <= low <= fastest_rate and 0.0 <= high <= fastest_rate
    }

    middle = (low + high) / 2.0

    // There's a negative pivot for each mode that's slower than the rate being tried.
    slower_modes = pivots_down(chain, middle).count(pivot => pivot < 0.0)
    if slower_modes > order { high = middle } else { low = middle }
  }

  high
}

// How far each bead moves in the mode that has this rate, where the farthest moves by 1 or -1.
pub fn shape(chain: [Bead], rate: F64) -> List<F64> {
  claim result.size == chain.size

  down = pivots_down(chain, rate)
  up = pivots_up(chain, rate)

  // Working outward from the liveliest bead keeps rounding errors from growing.
  beads = List.filled_by(chain.size, i => i)
  start = beads.min_by(i => (down[i] + up[i] - net_stiffness(chain, i, rate)).abs()) else return []
  var motion = List.filled(chain.size, 1.0)
  for i in reverse 0..start { motion[i] = motion[i + 1] * chain[i + 1].link / down[i] }
  for i in start + 1..chain.size { motion[i] = motion[i - 1] * chain[i].link / up[i] }

  farthest = motion.map(distance => distance.abs()).max() else panic("the chain has a bead")
  motion.map(distance => distance / farthest)
}

// No mode is faster than this, by Gershgorin's theorem.
fn rate_ceiling(chain: [Bead]) -> F64 {
  claim if chain.all(is_in_range) { 0.0 <= result <= fastest_rate }

  var ceiling = 0.0
  for i, bead in chain {
    invariant if chain.all(is_in_range) { 0.0 <= ceiling <= fastest_rate }

    ceiling = max(ceiling, 2.0 * net_stiffness(chain, i, 0.0) / bead.mass)
  }

  ceiling
}

// How hard a bead resists being shaken at this rate, while its neighbors are held.
fn net_stiffness(chain: [Bead], i: Int, rate: F64) -> F64 {
  link_below = chain.get(i + 1)?.link else 0.0
  chain[i].spring + chain[i].link + link_below - rate * chain[i].mass
}

// The same for each bead, while all those above it are free to follow.
fn pivots_down(chain: [Bead], rate: F64) -> List<F64> {
  var pivots = List<F64>()
  for i, bead in chain {
    give = if i == 0 { 0.0 } else { bead.link * bead.link / pivots[i - 1] }
    pivots.push(nonzero(net_stiffness(chain, i, rate) - give))
  }

  pivots
}

// The same, while all those below it are.
fn pivots_up(chain: [Bead], rate: F64) -> List<F64> {
  var pivots = List.filled(chain.size, 0.0)
  for i in reverse 0..chain.size {
    give = if chain.get(i + 1) is some(below) {
      below.link * below.link / pivots[i + 1]
    } else {
      0.0
    }

    pivots[i] = nonzero(net_stiffness(chain, i, rate) - give)
  }

  pivots
}

fn nonzero(pivot: F64) -> F64 {
  if pivot == 0.0 { 1e-30 } else { pivot }
}
