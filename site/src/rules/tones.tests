import ./patterns { Pattern }
import ./pitch
import ./samples { cast, drawn, extreme_rings, odd_bell, tube, worn }

// A tube of 30 cm radius and 3 cm wall has a hoop rate of 775,194 at two waves, and eight times
// that at three. Its links add (drag / density) * (2 * sin(pi / 130) / 0.02)^2.
test "a plain tube has the tones that can be worked out by hand" {
  links = drag / density * (100.0 * (tau / 260.0).sin()).powi(2)
  expect tone(tube(), :hum).hertz().is_near((775_194.0 + links).sqrt() / tau, 0.01)
  expect tone(tube(), :tierce).hertz().is_near((6_201_550.0 + links).sqrt() / tau, 0.01)
  expect kilograms(tube()).is_near(311.2, 0.1)
}

test "a bell of half the size rings an octave higher" {
  whole = tube()
  half = Bell {
    rings: whole.rings.map(ring => Ring {
      radius: ring.radius / 2,
      depth: ring.depth / 2,
      wall: ring.wall / 2,
    }),
  }

  for partial in Partial.all {
    expect (millihertz(half, partial) - 2 * millihertz(whole, partial)).abs() <= 1
  }
}

test "each tone changes direction as often as its name says" {
  for found in of(cast(each(Pattern.all))) {
    turns = List.filled_by(lip, i => Int(found.sways[i]) * found.sways[i + 1]).count(it => it < 0)
    expect turns == found.partial.still_rings
    expect found.sways[0] == 0 and found.sways.any(sway => sway.abs() == full_sway)
  }
}

test "any stack of rings has tones, and the hum is the lowest" (rings: List<Ring>) {
  found = of(odd_bell(rings))
  expect found[0].partial == :hum and found[0].millihertz > 0
}

test "so does a bell of the most extreme rings" {
  found = of(odd_bell([each(extreme_rings), each(extreme_rings), each(extreme_rings)]))
  expect found[0].partial == :hum and found[0].millihertz > 0
}

// Mending the turns would make even the wrong mode pass for the right one, so this looks before it.
test "the solver finds the right mode of any drawn bell, with no turn to mend" (seed: u32) {
  shaved = worn(drawn(seed) else return, seed)
  for partial in Partial.all {
    beads = as_chain(shaved, partial.waves)
    solved = chain.shape(beads, chain.rate(beads, partial.still_rings))
    expect tone(shaved, partial).sways[1..] == solved.map(to_sway)
  }
}

// In a true mode, the energy in the springs at full swing is that of the masses at full speed.
test "each tone of any drawn bell has the pitch that its sways imply" (seed: u32) {
  shaved = worn(drawn(seed) else return, seed)
  for found in of(shaved) {
    var strain = 0.0, inertia = 0.0
    for i, bead in as_chain(shaved, found.partial.waves) {
      (above, here) = (F64(found.sways[i]), F64(found.sways[i + 1]))
      strain += bead.spring * here * here + bead.link * (here - above).powi(2)
      inertia += bead.mass * here * here
    }

    expect found.hertz().is_near((strain / inertia).sqrt() / tau, 0.01)
  }
}

test "the church bell is a little sharp of A minor" {
  (partial, note) = each(
    (Partial.hum, "A3"),
    (Partial.prime, "A4"),
    (Partial.tierce, "C5"),
    (Partial.nominal, "A5"),
  )
  nearest = pitch.of(millihertz(cast(:church), partial))
  expect nearest.note() == note and nearest.cents > 5
}
