import ./bell { Cut, Ring, lip }
import ./patterns { Pattern }
import ./samples { after_passes, cast, drawn, extreme_rings, odd_bell, tube, worn }
import ./tuner_check

const a3 = 45

fn hertz(bell: Bell, partial: Partial) -> F64 { F64(tones.millihertz(bell, partial)) / 1000.0 }

fn hertz_of(note: Note) -> F64 { 220.0 * (F64(note - a3) / 12.0).exp2() }

// A ratio of 1.000578 is one cent.
fn is_within_a_cent(ratio: F64) -> Bool { 1.0 / 1.000578 < ratio < 1.000578 }

// Half a micron is about a cent in a wall of a millimeter. And the model holds two rings a tenth of
// a millimeter apart at any size, so a bell that has two in one place can't be scaled truly.
fn has_fine_detail(bell: Bell, factor: F64) -> Bool {
  bell.rings.any(ring => F64(min(Int(ring.wall), ring.radius)) * factor < 1_000.0)
    or bell.rings[0] == bell.rings[1]
}

// It goes by how much lower the note is, and shares nothing with the code but the tones.
fn expect_recast_or_rightly_refused(bell: Bell, note: Note) {
  factor = hertz(bell, :hum) / hertz_of(note)
  is_too_large = bell.rings.any(
    ring => F64(ring.radius) * factor > 700_000.5 or F64(ring.depth) * factor > 1_100_000.5
  )
  recast = at(bell, note) catch refusal {
    expect (refusal is :too_large(_, _)) == is_too_large
    if refusal == :too_thin { expect has_fine_detail(bell, factor) }
    return
  }

  expect is_within_a_cent(hertz(recast, :hum) / hertz_of(note))
  for partial in Partial.all {
    interval = hertz(recast, partial) / hertz(recast, :hum)
    expect is_within_a_cent(interval / (hertz(bell, partial) / hertz(bell, :hum)))
  }

  expect at(recast, note) == recast
  if recast == bell { return }
  for i, ring in recast.rings {
    expect F64(ring.radius).is_near(F64(bell.rings[i].radius) * factor, 0.501)
    expect F64(ring.depth).is_near(F64(bell.rings[i].depth) * factor, 0.501)
    expect F64(ring.wall).is_near(F64(bell.rings[i].wall) * factor, 0.501)
  }
}

test "the notes are C2 to C7" {
  expect [lowest_note, a3, highest_note].map(note => pitch.note_name(note)) == ["C2", "A3", "C7"]
}

test "lengths are rounded to the nearest micron" {
  a4 = at(cast(:church), a3 + 12)
  expect a4.rings[lip] == Ring { radius: 223_199, depth: 359_768, wall: 22_981 }
}

test "a drawn and shaved bell is only refused if it would be too large or thin" (
  seed: u32,
  note: Note,
) {
  expect_recast_or_rightly_refused(worn(drawn(seed) else return, seed), note)
}

test "each pattern, tuned if it can be, has every note that it's not too large for" {
  pattern = cast(each(Pattern.all))
  bell = tuner_check.find_way(pattern)?.after else pattern
  for note in lowest_note..=highest_note {
    expect_recast_or_rightly_refused(bell, note)
    recast = at(bell, note) catch :too_large(_, _) { continue }
    expect true_bell.is_true(recast) == true_bell.is_true(bell)
  }
}

test "a tall bell can be too tall alone, and a wide one too wide" {
  expect at(cast(:temple), 36) fails :too_large(..=1_400_000, 1_100_001..)
  expect at(cast(:bowl), 33) fails :too_large(1_400_001.., ..=1_100_000)
}

test "a wall of 0.3 mm keeps its tuning even at C7, but one of 3 microns is too thin" {
  thin = after_passes(cast(:church), Cut { ring: 20, brush: :coarse }, 29)
  expect at(thin, highest_note) succeeds

  // A few notes up, the wall would be rounded too far, and at C7 to nothing.
  var foil = cast(:church)
  foil.rings[31].wall = 3
  expect at(foil, pitch.of(tones.millihertz(foil, :hum)).semitones + 3) fails :too_thin
  expect at(foil, highest_note) fails :too_thin
}

test "a bell that was saved by hand is recast or refused, and never panics" {
  odd = odd_bell([each(extreme_rings), each(extreme_rings)])
  for note in [lowest_note, a3, highest_note] { expect_recast_or_rightly_refused(odd, note) }
}

test "such a bell's wall may come out too thick" {
  stout = tube(wall: 200_000)
  expect at(stout, pitch.of(tones.millihertz(stout, :hum)).semitones - 1) fails :too_thick
}
