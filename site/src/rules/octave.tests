import ./bell { Cut, Ring, lip, ring_count }
import ./patterns { Pattern }
import ./pitch
import ./samples { cast, drawn, tube }
import ./tones { Partial }

test "a large bell starts its scale, and a small one ends it" {
  expect of(cast(:church))?.map(pitch.name_of).join(" ") == "A3 B3 C♯4 D4 E4 F♯4 G♯4 A4"
  expect of(cast(:church))?.first() == cast(:church)
  expect of(cast(:lily))?.last() == cast(:lily)
}

test "every tone of each copy is within a tenth of a cent of its step" {
  bells = of(cast(:temple)) else panic("it can be scaled")
  for i, step in major_scale {
    for partial in Partial.all {
      (from, to) = (tones.millihertz(bells[0], partial), tones.millihertz(bells[i], partial))
      expect pitch.cents_between(from, to).is_near(100.0 * F64(step), 0.1)
    }
  }
}

test "a copy's lengths are rounded up" {
  expect cast(:church).rings[lip] == Ring { radius: 438_000, depth: 706_000, wall: 45_098 }
  b3 = of(cast(:church))?.get(1) else panic("it can be scaled")
  expect b3.rings[lip] == Ring { radius: 390_214, depth: 628_975, wall: 40_178 }
}

test "a wall of one micron survives being halved" { expect of(tube(wall: 1))?.size == 8 }

fn shaved_until_refused(take bell: Bell, cut: Cut) -> Bell {
  loop { bell = bell.shaved(cut) else return bell }
}

// Its copies would be F2, G♯2, B2, C♯3, E3, G3, A3 and F3.
test "a bell whose lip hangs by a few microns isn't copied into wrong notes" {
  fresh = drawn(427) else panic("it can be cast")
  expect of(shaved_until_refused(fresh, Cut { ring: 31, brush: :fine })) is none
}

fn expect_true_scale(bell: Bell) {
  bells = of(bell) else panic("it has no scale")
  own_step = if bells[0] == bell { 0 } else { 12 }
  for i, step in [0, 2, 4, 5, 7, 9, 11, 12] {
    for partial in Partial.all {
      (from, to) = (tones.millihertz(bell, partial), tones.millihertz(bells[i], partial))
      expect pitch.cents_between(from, to).is_near(100.0 * F64(step - own_step), 20.0)
    }
  }
}

test "any scale is in tune, and only a wall of foil has none" (seed: u32) {
  fresh = drawn(seed) else return
  expect_true_scale(fresh)

  // A thin wall matters most by the lip.
  for ring in [Int(seed) % ring_count, 30, 31] {
    bell = shaved_until_refused(fresh, Cut { ring, brush: :fine })
    if of(bell) is not none or bell.rings.all(it => it.wall >= 200) { expect_true_scale(bell) }
  }
}

test "a pattern still has its scale after the fine brush has done its worst at any one ring" {
  cut = Cut { ring: each(0..ring_count), brush: :fine }
  expect_true_scale(shaved_until_refused(cast(each(Pattern.all)), cut))
}
