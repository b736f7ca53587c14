import ./pitch
import ./samples { cast, tube }
import ./tones { Partial }

test "a large bell starts its scale, and a small one ends it" {
  expect of(cast(:church))?.map(pitch.name_of).join(" ") == "A3 B3 C♯4 D4 E4 F♯4 G♯4 A4"
  expect of(cast(:church))?.first() == cast(:church)
  expect of(cast(:lily))?.last() == cast(:lily)
}

test "every tone of each copy is within a tenth of a cent of its step" {
  bells = of(cast(:temple)) else panic("it can be scaled")
  for i, step in major_scale {
    for partial in Partial.all {
      (from, to) = (tones.millihertz(bells[0], partial), tones.millihertz(bells[i], partial))
      expect pitch.cents_between(from, to).is_near(100.0 * F64(step), 0.1)
    }
  }
}

test "a wall of one micron survives being halved" { expect of(tube(wall: 1))?.size == 8 }
