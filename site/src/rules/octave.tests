import ./bell { Cut }
import ./pitch
import ./samples { cast, drawn, tube }
import ./tones { Partial }

test "a large bell starts its scale, and a small one ends it" {
  expect of(cast(:church))?.map(pitch.name_of).join(" ") == "A3 B3 C♯4 D4 E4 F♯4 G♯4 A4"
  expect of(cast(:church))?.first() == cast(:church)
  expect of(cast(:lily))?.last() == cast(:lily)
}

test "every tone of each copy is within a tenth of a cent of its step" {
  bells = of(cast(:temple)) else panic("it can be scaled")
  for i, step in major_scale {
    for partial in Partial.all {
      (from, to) = (tones.millihertz(bells[0], partial), tones.millihertz(bells[i], partial))
      expect pitch.cents_between(from, to).is_near(100.0 * F64(step), 0.1)
    }
  }
}

test "a wall of one micron survives being halved" { expect of(tube(wall: 1))?.size == 8 }

fn shaved_until_refused(take bell: Bell, cut: Cut) -> Bell {
  loop { bell = bell.shaved(cut) else return bell }
}

// Its copies would be F2, G♯2, B2, C♯3, E3, G3, A3 and F3.
test "a bell whose lip hangs by a few microns isn't copied into wrong notes" {
  fresh = drawn(427) else panic("it can be cast")
  expect of(shaved_until_refused(fresh, Cut { ring: 31, brush: :fine })) is none
}
