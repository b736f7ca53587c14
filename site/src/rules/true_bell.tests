import ./bell { Cut, ring_count }
import ./patterns { Pattern }
import ./samples { after_passes, cast, hand_tuned_bell }

fn figures(bell: Bell) -> List<F64> { Goal.all.map(goal => goal.figure(bell)) }

test "no pattern is true as it's cast" {
  expect figures(cast(:church)) == [-10.0, -19.0, -5.0]
  expect figures(cast(:temple)) == [-144.0, 112.0, 275.0]
  expect figures(cast(:lily)) == [-53.0, -192.0, -290.0]
  expect not is_true(cast(each(Pattern.all)))
}

test "seven passes make the church bell true, and six don't" {
  nearly = after_passes(cast(:church), Cut { ring: 14, brush: :coarse }, 6)
  expect figures(nearly) == [0.0, 0.0, 15.0] and not is_true(nearly)
  expect figures(hand_tuned_bell()) == [2.0, -5.0, 1.0] and is_true(hand_tuned_bell())
}

test "the furthest tone may be sharp or flat" {
  expect [Pattern.church, :temple, :bowl, :lily].map(pattern => furthest(cast(pattern)))
    == [Goal.tierce, :nominal, :prime, :nominal]
}

// A ratio of 1.003182 is five and a half cents, and 2.378414 is an octave and a minor third.
fn sounds_true(bell: Bell) -> Bool {
  hum = F64(tones.millihertz(bell, :hum))
  [(Partial.prime, 2.0), (Partial.tierce, 2.378414), (Partial.nominal, 4.0)].all(
    ((partial, ratio)) => {
      1.0 / 1.003182 < F64(tones.millihertz(bell, partial)) / (hum * ratio) < 1.003182
    }
  )
}

test "a bell is true exactly when its pitches are in the right ratios, as it's shaved out of true" {
  cut = Cut { ring: each(0..ring_count), brush: :fine }
  for passes in 0..16 {
    shaved = after_passes(hand_tuned_bell(), cut, passes)
    expect is_true(shaved) == sounds_true(shaved)
  }
}
