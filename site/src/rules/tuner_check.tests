import ./curve { point }
import ./patterns { Pattern }
import ./recasting
import ./samples {
  cast, cast_stroke, drawn, extreme_rings, odd_bell, sketched_church_bell, tube, worn,
}
import ./tones { Partial }

// Makes the passes by hand, and listens to the pitches themselves. A ratio of 1.001735 is 3 cents.
fn expect_promises_kept(bell: Bell, found: Way) {
  var by_hand = bell
  for cut in found.passes { by_hand = by_hand.shaved(cut) else panic("refused") }
  expect by_hand == found.after
  for i, ring in by_hand.rings { expect F64(ring.wall) >= 0.5 * F64(bell.rings[i].wall) }
  hum = F64(tones.millihertz(by_hand, :hum))
  for (partial, ratio) in [
    (Partial.prime, 2.0),
    (Partial.tierce, 2.378414),
    (Partial.nominal, 4.0),
  ] {
    expect 1.0 / 1.001735 < F64(tones.millihertz(by_hand, partial)) / (hum * ratio) < 1.001735
  }
}

test "three of the patterns can be tuned" {
  pattern = cast(each(Pattern.church, :temple, :lily))
  expect_promises_kept(pattern, find_way(pattern) else panic("no way was found"))
}

test "the bowl can't" { expect find_way(cast(:bowl)) is none }

test "two drawings of a church bell can" {
  (corners, figures) = each(
    (
      [(22, 99), (87, 105), (127, 148), (140, 246), (160, 354), (177, 434), (224, 473)],
      [-106, 35, 65],
    ),
    (
      [(19, 111), (103, 116), (119, 153), (123, 259), (156, 384), (208, 473), (254, 517)],
      [87, -76, -82],
    ),
  )
  drawing = cast_stroke(corners.map(((x, y)) => point(F64(x), F64(y))))
  expect Goal.all.map(goal => goal.figure(drawing)) == figures.map(cents => F64(cents))
  expect_promises_kept(drawing, find_way(drawing) else panic("no way was found"))
}

test "so can nine in ten sketches of one" {
  set_time_limit(120s)
  expect List.filled_by(50, sketched_church_bell).count(sketch => find_way(sketch) is not none)
    >= 45
}

// The search never proposes these, so they're put to the check by hand.
test "passes are turned down if they leave a tone 5 cents out, or would pierce the wall" {
  by_hand = List.filled(6, Cut { ring: 14, brush: :coarse }) + [Cut { ring: 31, brush: :coarse }]
  expect true_bell.is_true(shaved_by(cast(:church), by_hand) else panic("refused"))
  expect checked(cast(:church), by_hand) is none
  expect checked(tube(wall: 200), [Cut { ring: 9, brush: :fine }]) is none
}

test "whatever the bell, the search ends, and any way that it finds keeps the promises" (seed: u8) {
  set_time_limit(120s)
  shaved = worn(drawn(seed) else sketched_church_bell(seed), seed)
  if find_way(shaved) is some(found) { expect_promises_kept(shaved, found) }
}

test "it ends on the most extreme bells too, and finds no way" {
  set_time_limit(120s)
  expect find_way(odd_bell([each(extreme_rings), each(extreme_rings)])) is none
}

test "the church bell can be tuned at every note that it can be recast at" {
  set_time_limit(120s)
  recast = recasting.at(cast(:church), each(38..=84)) catch _ { panic("it fits from D3 up") }
  expect_promises_kept(recast, find_way(recast) else panic("no way was found"))
}
