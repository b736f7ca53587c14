// The crown, and then eight rings for each of these sways.
fn stretches(sways: [Sway]) -> Sways {
  List.filled_by(ring_count, ring => Sway(if ring == 0 { 0 } else { sways[(ring - 1) / 8] }))
}

test "a spare turn is dropped where the wall barely moves" {
  expect with_turns(stretches([900, -800, -1, 1]), 1) == stretches([900, -800, -1, -1])
  expect with_turns(stretches([1, -1, -800, 900]), 1) == stretches([1, 1, 800, -900])
}

test "a missing turn is added where the wall barely moves" {
  var sways = stretches([900, 900, 800, 800])
  (sways[16], sways[17]) = (1, 2)
  expect with_turns(sways, 1)[15..19] == [900, 1, -2, -800]
}
