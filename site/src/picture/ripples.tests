import /site/src/rules/curve
import /site/src/rules/samples { cast }
import /site/src/rules/striking

test "a tone's ripple moves the wall, but not at its still point, and ends" {
  prime = tones.tone(cast(:church), :prime)
  sounding = [Sounding { tone: prime, loudness: full_sway }]
  ripple = after(0.1, sounding)[0]
  expect curve.value_at(ripple.swings, 14.0).abs() > 10.0
  expect curve.value_at(ripple.swings, striking.still_points(prime)[1].position()).abs() < 1e-9
  expect after(lasting_seconds, sounding).is_empty()
}
