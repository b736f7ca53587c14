import /site/src/rules/samples { tube }
import ./section { Camera }

// Its radius is 150, and its rings are 10 apart from y = 100.
fn tube_wall() -> Section { Section(tube(), Camera { crown_y: 100.0 }) }

test "a ring is lower on the screen in the middle than at the edge" {
  expect spot_under(tube_wall(), point(-150.0, 205.0))?.position() == 10.5
  expect spot_under(tube_wall(), point(0.0, 230.5))?.position() == 10.5
}

test "the mallet reaches a little past the bell" {
  expect spot_under(tube_wall(), point(170.0, 440.0))?.position() == 32.0
  expect spot_under(tube_wall(), point(190.0, 200.0)) is none
}

test "a still point draws the mallet only when it's close" {
  still = Spot { ring: 10, part: 1, whole: 3 }
  expect spot_under(tube_wall(), point(-150.0, 210.0), still_points: [still]) == still
  expect spot_under(tube_wall(), point(-150.0, 215.0), still_points: [still])?.position() == 11.5
}

test "the brush finds a ring from inside the right half, but not from the left or from afar" {
  // By the axis, the far side of a ring is 23 higher than its cut edge.
  expect ring_under(tube_wall(), point(5.0, 203.0)) == 12
  expect ring_under(tube_wall(), point(5.0, 177.0)) == 10
  expect ring_under(tube_wall(), point(140.0, 203.0)) == 10
  expect ring_under(tube_wall(), point(200.0, 207.0)) == 11
  expect ring_under(tube_wall(), point(-5.0, 203.0)) is none
  expect ring_under(tube_wall(), point(230.0, 203.0)) is none
  expect ring_under(tube_wall(), point(100.0, 520.0)) is none
}
