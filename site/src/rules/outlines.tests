// What's cast from a stroke that has two sides, or a line across its mouth.
import ./bell { Bell }
import ./curve { Point, point }
import ./samples
import ./tones { kilograms }

// As a hand draws, there's a point every 8 units or so between the corners.
fn traced(corners: [Point]) -> List<Point> {
  var stroke: List<Point> = [corners[0]]
  for i in 1..corners.size {
    leg = corners[i - 1..=i]
    steps = ((leg[1] - leg[0]).length() / 8.0).round().to_int_clamped(1, 1_000)
    stroke.extend(curve.resampled(leg, steps + 1)[1..steps])
    stroke.push(leg[1])
  }

  stroke
}

fn cast_through(corners: [(Int, Int)], is_backward: Bool = false) -> Bell {
  stroke = traced(corners.map(((x, y)) => point(F64(x), F64(y))))
  samples.cast_stroke(if is_backward { stroke.reversed() } else { stroke })
}

fn hum(bell: Bell) -> F64 { tones.of(bell)[0].hertz() }

test "a cowbell whose flat top drops a little has no lid" {
  is_backward = each(false, true)
  cowbell =
    cast_through([(-200, 450), (-140, 150), (140, 152), (200, 450)], is_backward: is_backward)
  expect 580.0 <= kilograms(cowbell) <= 605.0 and 182.0 <= hum(cowbell) <= 185.0
  lopsided =
    cast_through([(-200, 450), (-140, 150), (140, 156), (200, 453)], is_backward: is_backward)
  expect 570.0 <= kilograms(lopsided) <= 610.0 and 180.0 <= hum(lopsided) <= 186.0
}

test "a closed outline whose bottom line sinks a little has an open mouth" {
  closed = cast_through(
    [(0, 120), (90, 130), (120, 250), (200, 450), (-200, 460), (-120, 250), (-90, 130), (0, 121)],
    is_backward: each(false, true),
  )
  expect 490.0 <= kilograms(closed) <= 525.0 and 206.0 <= hum(closed) <= 215.0
}

test "so has one side with such a line" {
  half = cast_through(
    [(0, 120), (90, 130), (120, 250), (200, 450), (0, 452)],
    is_backward: each(false, true),
  )
  expect 490.0 <= kilograms(half) <= 510.0 and 212.0 <= hum(half) <= 215.0
}

fn expect_near(bell: Bell, weight: F64, hertz: F64) {
  expect kilograms(bell).is_near(weight, 3.0) and hum(bell).is_near(hertz, 0.5)
}

test "a wall that curls in, an undercut waist and a brim are all part of the bell" {
  curled = cast_through([(0, 120), (120, 160), (200, 300), (170, 400), (110, 460)])
  expect_near(curled, 594.0, 218.3)
  undercut = cast_through([(0, 120), (160, 150), (170, 280), (60, 290), (70, 400), (180, 470)])
  expect_near(undercut, 576.0, 278.5)
  expect_near(cast_through([(0, 120), (90, 130), (120, 440), (260, 450)]), 802.0, 245.3)
  expect_near(samples.cast(:church), 609.0, 224.2)
}
