import test_tabs
import ./visitor { arrive, cast, paint_at }

with test_tabs

test "a pattern is painted in bronze" {
  tab = arrive()
  cast(tab)
  middle = paint_at(tab, 0.0, 300.0)
  expect middle.a == 255 and middle.r > middle.g > 2 * middle.b
  expect paint_at(tab, -390.0, 300.0).a == 0
}
