import test_tabs { css }
import ./visitor { arrive, cast, paint_at }

with test_tabs

test "a pattern is painted in bronze" {
  tab = arrive()
  cast(tab)
  middle = paint_at(tab, 0.0, 300.0)
  expect middle.a == 255 and middle.r > middle.g > 2 * middle.b
  expect paint_at(tab, -390.0, 300.0).a == 0
}

test "the help opens and closes" {
  tab = arrive()
  tab.click("How it works")
  expect tab.is_visible("Stop tuning")
  tab.click("Close")
  expect not tab.is_visible("Stop tuning")
}

test "it fits a phone" {
  tab = arrive()
  tab.resize(360, 740)
  cast(tab)
  tab.click("Hang a scale")
  expect not tab.overflows_horizontally(css("html"))
  cast(tab, pattern: "Bowl")
  tab.click(css("#tone-deciem"))
  expect not tab.overflows_horizontally(css("html, .tone"))
}

test "it survives someone who presses things at random" {
  set_time_limit(120s)
  tab = arrive()
  cast(tab)
  tab.run_random_steps(60)
}
