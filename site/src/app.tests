import test_tabs { css, open_tab, wait }

with test_tabs

test "a pattern is painted in bronze" {
  tab = open_tab("/")
  tab.click("Church bell")
  wait(1s)
  box = tab.bounding_box(css("canvas"))
  middle = tab.color_at(css("canvas"), box.width / 2.0, box.height / 2.0)
  expect middle.a == 255 and middle.r > middle.g > middle.b
  expect tab.color_at(css("canvas"), 5.0, box.height / 2.0).a == 0
}
