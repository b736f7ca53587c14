import test_tabs { css }
import ./visitor { aim_by_keys, arrive, cast, cast_at_once, paint_at }

with test_tabs

test "a pattern is painted in bronze" {
  tab = arrive()
  cast(tab)
  middle = paint_at(tab, 0.0, 300.0)
  expect middle.a == 255 and middle.r > middle.g > 2 * middle.b
  expect paint_at(tab, -390.0, 300.0).a == 0
}

test "the help opens and closes" {
  tab = arrive()
  tab.click("How it works")
  expect tab.is_visible("Stop tuning")
  tab.click("Close")
  expect not tab.is_visible("Stop tuning")
}

test "it fits a phone" {
  tab = arrive()
  tab.resize(360, 740)
  cast(tab)
  tab.click("Hang a scale")
  expect not tab.overflows_horizontally(css("html"))
  cast(tab, pattern: "Bowl")
  tab.click(css("#tone-deciem"))
  expect not tab.overflows_horizontally(css("html, .tone"))
}

test "it survives someone who presses things at random" {
  set_time_limit(120s)
  tab = arrive()
  cast(tab)
  tab.run_random_steps(60)
}

test "the near edge of the open bell ends at the lip" {
  set_time_limit(120s)
  tab = cast_at_once(each("Church bell", "Lily"))
  tab.click(css("#tone-hum"))

  // The front of the lip is at 530, and the edge is about 25 left of the axis there.
  expect paint_at(tab, -30.0, 526.0).a == 255
  for x in -32..=-16 by 2 { expect paint_at(tab, F64(x), 533.0).a == 0 }
}

test "the brush at the lily's lip is clear of the caption, on any screen" {
  set_time_limit(120s)
  tab = cast_at_once("Lily")
  tab.click(css("#tone-nominal"))
  aim_by_keys(tab, 0)
  for (width, height) in [(1280, 800), (1280, 600), (900, 700), (600, 900), (320, 640)] {
    tab.resize(width, height)
    (handle, words) = (tab.bounding_box(css(".handle")), tab.bounding_box(css(".caption")))
    expect handle.y + handle.height < words.y
    below = tab.bounding_box(css(if width < 896 { "aside" } else { "#row-title" }))
    expect words.y + words.height <= below.y
  }
}

test "the mallet at the front of the lily's lip is clear of the caption, on any screen" {
  set_time_limit(120s)
  tab = cast_at_once("Lily")
  for (width, height) in [(1280, 800), (1280, 600), (900, 700), (600, 900), (320, 640)] {
    tab.resize(width, height)
    for x in [-100.0, 0.0, 100.0] {
      tab.point_at(css("#bell"), x, 535.0)
      (handle, words) = (tab.bounding_box(css(".mallet line")), tab.bounding_box(css(".caption")))
      expect handle.y + handle.height < words.y
    }
  }
}
