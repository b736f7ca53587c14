import test_tabs { becomes_true, css, wait }
import ./visitor { arrive, caption, draw, paint_at, start_drawing }

with test_tabs

test "a stroke is shown with its mirror image, and is cast when it's let go" {
  tab = arrive()
  start_drawing(tab, [(20.0, 100.0), (200.0, 400.0)])
  expect caption(tab) == "Let go to cast it."
  expect tab.attribute(css(".drawn .ink"), "points") == "20.0,100.0 200.0,400.0"
  expect tab.attribute(css(".drawn .mirror"), "points") == "-20.0,100.0 -200.0,400.0"
  tab.pointer_up()
  expect tab.count(css("#sheet")) == 0 and tab.count(css("canvas")) == 1
}

test "a stroke that isn't a bell is explained, and doesn't join the next" {
  tab = arrive()
  draw(tab, [(300.0, 100.0)])
  expect caption(tab) == "That's too short for a bell. Draw further down."
  draw(tab, [(5.0, 110.0), (10.0, 400.0)])
  expect caption(tab) == "That's too narrow for a bell. Swing out from the center line."
}

test "an interrupted touch casts nothing" {
  tab = arrive()
  tab.finger_down(css("#sheet"), 20.0, 100.0)
  tab.finger_move(css("#sheet"), 200.0, 400.0)
  tab.cancel_touch()
  expect caption(tab) == "Draw one side of a bell here, from its crown to its lip."
}

test "a second finger neither adds to a stroke nor ends it" {
  tab = arrive()
  tab.finger_down(css("#sheet"), 20.0, 100.0)
  tab.finger_move(css("#sheet"), 200.0, 400.0)
  before = tab.attribute(css(".drawn .ink"), "points")
  tab.finger_down(css("#sheet"), -200.0, 300.0, finger: 2)
  tab.finger_move(css("#sheet"), -250.0, 500.0, finger: 2)
  tab.finger_up(finger: 2)
  expect tab.attribute(css(".drawn .ink"), "points") == before
}

test "the mold is spun, filled and cracked away, and leaves a bell of the stroke's shape" {
  tab = arrive()
  tab.set_frame_rate(10)
  start_drawing(tab, [(16.0, 100.0), (216.0, 420.0)])
  tab.pointer_up()
  expect caption(tab) == "Spinning the mold…"
  for next in ["Pouring the bronze…", "Cracking the mold away…"] {
    expect becomes_true(2s, () => caption(tab) == next)
  }

  expect becomes_true(2s, () => tab.is_visible("A bell in A3"))
  wait(300ms)
  expect paint_at(tab, -180.0, 460.0).a == 255 and paint_at(tab, 180.0, 460.0).a == 255
  expect paint_at(tab, -180.0, 300.0).a == 0 and paint_at(tab, 180.0, 300.0).a == 0
}

test "someone who asks for less motion gets their bell at once" {
  tab = arrive()
  tab.set_reduced_motion(true)
  tab.click("Church bell")
  expect tab.is_visible("A bell in A3")
}
