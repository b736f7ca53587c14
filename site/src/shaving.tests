import test_tabs { BrowserTab, css, wait }
import ./rules/bell { Cut }
import ./rules/samples { after_passes }
import ./rules/tones
import ./sound/speaker { Speaker }
import ./visitor {
  Ear, aim_by_keys, best_bar, caption, heard, hum, listed, open_bell, paint_at, pitches_of,
  press_bell,
}

with test_tabs, Speaker = Ear {}

const church = samples.cast(:church)

// Where the church bell's ring 20 is on the stage.
const waist_x = 155.0
const waist_y = 332.0
const fine_cut = Cut { ring: 20, brush: :fine }
const coarse_cut = Cut { ring: 20, brush: :coarse }

test "the highlight is at the shoulder for the prime, and at the lip for the nominal" {
  tab = open_bell(:church, :hum, is_animated: true)
  tab.click(css("#tone-prime"))
  wait(4s)
  expect best_bar(tab, "y1") < 220.0
  expect tab.count(css(".best.raises")) == 0 and tab.count(css(".bars .raises:last-child")) == 1
  expect paint_at(tab, 50.0, 170.0).b > 100 and paint_at(tab, 50.0, 450.0).b < 50

  tab.click(css("#tone-nominal"))
  wait(4s)
  expect best_bar(tab, "y1") > 440.0
  expect paint_at(tab, 50.0, 170.0).b < 50 and paint_at(tab, 50.0, 450.0).b > 100
}

test "a click makes one pass, which does what the page said it would" {
  tab = open_bell(:church, :hum, is_animated: true)
  before = tones.millihertz(church, :hum)
  after = tones.millihertz(after_passes(church, fine_cut, 1), :hum)
  drop = "−{(1200.0 * (F64(before) / F64(after)).log2()).to_fixed(1)}¢"

  // The wall is a tenth of the bell's radius, which is 438 mm.
  tab.point_at(css("#bell"), waist_x, waist_y)
  expect caption(tab) == "The wall is 43.8 mm here. A pass moves the hum {drop}."
  expect tab.texts(css("#tone-hum .forecast")) == [drop]
  expect tab.texts(css("#tone-superquint .forecast")) == ["0.0¢"]
  press_bell(tab, waist_x, waist_y)
  wait(1s)
  expect caption(tab).starts_with("The wall is 43.6 mm here.")
  expect listed(tab) == pitches_of(after_passes(church, fine_cut, 1))
  expect Speaker.play.calls.last()?.args.sound == :sing(after)
}

test "a held brush cuts until it would pierce the wall, and is then refused" {
  set_time_limit(120s)
  tab = open_bell(:church, :hum, brush: :coarse, is_animated: true)
  tab.point_at(css("#bell"), waist_x, waist_y)
  tab.pointer_down()
  wait(4s)
  tab.pointer_up()

  // 29 passes of 1.5 mm leave 0.3 mm, which is enough for one fine pass.
  expect caption(tab) == "Refused: that cut would pierce the wall."
  expect listed(tab) == pitches_of(after_passes(church, coarse_cut, 29))
  expect tab.count(css(".too-thin")) == 5

  tab.click("Fine")
  press_bell(tab, waist_x, waist_y)
  expect caption(tab) == "The wall is 0.1 mm here. This brush would go through."
  press_bell(tab, waist_x, waist_y)
  expect caption(tab) == "Refused: that cut would pierce the wall."
}

test "nothing is shaved while the bell is closed, or by a blow that slides across" {
  tab = open_bell(:church, :hum, is_animated: true)
  tab.point_at(css("#bell"), -waist_x, waist_y)
  tab.pointer_down()
  tab.point_at(css("#bell"), waist_x, waist_y)
  wait(1s)
  tab.pointer_up()
  tab.click(css("#tone-hum"))
  press_bell(tab, waist_x, waist_y)
  expect listed(tab) == pitches_of(church)
}

test "an interrupted touch stops the brush" {
  tab = open_bell(:church, :hum, is_animated: true)
  tab.finger_down(css("#bell"), waist_x, waist_y)
  tab.cancel_touch()
  wait(2s)
  expect listed(tab) == pitches_of(after_passes(church, fine_cut, 1))
}

test "Undo takes back one press of the brush, however long it was held" {
  tab = open_bell(:church, :hum, is_animated: true)
  press_bell(tab, waist_x, waist_y)
  tab.pointer_down()
  wait(1s)
  tab.pointer_up()
  held = listed(tab)
  tab.click("Undo")
  expect listed(tab) == pitches_of(after_passes(church, fine_cut, 1))
  tab.click("Redo")
  expect listed(tab) == held and tab.is_disabled("Redo")
}

test "Undo goes back 200 steps, and no further" {
  set_time_limit(240s)
  tab = open_bell(:church, :hum)
  for rings_up in [0, 5, 5, 5, 5] {
    aim_by_keys(tab, rings_up)
    for _ in 0..41 { tab.press("enter") }
  }

  expect hum(tab) == "208.8 Hz"
  tab.press("escape")
  for _ in 0..199 { tab.press("ctrl+z") }
  tab.click("Undo")
  expect tab.is_disabled("Undo")
  expect tab.texts(css("#tone-hum .hertz, #tone-nominal .hertz")) == ["224.3 Hz", "891.6 Hz"]
}

test "a press of Enter is over once Tab has taken the focus away" {
  tab = open_bell(:church, :hum, brush: :coarse, is_animated: true)
  tab.point_at(css("#bell"), waist_x, waist_y)
  tab.focus(css("#bell"))
  tab.key_down("enter")
  tab.press("tab")
  tab.key_up("enter")
  tab.press_in(css("#bell"), "enter")
  tab.click("Undo")
  expect listed(tab) == pitches_of(after_passes(church, coarse_cut, 1))
}

type Ending = button_up | dragged_off | finger_up | interrupted | key_up | focus_lost | closed

// Makes one pass at the waist.
fn press_until(tab: BrowserTab, ending: Ending) {
  tab.point_at(css("#bell"), waist_x, waist_y)
  tab.focus(css("#bell"))
  match ending {
    :button_up | :dragged_off => tab.pointer_down()
    :finger_up | :interrupted => tab.finger_down(css("#bell"), waist_x, waist_y)
    :key_up | :focus_lost | :closed => tab.key_down("enter")
  }

  if ending == :dragged_off { tab.point_at(css("h1"), 5.0, 5.0) }
  if ending == :focus_lost { tab.click("Coarse") }
  if ending == :closed {
    for _ in 0..2 { tab.click(css("#tone-hum")) }
  }

  match ending {
    :button_up | :dragged_off => tab.pointer_up()
    :finger_up => tab.finger_up()
    :interrupted => tab.cancel_touch()
    :key_up | :focus_lost | :closed => tab.key_up("enter")
  }
}

test "each press of the brush is one step to undo, however it ends" {
  set_time_limit(120s)
  tab = open_bell(:church, :hum, brush: :coarse, is_animated: true)
  for ending in Ending.all { press_until(tab, ending) }
  press_bell(tab, waist_x, waist_y)
  for passes in reverse 0..=Ending.all.size {
    tab.press("ctrl+z")
    expect listed(tab) == pitches_of(after_passes(church, coarse_cut, passes))
  }
}

test "a tuned bell isn't lost to Draw another, or to a reload" {
  tab = open_bell(:church, :hum, is_animated: true)
  press_bell(tab, waist_x, waist_y)
  tab.click("Draw another")
  tab.click("Undo")
  tab.reload()
  expect listed(tab) == pitches_of(after_passes(church, fine_cut, 1))
}

test "the keys aim, shave, strike, undo and close the bell" {
  tab = open_bell(:church, :hum, is_animated: true)
  tab.press_in(css("#bell"), "right")
  for _ in 0..12 { tab.press("up") }
  tab.press("enter")
  tab.press("enter")
  tab.press("ctrl+z")
  tab.press("left")
  tab.press("enter")
  expect heard().last() == pitches_of(after_passes(church, fine_cut, 1))
  expect tab.count(css(".bars")) == 1
  tab.press("escape")
  expect tab.count(css(".bars")) == 0
}

test "a brush that's held when the bell closes doesn't start again when it opens" {
  tab = open_bell(:church, :hum, is_animated: true)
  tab.point_at(css("#bell"), waist_x, waist_y)
  tab.pointer_down()
  tab.press("escape")
  tab.press_in(css("#tone-prime"), "enter")
  wait(2s)
  expect listed(tab) == pitches_of(after_passes(church, fine_cut, 1))
}
