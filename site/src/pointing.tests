// Where the brush goes, for a pointer on the inside of the open bell.
import test_tabs { BrowserTab, css, wait }
import ./picture/aiming
import ./picture/section { Camera, Section }
import ./rules/bell { Bell, Cut }
import ./rules/curve { point }
import ./rules/patterns { Pattern }
import ./rules/pitch
import ./rules/samples { after_passes }
import ./rules/tones
import ./sound/speaker { Speaker }
import ./visitor { Ear, best_bar, caption, listed, open_bell, paint_at, pitches_of }

with test_tabs, Speaker = Ear {}

const bowl = samples.cast(:bowl)

// The middle of the band for the bowl's hum.
const dome_x = 46.0
const dome_y = 192.0
const dome_cut = Cut { ring: 11, brush: :coarse }

fn hold_under_dome() -> BrowserTab {
  tab = open_bell(:bowl, :hum, brush: :coarse)
  tab.point_at(css("#bell"), dome_x, dome_y)
  tab.pointer_down()
  tab
}

fn caption_at(tab: BrowserTab, x: F64, y: F64) -> Text {
  tab.point_at(css("#bell"), x, y)
  caption(tab)
}

fn caption_at_best_bar(tab: BrowserTab) -> Text {
  caption_at(tab, best_bar(tab, "x1"), best_bar(tab, "y1"))
}

fn cut_under_dome(bell: Bell) -> Cut {
  ring = aiming.ring_under(Section(bell, Camera.fitting(bell)), point(dome_x, dome_y))
  Cut { ring: ring else panic("no ring"), brush: :coarse }
}

// The brush's picture, the caption and the "Next pass" column all have to be about this cut.
fn expect_shown(tab: BrowserTab, bell: Bell, cut: Cut) {
  tip = Section(bell, Camera.fitting(bell)).inner[cut.ring]
  expect tab.attribute(css(".brush"), "transform")?.starts_with("translate({tip.x} {tip.y})")
    == true
  thickness = (F64(bell.rings[cut.ring].wall) / 1000.0).to_fixed(1)
  expect caption(tab).starts_with("The wall is {thickness} mm here.")
  after = bell.shaved(cut) else panic("refused")
  shifts = tones.of(bell).map(tone => {
    pitch.cents_between(tone.millihertz, tones.millihertz(after, tone.partial))
  })

  expect tab.texts(css(".forecast")) == shifts.map(cents => pitch.signed(cents, places: 1))
}

test "the whole of the bowl's blue band is one ring" {
  tab = open_bell(:bowl, :nominal)
  for (x, y) in [(25.0, 352.0), (74.0, 354.0), (124.0, 358.0), (198.0, 369.0)] {
    expect caption_at(tab, x, y) == "The wall is 48.1 mm here. A pass moves the nominal −2.3¢."
  }
}

test "the church bell's band is the same ring as its longest bar" {
  tab = open_bell(:church, :nominal)
  most = "The wall is 61.2 mm here. A pass moves the nominal −2.7¢."
  expect caption_at_best_bar(tab) == most
  expect caption_at(tab, 18.0, 451.0) == most
  expect caption_at(tab, 91.0, 455.0) == most
}

test "the brush finds the lily's narrow band" {
  tab = open_bell(:lily, :nominal)
  expect caption_at(tab, 49.0, 478.0) == "The wall is 35.7 mm here. A pass moves the nominal −4.9¢."
}

test "a pointer that slips just under the lily's band has the lip" {
  tab = open_bell(:lily, :nominal)
  tab.point_at(css("#bell"), 20.0, 490.0)
  expect_shown(tab, samples.cast(:lily), Cut { ring: 32, brush: :fine })
}

test "the brush finds the bands under the bowl's dome" {
  tab = open_bell(:bowl, :hum)
  expect caption_at(tab, 46.0, 192.0) == "The wall is 34.4 mm here. A pass moves the hum −1.0¢."
  tab.click(css("#tone-prime"))
  expect caption_at(tab, 118.0, 276.0) == "The wall is 35.2 mm here. A pass moves the prime −0.9¢."
}

test "a tap on the band shaves its ring on a phone" {
  tab = open_bell(:bowl, :nominal)
  tab.resize(390, 800)
  tierce_and_nominal = css("#tone-tierce .hertz, #tone-nominal .hertz")
  tab.finger_down(css("#bell"), 25.0, 352.0)
  tab.finger_up()
  expect tab.texts(tierce_and_nominal) == ["511.4 Hz", "912.3 Hz"]
  tab.click("Undo")
  expect tab.texts(tierce_and_nominal) == ["511.9 Hz", "913.5 Hz"]
}

test "a brush that's held on the band shaves that ring until it's refused" {
  set_time_limit(120s)
  tab = open_bell(:bowl, :nominal, brush: :coarse)
  tab.point_at(css("#bell"), 25.0, 352.0)
  tab.pointer_down()
  wait(5s)
  expect caption(tab) == "Refused: that cut would pierce the wall."
  tab.pointer_up()
  expect caption(tab) == "Refused: that cut would pierce the wall."
  expect tab.texts(css("#tone-hum .hertz, #tone-nominal .hertz")) == ["160.3 Hz", "602.2 Hz"]
  expect listed(tab) == pitches_of(after_passes(bowl, Cut { ring: 29, brush: :coarse }, 32))
}

// As the dome thins, other rings' paint slides under the pointer.
test "a mouse that trembles stays on its ring while the wall thins" {
  set_time_limit(120s)
  tab = hold_under_dome()
  for step in 0..10 {
    wait(200ms)
    tab.point_at(css("#bell"), dome_x, dome_y + F64(step % 2))
  }

  tab.pointer_up()
  expect listed(tab) == pitches_of(after_passes(bowl, dome_cut, 20))
}

test "so does a finger, even while another one lands" {
  set_time_limit(120s)
  tab = open_bell(:bowl, :hum)
  tab.resize(390, 800)
  tab.click("Coarse")
  tab.finger_down(css("#bell"), dome_x, dome_y)
  tab.finger_down(css("#bell"), 25.0, 352.0, finger: 2)
  for step in 0..10 {
    wait(300ms)
    tab.finger_move(css("#bell"), dome_x, dome_y + 4.0 * F64(step % 2))
  }

  tab.finger_up()
  expect listed(tab) == pitches_of(after_passes(bowl, dome_cut, 22))
}

test "a held brush follows a slow drag to another ring" {
  tab = open_bell(:bowl, :nominal)
  tab.point_at(css("#bell"), 25.0, 302.0)
  tab.pointer_down()
  for y in 303..=352 { tab.point_at(css("#bell"), 25.0, F64(y)) }
  expect caption(tab) == "The wall is 48.1 mm here. A pass moves the nominal −2.3¢."
  wait(350ms)
  expect caption(tab).starts_with("The wall is 47.9 mm here.")
}

test "a brush that's let go moves to the ring that's now under it, and the next pass is there" {
  set_time_limit(120s)
  tab = hold_under_dome()
  wait(1s)
  tab.pointer_up()
  worn = after_passes(bowl, dome_cut, 9)
  next = cut_under_dome(worn)
  expect next != dome_cut
  expect_shown(tab, worn, next)
  tab.pointer_down()
  tab.pointer_up()
  expect listed(tab) == worn.shaved(next).map(pitches_of)

  // Undo moves the wall too, and the mouse still hasn't moved.
  for _ in 0..2 { tab.press("ctrl+z") }
  expect_shown(tab, bowl, dome_cut)
}

test "a refused brush stays where it is, and is refused again, until the pointer moves" {
  set_time_limit(120s)
  tab = hold_under_dome()
  wait(3s)
  tab.pointer_up()
  worn = after_passes(bowl, dome_cut, 22)
  expect caption(tab) == "Refused: that cut would pierce the wall."
  tab.pointer_down()
  tab.pointer_up()
  expect listed(tab) == pitches_of(worn)
  tab.point_at(css("#bell"), dome_x, dome_y + 10.0)
  tab.point_at(css("#bell"), dome_x, dome_y)
  expect_shown(tab, worn, cut_under_dome(worn))
}

test "a resting mouse doesn't move the brush while Enter is held, or once the arrows have it" {
  set_time_limit(120s)
  tab = hold_under_dome()
  tab.pointer_up()
  tab.press("ctrl+z")
  tab.key_down("enter")
  for _ in 0..8 { tab.key_repeat("enter") }
  tab.key_up("enter")
  tab.press("up")
  tab.press("enter")
  by_lip = Cut { ring: 31, brush: :coarse }
  worn = after_passes(bowl, dome_cut, 9).shaved(by_lip) else panic("refused")
  expect listed(tab) == pitches_of(worn)
  expect_shown(tab, worn, by_lip)
}

// This reads the canvas, so it fails if the painter and the brush ever part ways.
test "the bluest paint in each pattern is on the ring of the longest bar" {
  set_time_limit(120s)
  tab = open_bell(each(Pattern.church, :temple, :bowl, :lily), :nominal)

  // The far side of a ring is above its bar, or just below one that points upward.
  foot = best_bar(tab, "y1")
  heights = List.filled_by(60, up => foot + 12.0 - F64(up))
  column = heights.map(y => (y, paint_at(tab, 10.0, y).b))
  bluest = column.filter(((_, blue)) => column.all(other => other.1 <= blue))
  expect caption_at(tab, 10.0, bluest[bluest.size / 2].0) == caption_at_best_bar(tab)
}
