// A held brush stops at true.
import test_tabs { BrowserTab, css, wait }
import ./picture/section { Camera, Section }
import ./rules/bell { Cut }
import ./rules/samples { after_passes }
import ./rules/tones { Partial }
import ./sound/speaker { Speaker }
import ./visitor { Ear, aim_by_keys, caption, figures, listed, open_bell, pitches_of }

with test_tabs, Speaker = Ear {}

const by_lip = Cut { ring: 29, brush: :coarse }

fn stop_for(tone: Str) -> Text {
  "Stopped: another pass takes the {tone} past true. Press again to go on."
}

fn point_at_temple_ring(tab: BrowserTab, ring: Int) {
  temple = samples.cast(:temple)
  point = Section(temple, Camera.fitting(temple)).beside(ring, 10.0)
  tab.point_at(css("#bell"), point.x, point.y)
}

type Hold = mouse | enter

// Holds the brush for long enough to make this many passes, and doesn't let go.
fn Hold.start(self, tab: BrowserTab, passes: Int) {
  if self == :mouse {
    tab.pointer_down()
    wait(250ms + 90ms * (passes - 1))
  } else {
    tab.focus(css("#bell"))
    tab.key_down("enter")
    for _ in 1..passes { tab.key_repeat("enter") }
  }
}

fn Hold.let_go(self, tab: BrowserTab) {
  if self == :mouse { tab.pointer_up() } else { tab.key_up("enter") }
}

fn expect_nominal(tab: BrowserTab, hertz: Str, figure: Str) {
  expect tab.texts(css("#tone-nominal .hertz")) == [hertz] and figures(tab).ends_with(" {figure}")
}

test "each brush stops short of taking the temple bell's nominal flat, and a click goes on" {
  set_time_limit(120s)
  hold = each(Hold.all)
  tab = open_bell(:temple, :nominal, brush: :coarse)
  point_at_temple_ring(tab, 29)
  hold.start(tab, 28)
  expect caption(tab) == stop_for("nominal")
  hold.let_go(tab)
  expect caption(tab) == stop_for("nominal")
  roughed = after_passes(samples.cast(:temple), by_lip, 24)
  expect listed(tab) == pitches_of(roughed)
  expect_nominal(tab, "671.0 Hz", "+7¢")

  tab.click("Fine")
  point_at_temple_ring(tab, 29)
  hold.start(tab, 8)
  hold.let_go(tab)
  expect listed(tab) == pitches_of(after_passes(roughed, Cut { ..by_lip, brush: :fine }, 4))
  expect_nominal(tab, "668.7 Hz", "+1¢")

  hold.start(tab, 1)
  hold.let_go(tab)
  expect_nominal(tab, "668.2 Hz", "−1¢")
  expect caption(tab).starts_with("The wall is")
  for _ in 0..2 { tab.press("ctrl+z") }
  expect listed(tab) == pitches_of(roughed)
}

test "a stopped brush stays stopped on another ring, and through Undo, until it's let go" {
  set_time_limit(120s)
  tab = open_bell(:temple, :nominal, brush: :coarse)
  point_at_temple_ring(tab, 29)
  Hold.mouse.start(tab, 26)
  point_at_temple_ring(tab, 10)
  wait(1s)
  expect caption(tab) == stop_for("nominal")
  expect_nominal(tab, "671.0 Hz", "+7¢")
  tab.press("ctrl+z")
  wait(1s)
  expect listed(tab) == pitches_of(samples.cast(:temple))
  tab.pointer_up()
  expect caption(tab).starts_with("The wall is")
}

// At the waist, the second pass takes the nominal past true, and the sixth the tierce, to +0.25¢.
// That leaves the prime at −0.39¢, so it takes the seventh. Both figures round to 0¢.
test "a flat tone stops short of sharp, and only the chosen tone stops the brush" {
  set_time_limit(120s)
  (tone, passes) = each(
    (Partial.prime, 6),
    (Partial.tierce, 5),
    (Partial.nominal, 1),
    (Partial.hum, 9),
    (Partial.quint, 9),
  )
  tab = open_bell(:church, tone, brush: :coarse)
  aim_by_keys(tab, 18)
  Hold.enter.start(tab, 9)
  waist = Cut { ring: 14, brush: :coarse }
  expect listed(tab) == pitches_of(after_passes(samples.cast(:church), waist, passes))
  expect (caption(tab) == stop_for(tone.name)) == (passes < 9)
}
