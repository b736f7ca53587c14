// "Recast at", on the page.
import json
import test_tabs { BrowserTab, css, role, wait }
import ./rules/samples
import ./sound/speaker { Speaker }
import ./visitor {
  Ear, arrive, caption, cast_at_once, heard, hum, is_marked_true, listed, notes, press_bell, recast,
}

with test_tabs, Speaker = Ear {}

fn measurements(tab: BrowserTab) -> Text { tab.texts(css("#measurements")).join(" ") }

test "the church bell is recast at A3 and D3, but is too large at C♯3" {
  set_time_limit(120s)
  tab = cast_at_once("Church bell")
  recast(tab, "A3")
  expect tab.texts(css("#tone-hum .hertz, #tone-prime .hertz")) == ["220.0 Hz", "437.5 Hz"]
  expect measurements(tab).starts_with("89 cm wide") and heard().last() == listed(tab)
  recast(tab, "D3")
  expect hum(tab) == "146.8 Hz" and measurements(tab).contains("108 cm tall")

  // Neither of these changes anything, so neither is a step.
  recast(tab, "D3")
  recast(tab, "C♯3")
  expect tab.texts(role(:alert)) == [
    "It can't be recast at C♯3. It would be 142 cm wide and 114 cm tall, and the limits are 140 cm and 110 cm.",
  ]
  expect hum(tab) == "146.8 Hz"

  tab.click("Undo")
  expect hum(tab) == "220.0 Hz" and tab.count(role(:alert)) == 0
  tab.click("Undo")
  expect hum(tab) == "224.2 Hz"
  tab.click("Redo")
  tab.reload()
  expect hum(tab) == "220.0 Hz"
}

test "a tuned bell at C4 is in the green, and makes a scale of true bells" {
  set_time_limit(120s)
  tab = cast_at_once("Church bell")
  tab.click("Tune it for me")
  wait(100ms)
  recast(tab, "C4")
  expect hum(tab) == "261.6 Hz" and is_marked_true(tab)
  green = css(".in-tune:is(#tone-hum, #tone-prime, #tone-tierce, #tone-nominal) .note")
  expect tab.texts(green) == ["C4", "C5", "E♭5", "C6"]
  tab.click("Hang a scale")
  expect notes(tab) == "C4 D4 E4 F4 G4 A4 B4 C5" and tab.count(css(".true-mark")) == 8
}

test "every note from C2 to C7 is offered, and the keys choose one and recast" {
  set_time_limit(120s)
  tab = cast_at_once("Church bell")
  offered = tab.texts(css("option"))
  expect offered.size == 61 and offered[0] == "C2" and offered[60] == "C7"
  tab.press_in("Recast at", "down")
  tab.press("down")
  expect hum(tab) == "224.2 Hz"
  for key in ["tab", "enter"] { tab.press(key) }
  expect hum(tab) == "246.9 Hz" and tab.is_focused("Recast")
  tab.press("ctrl+z")
  expect hum(tab) == "224.2 Hz"
}

test "a bell of foil stays as it is, and the page says that it's too thin" {
  set_time_limit(120s)
  var foil = samples.cast(:church)
  foil.rings[31].wall = 3
  tab = arrive()
  tab.store(:session, "bench", `{"bell":` + json.encode(foil) + "}", is_heard: false)
  tab.reload()
  recast(tab, "C7")
  expect tab.texts(role(:alert))
    == ["It can't be recast at C7. It's too thin to keep its tuning at that size."]
  expect listed(tab) == visitor.pitches_of(foil) and tab.is_disabled("Undo")
}

test "recasting calls off a search, and takes the true bell if the brush is still at work" {
  set_time_limit(120s)
  is_mid_search = each(true, false)
  tab = cast_at_once("Lily")
  tab.set_reduced_motion(false)
  tab.click("Tune it for me")
  if not is_mid_search { wait(1s) }
  recast(tab, "C5")
  wait(3s)
  expect hum(tab) == "523.3 Hz" and is_marked_true(tab) != is_mid_search
}

test "at C7 on a phone, the church bell is struck and shaved just where it was before" {
  set_time_limit(120s)
  tab = cast_at_once("Church bell")
  tab.resize(360, 740)
  recast(tab, "C7")
  expect measurements(tab) == "9 cm wide · 8 cm tall · 0.7 kg"
  blows = heard().size
  press_bell(tab, -220.0, 480.0)
  expect heard().size == blows + 1

  // The wall was 43.8 mm at 224.2 Hz, so it's 4.7 mm at 2093 Hz.
  tab.click(css("#tone-hum"))
  press_bell(tab, 155.0, 332.0)
  expect caption(tab).starts_with("The wall is 4.5 mm here.")
  expect not tab.overflows_horizontally(css("html, aside section, .tone"))
}
