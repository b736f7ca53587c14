// Follows "Try it" in README.md, so that its buttons and figures stay as shown.
import test_tabs { BrowserTab, css, wait }
import ./sound/speaker { Speaker }
import ./visitor {
  Ear, arrive, cast, figures, heard, hum, is_marked_true, last_blow, notes, press_bell, recast,
}

with test_tabs, Speaker = Ear {}

fn weighs(tab: BrowserTab, weight: Str) -> Bool { tab.has_text(css("#measurements"), " {weight}") }

test "the church bell goes from its casting to a scale as README.md says" {
  set_time_limit(120s)
  tab = arrive()
  cast(tab, pattern: "Church bell")
  expect tab.is_visible("A bell in A3") and weighs(tab, "609 kg") and hum(tab) == "224.2 Hz"

  at_lip = last_blow(tab)
  press_bell(tab, -134.0, 242.0)
  expect last_blow(tab) != at_lip

  tab.click(css(".tone .name", text: "Prime"))
  tab.click("Strike its still point")
  expect tab.texts(css("#tone-prime .level")) == ["silent"]

  expect figures(tab) == "−10¢ −19¢ −5¢"
  tab.click("Tune it for me")
  wait(5s)
  expect figures(tab) == "0¢ 0¢ 0¢" and is_marked_true(tab)

  recast(tab, "C4")
  expect weighs(tab, "349 kg") and hum(tab) == "261.6 Hz"

  tab.click("Hang a scale")
  wait(2s)
  expect notes(tab) == "C4 D4 E4 F4 G4 A4 B4 C5" and tab.count(css(".true-mark")) == 8
  tab.press("1")
  expect heard().last()?.first() == "261.6 Hz"

  // The tune starts on E4.
  tab.click("Ode to Joy")
  expect heard().last()?.first() == "329.6 Hz"
}
