import test_tabs { css }
import ./sound/speaker { Speaker }
import ./visitor { Ear, arrive, cast, draw, heard, press_bell }

with test_tabs, Speaker = Ear {}

test "a drawn bell is measured, and the same stroke gives the same tones again" {
  tab = arrive()
  draw(tab, [(16.0, 100.0), (216.0, 420.0)])

  // The cone's slant is 0.755 m, its mean radius 0.238 m and its mean wall 0.0483 m.
  expect tab.texts(css("#measurements")) == ["86 cm wide · 64 cm tall · 470 kg"]
  first = tab.texts(css(".tone"))

  tab.click("Draw another")
  cast(tab, pattern: "Lily")
  expect tab.texts(css(".tone")) != first

  tab.click("Draw another")
  draw(tab, [(16.0, 100.0), (216.0, 420.0)])
  expect tab.texts(css(".tone")) == first
}

test "the tones are listed from low to high, with their notes" {
  tab = arrive()
  cast(tab, pattern: "Bowl")
  expect tab.texts(css("aside h2")) == ["A bell in B♭3"]
  expect tab.texts(css(".tone .name")).join(" ")
    == "Hum Tierce Prime Nominal Quint Deciem Undeciem Superquint"
  expect tab.texts(css(".tone .note")).join(" ") == "B♭3 C5 E5 B♭5 B♭5 E6 F6 F6"
  pitches = tab.texts(css(".tone .hertz")).filter_map(text => text.replace(" Hz", "").to_float())
  expect pitches.size == 8 and pitches == pitches.sorted()

  // B♭3 is 233.08 Hz.
  expect tab.texts(css("#tone-hum .cents"))
    == ["+{(1200.0 * (pitches[0] / 233.08).log2()).to_fixed(0)}¢"]
}

test "a blow on the lip plays the listed tones, and one on the waist favors the prime" {
  tab = arrive()
  cast(tab)
  press_bell(tab, -100.0, 540.0)
  expect heard().last() == tab.texts(css(".tone .hertz"))
  expect tab.texts(css(".level"))[..3] == ["100%", "53%", "100%"]
  press_bell(tab, -134.0, 242.0)
  expect tab.texts(css(".level"))[..3] == ["35%", "100%", "5%"]
}

test "a blow that misses the bell makes no sound" {
  tab = arrive()
  cast(tab)
  before = Speaker.play.calls.size
  press_bell(tab, -300.0, 150.0)
  expect Speaker.play.calls.size == before
}
