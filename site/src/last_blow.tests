// Where the row strikes a hung bell.
import test_tabs { BrowserTab, css, wait }
import ./sound/speaker { Speaker }
import ./visitor {
  Ear, aim_by_keys, arrive, caption, cast_at_once, heard, last_blow, levels_of, listed, notes,
  press_bell, recast, ring_by_key, row_blows, strike_by_keys,
}

with test_tabs, Speaker = Ear {}

// The Church bell's figures at its lip, and 12 rings up.
const at_lip = "100% 53% 100% 55% 100% 55% 100% 48%"
const at_waist = "64% 62% 23% 100% 3% 3% <1% 76%"

const too_faint =
  "Its note would be too faint where you last struck it, so it rings in its usual place."

// Hangs one Church bell as it was cast, and another that was last struck at its waist.
fn hang_two() -> BrowserTab {
  tab = cast_at_once("Church bell")
  for button in ["Hang it up", "Church bell"] { tab.click(button) }
  strike_by_keys(tab, 16)
  strike_by_keys(tab, -4)
  tab.click("Hang it up")
  tab
}

fn levels_since(skipped: Size) -> List<Text> {
  row_blows(skipped: skipped).map(voices => levels_of(voices))
}

test "each bell rings where it was last struck, by pointer, by key and in changes" {
  set_time_limit(120s)
  tab = hang_two()
  expect levels_since(0) == [at_lip, at_waist] and notes(tab) == "A3 A3"
  expect ring_by_key(tab, "2") == at_waist and ring_by_key(tab, "1") == at_lip
  expect not tab.is_visible(too_faint)

  before = Speaker.play.calls.size
  tab.click(css(".hooks li:last-child .ringer"))
  tab.click(css(".hooks li:first-child .ringer"))
  tab.click("Ring changes")
  wait(1s)
  expect levels_since(before) == [at_waist, at_lip, at_waist, at_lip, at_lip, at_waist]
}

// How far down each bell's picture its dot is, from 0 at the crown to 1 at the front of the lip.
fn dots(tab: BrowserTab) -> List<F64> {
  fronts = tab.bounding_boxes(css(".hooks polygon:nth-of-type(12)"))
  marks = tab.bounding_boxes(css(".dot"))
  List.filled_by(
    marks.size,
    i => (marks[i].y + marks[i].height / 2.0 - fronts[i].y) / fronts[i].height,
  )
}

test "a dot on each bell shows where it's struck" {
  set_time_limit(120s)
  tab = hang_two()
  tab.click("Church bell")
  strike_by_keys(tab, 32)
  tab.click("Hang it up")
  [first, second, third] = dots(tab) else panic("each bell has a dot")
  expect first.is_near(1.0, 0.02) and 0.55 < second < 0.6

  // A blow on the crown gives way to the lip.
  expect third.is_near(1.0, 0.02)
}

test "a bell keeps its spot when it's moved, melted and put back, and in any tab" {
  set_time_limit(120s)
  watching = arrive()
  tab = hang_two()
  tab.press_in(css(".hooks li:last-child > button:first-child"), "space")
  for key in ["left", "space"] { tab.press(key) }
  tab.click(css(".hooks li:first-child [data-tip='Melt down']"))
  expect ring_by_key(tab, "1") == at_lip
  tab.click("Put it back")
  tab.reload()
  for any_tab in [tab, watching, arrive()] {
    expect ring_by_key(any_tab, "1") == at_waist and ring_by_key(any_tab, "2") == at_lip
  }
}

test "a copy is struck where the row strikes it, and rings the same when it's hung" {
  set_time_limit(120s)
  tab = hang_two()
  tab.reload()
  before = heard().size
  tab.click(css(".hooks li:last-child [data-tip='Copy to the bench']"))
  expect last_blow(tab) == at_waist and heard()[before..] == [listed(tab)]
  tab.click("Hang it up")
  expect ring_by_key(tab, "3") == at_waist

  // The bench has the same bell already, but with another blow.
  for nth in [2, 1] {
    tab.click(css(".hooks li:nth-child({nth}) [data-tip='Copy to the bench']"))
  }

  expect last_blow(tab) == at_lip
}

test "a melted bell that has lost its hook brings its spot to the bench" {
  set_time_limit(120s)
  tab = cast_at_once("Church bell")
  strike_by_keys(tab, 12)
  for button in ["Hang a scale", "Lily", "Hang a scale", "Bowl"] { tab.click(button) }
  tab.click(css(".hooks li:first-child [data-tip='Melt down']"))
  for button in ["Hang it up", "Put it back"] { tab.click(button) }
  expect tab.is_visible("A bell in A3") and last_blow(tab) == at_waist
}

test "a blow between two rings is kept exactly" {
  set_time_limit(120s)
  tab = cast_at_once("Church bell")
  press_bell(tab, -134.0, 250.0)
  :ring(:bench, voices) = Speaker.play.calls.last()?.args.sound else panic("it was struck")
  tab.click("Hang it up")
  tab.reload()
  tab.press("1")
  expect row_blows() == [voices, voices] and levels_of(voices) != at_lip
}

test "a bell that was struck at the prime's still point rings without it, even after a reload" {
  set_time_limit(120s)
  tab = cast_at_once("Church bell")
  others = listed(tab).filter(pitch => pitch != "445.9 Hz")
  tab.click(css("#tone-prime"))
  tab.click("Strike its still point")
  expect last_blow(tab) == "84% silent 49% 56% 16% 70% 4% 89%"
  tab.click("Hang it up")
  for _ in 0..2 {
    expect ring_by_key(tab, "1") == "84% 49% 56% 16% 70% 4% 89%" and heard().last() == others
    tab.reload()
  }
}

test "all of a scale's bells are struck at the same spot" {
  set_time_limit(120s)
  tab = cast_at_once("Temple bell")
  strike_by_keys(tab, 16)
  tab.click("Hang a scale")
  wait(2s)
  expect notes(tab) == "F3 G3 A3 B♭3 C4 D4 E4 F4"
  tab.click("Ode to Joy")
  wait(18s)

  // Each bell rings as it's hung, and the tune has 30 notes.
  expect levels_since(0) == List.filled(8 + 30, "73% 83% 81% 96% 13% 82% 48% 72%")
}

type Sequel = recast | reload | undo | shave_and_undo

test "a blow isn't kept once the page has struck the bell again, or has cleared the figures" {
  set_time_limit(120s)
  tab = cast_at_once("Church bell")
  strike_by_keys(tab, 12)
  expect last_blow(tab) == at_waist
  match each(Sequel.all) {
    :recast => recast(tab, "C4")
    :reload => tab.reload()
    :undo => for button in ["Draw another", "Undo"] { tab.click(button) }
    :shave_and_undo => {
      tab.click(css("#tone-hum"))
      aim_by_keys(tab, 0)
      tab.press("enter")
      tab.click("Undo")
    }
  }

  tab.click("Hang it up")
  expect ring_by_key(tab, "1") == at_lip
}

test "a bell that was shaved after its last blow is struck at its lip" {
  set_time_limit(120s)
  tab = cast_at_once("Church bell")
  strike_by_keys(tab, 12)
  tab.click(css("#tone-hum"))
  aim_by_keys(tab, 0)
  tab.press("enter")
  tab.click("Hang it up")
  rung = ring_by_key(tab, "1")
  tab.click("Undo")
  strike_by_keys(tab, 0)
  expect rung == last_blow(tab) and rung.starts_with("100%")
}

test "a true bell has the same name, mark and pitches wherever it's struck" {
  set_time_limit(120s)
  tab = cast_at_once("Church bell")
  strike_by_keys(tab, 12)
  tab.click("Tune it for me")
  wait(100ms)
  (pitches, after_tuning) = (listed(tab), last_blow(tab))
  for button in ["Hang it up", "Undo"] { tab.click(button) }
  strike_by_keys(tab, 12)
  higher_up = last_blow(tab)
  tab.click("Hang it up")

  expect after_tuning != higher_up and notes(tab) == "A3 A3" and tab.count(css(".true-mark")) == 2
  expect ring_by_key(tab, "1") == after_tuning and heard().last() == pitches
  expect ring_by_key(tab, "2") == higher_up and heard().last() == pitches
}

test "a blow during the replay of a tuning keeps its spot, on the true bell" {
  set_time_limit(120s)
  tab = cast_at_once("Lily")
  tab.set_reduced_motion(false)
  tab.click("Tune it for me")
  wait(1s)
  strike_by_keys(tab, 6)
  expect caption(tab) == "Shaving it true…"
  for button in ["Hang it up", "Undo"] { tab.click(button) }
  strike_by_keys(tab, 6)
  expect ring_by_key(tab, "1") == last_blow(tab) and tab.count(css(".true-mark")) == 1
}

test "a blow that would lose the bell's note gives way to the lip, and the page says so" {
  set_time_limit(120s)
  tab = cast_at_once("Church bell")
  if each(true, false) {
    tab.click(css("#tone-hum"))
    tab.click("Strike its still point")
    expect last_blow(tab).starts_with("silent silent")
  } else {
    strike_by_keys(tab, 28)
    expect last_blow(tab).starts_with("5% 25%")
  }

  tab.click(each("Hang it up", "Hang a scale"))
  expect tab.is_visible(too_faint) and ring_by_key(tab, "1") == at_lip
  tab.click("Copy the A3 bell to the bench")
  expect last_blow(tab) == at_lip
}
