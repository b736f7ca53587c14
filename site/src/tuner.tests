// "Tune it for me", on the page.
import json
import random
import test_tabs { BrowserTab, css, role, wait }
import ./rules/bell { Bell }
import ./rules/patterns { Pattern }
import ./rules/samples
import ./sound/speaker { Speaker }
import ./visitor {
  Ear, aim_by_keys, caption, cast_at_once, figures, heard, hum, is_marked_true, listed, paint_at,
  pitches_of,
}

with test_tabs, Speaker = Ear {}

const tune = "Tune it for me"

fn tuned(pattern: Pattern) -> Bell {
  tuner_check.find_way(samples.cast(pattern))?.after else panic("no way was found")
}

fn is_within_three_cents(tab: BrowserTab) -> Bool {
  cents =
    tab.texts(css(".figure")).map(figure => figure.replace("−", "-").replace("¢", "").to_int())
  cents.size == 3 and cents.all(figure => figure is some(-3..=3))
}

test "a pattern is tuned by keys, struck and saved, as one step of Undo" {
  set_time_limit(120s)
  pattern = each(Pattern.church, :temple, :lily)
  tab = cast_at_once(pattern.label)
  tab.press_in(tune, "enter")
  wait(100ms)
  expect is_within_three_cents(tab) and is_marked_true(tab) and not tab.is_visible(tune)
  expect tab.is_focused(css("aside section"))
  expect listed(tab) == pitches_of(tuned(pattern)) and heard().last() == listed(tab)

  tab.press("ctrl+z")
  expect listed(tab) == pitches_of(samples.cast(pattern)) and tab.is_visible(tune)
  tab.press("ctrl+shift+z")
  tab.reload()
  expect listed(tab) == pitches_of(tuned(pattern)) and is_marked_true(tab)
}

test "the bowl is left as it was, with no step to undo, and the page names its prime" {
  set_time_limit(120s)
  tab = cast_at_once("Bowl")
  tab.click(tune)
  wait(100ms)
  expect tab.texts(role(:alert)) == [
    "No way was found to tune this bell, so it's unchanged. Its prime is furthest from true, at +595¢.",
  ]
  expect hum(tab) == "238.7 Hz"
  tab.click("Undo")
  expect tab.count(css("#sheet")) == 1
  tab.click("Lily")
  expect tab.count(role(:alert)) == 0
}

fn start_on_lily() -> BrowserTab {
  tab = cast_at_once("Lily")
  tab.set_reduced_motion(false)
  tab.click(tune)
  tab
}

test "the brush is seen at work in the open bell, and it's over in five seconds" {
  set_time_limit(120s)
  tab = start_on_lily()
  expect caption(tab) == "Looking for a way to make it true…"
  wait(1s)
  expect caption(tab) == "Shaving it true…" and not is_marked_true(tab)
  expect paint_at(tab, 60.0, 300.0).r < 100
  (brush_at, early) = (tab.attribute(css(".brush"), "transform"), figures(tab))
  wait(1s)
  expect tab.attribute(css(".brush"), "transform") != brush_at and figures(tab) != early
  wait(3s)
  expect tab.count(css(".brush")) == 0 and is_marked_true(tab)
  expect heard().last() == pitches_of(tuned(:lily))
}

type Interruption = hang | undo | reload | draw_another | ask_again | shave

test "however it's interrupted, the lily is as it was cast, or true" {
  set_time_limit(120s)
  (interruption, is_mid_search) = (each(Interruption.all), each(true, false))
  tab = start_on_lily()
  if not is_mid_search { wait(1s) }
  match interruption {
    :hang => tab.click("Hang it up")
    :undo => tab.click("Undo")
    :reload => tab.reload()
    :draw_another => for button in ["Draw another", "Undo"] { tab.click(button) }
    :ask_again => tab.click(tune)
    :shave => {
      tab.click(css("#tone-hum"))
      aim_by_keys(tab, 0)
      tab.press("enter")
    }
  }

  tab.set_frame_rate(1)
  wait(5s)
  is_tuned = interruption is :ask_again | :shave or (not is_mid_search and interruption != :undo)
  expected = if is_tuned { tuned(:lily) } else { samples.cast(:lily) }
  if interruption == :hang {
    expect tab.count(css("#sheet")) == 1
    expect tab.stored(:unsent, "row")?.contains(json.encode(expected)) == true
  } else {
    expect listed(tab) == pitches_of(expected) and is_marked_true(tab) == is_tuned
    expect tab.stored(:session, "bench")?.contains(json.encode(expected)) == true
  }
}

test "Escape calls off the search, or skips the rest of the passes" {
  set_time_limit(120s)
  tab = start_on_lily()
  tab.press("escape")
  wait(1s)
  expect hum(tab) == "435.8 Hz" and caption(tab).starts_with("Strike it")
  tab.click(tune)
  wait(1s)
  tab.press("escape")
  expect is_marked_true(tab) and heard().last() == pitches_of(tuned(:lily))
}

test "Undo calls off the search even when there's no step to undo" {
  set_time_limit(120s)
  tab = cast_at_once("Lily")
  tab.reload()
  for button in [tune, "Undo"] { tab.click(button) }
  wait(1s)
  expect hum(tab) == "435.8 Hz" and tab.is_disabled("Undo")
}

// It goes at the next pass, when a brush may be held on the bell.
test "the notice that there's no way doesn't move the bell" {
  set_time_limit(120s)
  tab = cast_at_once("Bowl")
  tab.resize(1280, each(720, 800))
  before = tab.bounding_box(css("#bell"))
  tab.click(tune)
  wait(100ms)
  expect tab.count(role(:alert)) == 1 and tab.bounding_box(css("#bell")) == before
}

fn scrapes() -> Size {
  Speaker.play.calls.count(call => call.args.sound == :noise(:scrape))
}

test "the scraping is over in five seconds in a hidden tab, which then has the true bell" {
  set_time_limit(120s)
  tab = cast_at_once("Temple bell")
  tab.set_reduced_motion(false)
  tab.click(tune)
  shown_for = each(0s, 1s)
  wait(shown_for)
  tab.hide()
  wait(5s - shown_for)
  so_far = scrapes()
  wait(1m)
  expect so_far > 0 and scrapes() == so_far

  tab.show()
  expect is_marked_true(tab)
  tab.click("Undo")
  expect hum(tab) == "178.0 Hz"
}

test "however the tab is hidden and shown, the brush is only heard while the bell is changing" {
  set_time_limit(120s)
  var dice = random.new(each(0..4))
  tab = start_on_lily()
  for half_seconds in 0..14 {
    (before, was_done) = (scrapes(), is_marked_true(tab))
    if dice.below(3) == 0 { tab.show() } else { tab.hide() }
    wait(500ms)
    if was_done or half_seconds >= 9 { expect scrapes() == before and is_marked_true(tab) }
  }

  expect scrapes() > 0 and heard().last() == pitches_of(tuned(:lily))
}
