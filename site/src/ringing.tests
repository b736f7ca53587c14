import test_tabs { BrowserTab, becomes_true, css, wait }
import ./rules/bell { ring_count }
import ./rules/patterns { Pattern }
import ./rules/samples
import ./rules/tones { Partial }
import ./sound/speaker { Speaker }
import ./visitor { Ear, arrive, cast, draw, heard, new_tab, paint_at, press_bell }

with test_tabs, Speaker = Ear {}

test "a drawn bell is measured, and the same stroke gives the same tones again" {
  tab = arrive()
  draw(tab, [(16.0, 100.0), (216.0, 420.0)])

  // The cone's slant is 0.755 m, its mean radius 0.238 m and its mean wall 0.0483 m.
  expect tab.texts(css("#measurements")) == ["86 cm wide · 64 cm tall · 470 kg"]
  first = tab.texts(css(".tone"))

  tab.click("Draw another")
  cast(tab, pattern: "Lily")
  expect tab.texts(css(".tone")) != first

  tab.click("Draw another")
  draw(tab, [(16.0, 100.0), (216.0, 420.0)])
  expect tab.texts(css(".tone")) == first
}

test "the tones are listed from low to high, with their notes" {
  tab = arrive()
  cast(tab, pattern: "Bowl")
  expect tab.texts(css("aside h2")) == ["A bell in B♭3"]
  expect tab.texts(css(".tone .name")).join(" ")
    == "Hum Tierce Prime Nominal Quint Deciem Undeciem Superquint"
  expect tab.texts(css(".tone .note")).join(" ") == "B♭3 C5 E5 B♭5 B♭5 E6 F6 F6"
  pitches = tab.texts(css(".tone .hertz")).filter_map(text => text.replace(" Hz", "").to_float())
  expect pitches.size == 8 and pitches == pitches.sorted()

  // B♭3 is 233.08 Hz.
  expect tab.texts(css("#tone-hum .cents"))
    == ["+{(1200.0 * (pitches[0] / 233.08).log2()).to_fixed(0)}¢"]
}

test "a blow on the lip plays the listed tones, and one on the waist favors the prime" {
  tab = arrive()
  cast(tab)
  press_bell(tab, -100.0, 540.0)
  expect heard().last() == tab.texts(css(".tone .hertz"))
  expect tab.texts(css(".level"))[..3] == ["100%", "53%", "100%"]
  press_bell(tab, -134.0, 242.0)
  expect tab.texts(css(".level"))[..3] == ["35%", "100%", "5%"]
}

test "a tone that barely moves is under 1%, and only a still one is silent" {
  tab = arrive()
  cast(tab)
  tab.focus(css("#bell"))
  for _ in 0..28 { tab.press("up") }
  tab.press("enter")
  expect tab.texts(css(".level")) == ["5%", "25%", "<1%", "<1%", "<1%", "4%", "<1%", "<1%"]
  expect heard().last() == tab.texts(css(".tone .hertz"))
  for _ in 0..4 { tab.press("up") }
  tab.press("enter")
  expect tab.texts(css(".level")) == List.filled(8, "silent")
}

test "at every ring, each figure says how far its tone moves there" {
  set_time_limit(120s)
  pattern = each(Pattern.all)
  expected = tones.of(samples.cast(pattern))
  tab = new_tab()
  cast(tab, pattern: pattern.label)
  tab.focus(css("#bell"))
  for ring in reverse 0..ring_count {
    tab.press("enter")
    for i, figure in tab.texts(css(".level")) {
      // A percent is 10,000 of these.
      moved = expected[i].sways[ring].abs()
      expect match figure {
        "silent" => moved == 0
        "<1%" => 0 < moved < 10_000
        else => figure.strip_suffix("%")?.to_int() is some(percent)
          and moved >= 10_000
          and 0 <= percent * 10_000 - moved < 10_000
      }
    }

    expect tab.count(css(".level")) == 8
    tab.press("up")
  }
}

test "a blow that misses the bell makes no sound" {
  tab = arrive()
  cast(tab)
  before = Speaker.play.calls.size
  press_bell(tab, -300.0, 150.0)
  expect Speaker.play.calls.size == before
}

test "choosing a tone plays it alone and marks its still points, until it's chosen again" {
  tab = arrive()
  cast(tab)
  tab.click(css("#tone-undeciem"))
  expect heard().last() == tab.texts(css("#tone-undeciem .hertz"))
  expect tab.count(css(".still")) == 3
  tab.click(css("#tone-undeciem"))
  expect tab.count(css(".still")) == 0
}

test "a blow on the marked still point silences that tone alone, and one beside it doesn't" {
  tab = arrive()
  cast(tab)
  tab.click(css("#tone-prime"))

  // The prime is still at 59% of the way from ring 24 to 25, at (171, 391) and (176, 406).
  expect tab.attribute(css(".still + .still path:first-child"), "d") is some(path)
    and path.starts_with("M-174.")
  press_bell(tab, -174.0, 403.0)
  expect tab.texts(css(".tone:has(.silent) .name")) == ["Prime"]
  expect heard().last() == tab.texts(css(".tone:not(#tone-prime) .hertz"))

  press_bell(tab, -183.0, 420.0)
  expect tab.texts(css("#tone-prime .level")) == ["17%"]
}

test "the still point button silences each tone" {
  tab = arrive()
  cast(tab, pattern: "Lily")
  for partial in Partial.all {
    tab.click(css("#tone-{partial.name}"))
    tab.click("Strike its still point")
    expect tab.texts(css("#tone-{partial.name} .level")) == ["silent"]
    own_pitch = tab.texts(css("#tone-{partial.name} .hertz"))[0]
    expect heard().last() is some(pitches) and not pitches.has(own_pitch)
  }
}

test "the still point button shows its silence after a finger has shaved the bell" {
  tab = arrive()
  cast(tab)
  tab.tap(css("#tone-prime"))
  tab.finger_down(css("#bell"), 155.0, 332.0)
  tab.finger_up()
  tab.tap("Strike its still point")
  expect tab.texts(css(".tone:has(.silent) .name")) == ["Prime"]
}

type Input = finger | keys | mouse

// The mallet is on the left of the open bell, and the brush is on the right.
fn pick_up_tool(tab: BrowserTab, input: Input, is_brush: Bool) {
  x = if is_brush { 155.0 } else { -155.0 }
  match input {
    :finger => {
      tab.finger_down(css("#bell"), x, 332.0)
      tab.finger_up()
    }
    :keys => tab.press_in(css("#bell"), if is_brush { "right" } else { "left" })
    :mouse => tab.point_at(css("#bell"), x, 332.0)
  }
}

test "the button's blow is shown on the mark, whatever tool was left on the bell" {
  set_time_limit(120s)
  tab = new_tab()
  cast(tab)
  tab.click(css("#tone-prime"))
  for input in Input.all {
    for is_brush in [false, true] {
      pick_up_tool(tab, input, is_brush)
      mark = tab.attribute(css(".still + .still path:first-child"), "d")
      expect if is_brush {
        tab.count(css(".brush")) == 1
      } else {
        tab.attribute(css(".aim"), "d") != mark
      }

      tab.press_in("Strike its still point", "enter")
      expect tab.attribute(css(".aim"), "d") == mark and tab.count(css(".brush")) == 0
      expect tab.texts(css(".tone:has(.silent) .name")) == ["Prime"]
    }
  }
}

test "a casting that's undone halfway never rings" {
  tab = arrive()
  tab.click("Church bell")
  wait(1500ms)
  tab.click("Undo")
  wait(4s)
  expect tab.count(css("#sheet")) == 1 and heard().is_empty()
}

test "a needle leans the way that its tone is out, and only a close one is green" {
  tab = arrive()
  cast(tab, pattern: "Bowl")
  expect tab.texts(css(".in-tune .cents")) == ["+5¢"]

  // The hum is 41 cents sharp, on a gauge that goes from -50 to 50.
  gauge = tab.bounding_box(css("#tone-hum .gauge"))
  needle = tab.bounding_box(css("#tone-hum .gauge i"))
  expect ((needle.x + needle.width / 2.0 - gauge.x) / gauge.width).is_near(0.91, 0.01)
}

test "the still point button takes a tone's two still points in turn" {
  tab = arrive()
  cast(tab)
  tab.click(css("#tone-undeciem"))
  blows = List.filled_by(3, _ => {
    tab.click("Strike its still point")
    expect tab.texts(css(".tone:has(.silent) .name")) == ["Undeciem"]
    tab.texts(css(".level"))
  })

  expect blows[0] != blows[1] and blows[0] == blows[2]
}

test "a ringing bell swells past its outline, and then comes to rest" {
  tab = arrive()
  cast(tab)
  tab.set_frame_rate(10)
  tab.click(css("#tone-prime"))
  expect becomes_true(1s, () => paint_at(tab, -142.0, 242.0).a == 255)
  wait(4s)
  expect paint_at(tab, -142.0, 242.0).a == 0
}
