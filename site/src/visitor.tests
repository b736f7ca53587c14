// The things that a visitor does, for the page tests to share.
import test_tabs { BrowserTab, css, open_blank_tab, open_tab, wait }
import ./rules/bell { Bell, Brush }
import ./rules/patterns { Pattern }
import ./rules/striking { Voice }
import ./rules/tones { Partial, full_sway }
import ./sound/speaker { Speaker }
import ./sound/synth { Sound }

// Few frames make the animations quick to sit through.
pub fn arrive() -> BrowserTab {
  tab = open_tab("/")
  tab.set_frame_rate(4)
  tab
}

// It asks for less motion, so that nothing has to be sat through.
pub fn new_tab() -> BrowserTab {
  tab = open_blank_tab()
  tab.set_reduced_motion(true)
  tab.visit("/")
  tab.set_frame_rate(4)
  tab
}

// Leaves the pointer down at the last corner.
pub fn start_drawing(tab: BrowserTab, corners: [(F64, F64)]) {
  for i, (x, y) in corners {
    tab.point_at(css("#sheet"), x, y)
    if i == 0 { tab.pointer_down() }
  }
}

pub fn draw(tab: BrowserTab, corners: [(F64, F64)]) {
  start_drawing(tab, corners)
  tab.pointer_up()
  wait(4s)
}

pub fn caption(tab: BrowserTab) -> Text { tab.texts(css(".caption")).join(" ") }

pub fn cast(tab: BrowserTab, pattern: Str = "Church bell") {
  tab.click(pattern)
  wait(4s)
}

pub fn press_bell(tab: BrowserTab, x: F64, y: F64) {
  tab.point_at(css("#bell"), x, y)
  tab.pointer_down()
  tab.pointer_up()
}

pub data Ear {}

pub Ear is Speaker {
  fn play(self, _sound: Sound) {}
}

// The pitches of each bell that has rung, written as the page lists them.
pub fn heard() -> List<List<Text>> {
  Speaker.play.calls.filter_map(call => {
    :ring(_, voices) = call.args.sound else return none
    voices.map(voice => "{(F64(voice.millihertz) / 1000.0).to_fixed(1)} Hz")
  })
}

// The voices of each blow on a hung bell, leaving out the first `skipped` sounds.
pub fn row_blows(skipped: Size = 0) -> List<List<Voice>> {
  Speaker.play.calls[skipped..].filter_map(call => {
    :ring(:hung(_), voices) = call.args.sound else return none
    voices
  })
}

// How much of each tone sounds, written as the page lists it. A silent tone has no voice.
pub fn levels_of(voices: [Voice]) -> Text {
  voices
    .map(voice => if 100 * voice.loudness < full_sway {
      "<1%"
    } else {
      "{(100 * voice.loudness).ceil_div(full_sway)}%"
    })
    .join(" ")
}

// Presses a bell's key, and gives the levels that it rings with.
pub fn ring_by_key(tab: BrowserTab, key: Str) -> Text {
  before = Speaker.play.calls.size
  tab.press(key)
  row_blows(skipped: before).map(voices => levels_of(voices)).join(", ")
}

// The figures under "Last blow".
pub fn last_blow(tab: BrowserTab) -> Text { tab.texts(css(".level")).join(" ") }

// Moves the mallet this many rings up from where the keys left it, or the lip, and strikes.
pub fn strike_by_keys(tab: BrowserTab, rings_up: Int) {
  tab.press_in(css("#bell"), "left")
  for _ in 0..rings_up.abs() {
    tab.press(if rings_up > 0 { "up" } else { "down" })
  }

  tab.press("enter")
}

// The color of the bell's canvas at a point on the stage.
pub fn paint_at(tab: BrowserTab, x: F64, y: F64) -> test_tabs.TestColor {
  scale = tab.bounding_box(css("canvas")).width / 800.0
  tab.color_at(css("canvas"), (x + 400.0) * scale, y * scale)
}

pub fn listed(tab: BrowserTab) -> List<Text> { tab.texts(css(".tone .hertz")) }

// The names of the bells in the row.
pub fn notes(tab: BrowserTab) -> Text { tab.texts(css(".bell-note")).join(" ") }

// What the page should list for a bell.
pub fn pitches_of(bell: Bell) -> List<Text> {
  tones.of(bell).map(tone => "{tone.hertz().to_fixed(1)} Hz")
}

pub fn cast_at_once(pattern: Str) -> BrowserTab {
  tab = new_tab()
  tab.click(pattern)
  tab
}

// Casts a pattern in a new tab, and opens it by choosing a tone.
pub fn open_bell(
  pattern: Pattern,
  partial: Partial,
  brush: Brush = :fine,
  is_animated: Bool = false,
) -> BrowserTab {
  tab = if is_animated { arrive() } else { new_tab() }
  cast(tab, pattern: pattern.label)
  tab.click(css("#tone-{partial.name}"))
  if brush != :fine { tab.click(brush.label) }
  tab
}

// The "x1" or "y1" of the longest bar, which is where its foot is.
pub fn best_bar(tab: BrowserTab, coordinate: Str) -> F64 {
  tab.attribute(css(".best"), coordinate)?.to_float() else panic("no bar")
}

// Casts a pattern, in place of any bell that's on the bench, and hangs it.
pub fn hang(tab: BrowserTab, pattern: Str) {
  if tab.is_visible("Draw another") { tab.click("Draw another") }
  cast(tab, pattern: pattern)
  tab.click("Hang it up")
}

pub type RowChange = hang | melt | move | melt_and_put_back

// Hangs the bench's bell, or melts the row's first, or moves that one hook along.
pub fn change_row(tab: BrowserTab, change: RowChange) {
  match change {
    :hang => tab.click("Hang it up")
    :move => {
      tab.press_in(css(".hooks li:first-child > button:first-child"), "space")
      for key in ["right", "space"] { tab.press(key) }
    }
    :melt | :melt_and_put_back => {
      tab.press_in(css(".hooks li:first-child [data-tip='Melt down']"), "enter")
      if change == :melt_and_put_back { tab.click("Put it back") }
    }
  }
}

// Takes up the brush, and moves it this many rings up from where the keys left it, or the lip.
pub fn aim_by_keys(tab: BrowserTab, rings_up: Int) {
  tab.press_in(css("#bell"), "right")
  for _ in 0..rings_up { tab.press("up") }
}

pub fn hum(tab: BrowserTab) -> Text { tab.texts(css("#tone-hum .hertz")).join(" ") }

// How far the prime, the tierce and the nominal are from true.
pub fn figures(tab: BrowserTab) -> Text { tab.texts(css(".figure")).join(" ") }

pub fn is_marked_true(tab: BrowserTab) -> Bool {
  tab.has_text(css("#verdict[role=status]"), "This bell is true")
}

pub fn recast(tab: BrowserTab, note: Str) {
  tab.type("Recast at", note)
  tab.click("Recast")
}
