// The things that a visitor does, for the page tests to share.
import test_tabs { BrowserTab, css, open_tab, wait }

// Few frames make the animations quick to sit through.
pub fn arrive() -> BrowserTab {
  tab = open_tab("/")
  tab.set_frame_rate(4)
  tab
}

// Leaves the pointer down at the last corner.
pub fn start_drawing(tab: BrowserTab, corners: [(F64, F64)]) {
  for i, (x, y) in corners {
    tab.point_at(css("#sheet"), x, y)
    if i == 0 { tab.pointer_down() }
  }
}

pub fn draw(tab: BrowserTab, corners: [(F64, F64)]) {
  start_drawing(tab, corners)
  tab.pointer_up()
  wait(4s)
}

pub fn caption(tab: BrowserTab) -> Text { tab.texts(css(".caption")).join(" ") }
