import test_tabs { BrowserTab, css, wait }
import ./sound/speaker { Speaker }
import ./visitor { Ear, arrive, cast, paint_at }

with test_tabs, Speaker = Ear {}

fn start_tuning() -> BrowserTab {
  tab = arrive()
  cast(tab)
  tab.click(css("#tone-hum"))
  tab
}

fn best_y(tab: BrowserTab) -> F64 {
  tab.attribute(css(".best"), "y1")?.to_float() else panic("no bar")
}

test "the highlight is at the shoulder for the prime, and at the lip for the nominal" {
  tab = start_tuning()
  tab.click(css("#tone-prime"))
  wait(4s)
  expect best_y(tab) < 220.0 and tab.count(css(".bars .raises")) > 0
  expect paint_at(tab, 50.0, 170.0).b > 100 and paint_at(tab, 50.0, 450.0).b < 50

  tab.click(css("#tone-nominal"))
  wait(4s)
  expect best_y(tab) > 440.0
  expect paint_at(tab, 50.0, 170.0).b < 50 and paint_at(tab, 50.0, 450.0).b > 100
}
