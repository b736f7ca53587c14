import test_tabs { BrowserTab, css, wait }
import ./sound/speaker { Speaker }
import ./visitor { Ear, arrive, cast, change_row, hang, heard, listed, new_tab, notes, press_bell }

with test_tabs, Speaker = Ear {}

test "a hung bell rings as it was tuned, even after a reload, and can be copied back" {
  tab = arrive()
  expect tab.is_visible("Finished bells hang here, ready to play.")
  cast(tab)
  tab.click(css("#tone-hum"))
  press_bell(tab, 155.0, 332.0)
  tuned = listed(tab)
  tab.click("Hang it up")
  expect tab.count(css("#sheet")) == 1

  tab.reload()
  before = heard().size
  tab.click("Ring the A3 bell")
  tab.press_in("Ring the A3 bell", "enter")
  expect heard()[before..] == [tuned, tuned]

  tab.click("Copy the A3 bell to the bench")
  expect listed(tab) == tuned and notes(tab) == "A3"
}

test "a melted bell can be put back where it was" {
  tab = arrive()
  hang(tab, "Church bell")
  hang(tab, "Bowl")
  tab.click("Melt down the A3 bell")
  expect notes(tab) == "B♭3"
  tab.click("Put it back")
  expect notes(tab) == "A3 B♭3"
}

test "bells can be put in another order" {
  tab = arrive()
  hang(tab, "Church bell")
  hang(tab, "Bowl")
  change_row(tab, :move)
  tab.reload()
  expect notes(tab) == "B♭3 A3"
}

test "two tabs have their own benches, and share the row" {
  set_time_limit(120s)
  (first, second) = (arrive(), arrive())
  cast(first)
  cast(second, pattern: "Lily")
  first.click("Hang it up")
  second.click("Hang it up")
  expect notes(first) == "A3 A4" and notes(second) == "A3 A4"
}

test "two melted bells can both be put back, while another tab melts a third" {
  set_time_limit(120s)
  (first, second) = (arrive(), arrive())
  for pattern in ["Church bell", "Bowl", "Lily"] { hang(first, pattern) }
  first.click("Melt down the A4 bell")
  first.click("Melt down the A3 bell")
  second.click("Melt down the B♭3 bell")
  expect notes(first) == ""

  // F8 goes to the newest toast's button.
  for key in ["f8", "enter", "f8", "enter"] { first.press(key) }
  expect notes(first) == "A3 A4" and notes(second) == "A3 A4"
}

test "a bell that the browser can't save hangs for now, and stays on the bench too" {
  tab = arrive()
  tab.set_storage_full(true)
  hang(tab, "Bowl")
  expect notes(tab) == "B♭3" and tab.is_visible("A bell in B♭3")
}

fn hang_scale(tab: BrowserTab) {
  cast(tab, pattern: "Temple bell")
  tab.click("Hang a scale")
  wait(2s)
}

test "two scales fill the row, which then takes no more until there's room" {
  set_time_limit(120s)
  tab = arrive()
  hang_scale(tab)
  expect notes(tab) == "F3 G3 A3 B♭3 C4 D4 E4 F4"
  heights = tab.bounding_boxes(css(".hooks polygon:nth-of-type(12)")).map(box => box.height)
  expect heights[0] > 1.4 * heights[7]
  hang_scale(tab)
  cast(tab)
  expect tab.is_disabled("Hang it up")
  expect tab.is_visible("The row is full. Melt a bell down to make room.")

  tab.click(css(".hooks li:last-child [data-tip='Melt down']"))
  expect tab.is_disabled("Hang a scale")
  expect tab.is_visible("A scale needs 8 free hooks, and the row has 1.")
  tab.click("Hang it up")
  tab.click("Put it back")
  expect tab.count(css(".bell-note")) == 16 and tab.is_visible("A bell in F4")
}

// The ids of the hung bells that have rung, leaving out the first `skipped` sounds.
fn rung_since(skipped: Size) -> List<Int> {
  Speaker.play.calls[skipped..].filter_map(call => {
    :ring(:hung(id), _) = call.args.sound else return none
    id
  })
}

test "a piece is offered once there are enough bells for it" {
  set_time_limit(120s)
  tab = new_tab()
  offered = List.filled_by(5, _ => {
    hang(tab, "Bowl")
    ["Ring changes", "Ode to Joy"].map(piece => tab.is_visible(piece))
  })

  expect offered == [[false, false], [true, false], [true, false], [true, false], [true, true]]
}

test "one piece takes over from another, and stops when it's pressed again" {
  tab = arrive()
  hang_scale(tab)
  before = Speaker.play.calls.size
  tab.click("Ode to Joy")
  wait(1800ms)
  tab.click("Ring changes")
  wait(700ms)
  tab.click("Ring changes")
  wait(3s)
  expect rung_since(before) == [2, 2, 3, 4, 7, 6, 5]
}

test "a key rings the bell that shows it, once for each press" {
  tab = arrive()
  hang_scale(tab)
  tab.click("Melt down the G3 bell")
  expect tab.texts(css(".hooks kbd")).join("") == "1234567"
  before = Speaker.play.calls.size
  tab.press("2")
  tab.press("8")
  tab.key_down("1")
  tab.key_repeat("1")
  expect rung_since(before) == [2, 0]
}
