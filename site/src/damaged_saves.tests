// What the page makes of a saved row or bench that's damaged, or was edited by hand.
import json
import test_tabs { BrowserTab, TabStorageArea, css, open_blank_tab, open_tab, role, wait }
import ./rules/bell { Cut, lip }
import ./rules/patterns { Pattern }
import ./rules/samples { extreme_rings, odd_bell, tube }
import ./sound/speaker { Speaker }
import ./visitor {
  Ear, RowChange, cast_at_once, change_row, heard, listed, notes, pitches_of, ring_by_key,
}

with test_tabs, Speaker = Ear {}

type BellDamage = cut_short | hole | no_radius | too_deep | word_for_number | ring_lost | ring_added
type RowDamage = blank | wrong_shape | overfull | repeated_id | id_not_yet_given

fn damaged_bell(damage: BellDamage) -> Text {
  whole = json.encode(tube())
  crown = `{"radius":300000,"depth":0,"wall":30000},`
  match damage {
    :cut_short => whole.first_bytes(100)
    :hole => whole.replace(crown, `{"radius":300000,"depth":0,"wall":0},`)
    :no_radius => whole.replace(crown, `{"radius":0,"depth":0,"wall":30000},`)
    :too_deep => whole.replace(crown, `{"radius":300000,"depth":1100001,"wall":30000},`)
    :word_for_number => whole.replace(crown, `{"radius":300000,"depth":0,"wall":"thick"},`)
    :ring_lost => whole.replace(crown, "")
    :ring_added => whole.replace(crown, crown + crown)
  }
}

fn damaged_row(damage: RowDamage) -> Text {
  bell = json.encode(tube())
  match damage {
    :blank => ""
    :wrong_shape => "[{bell}]"
    :overfull => saved_row(List.filled_by(17, id => id), bell)
    :repeated_id => saved_row([3, 3], bell)
    :id_not_yet_given => saved_row([20], bell)
  }
}

// The same bell hangs under each id.
fn saved_row(ids: [Int], bell: Str, next_id: Int = 20) -> Text {
  row_text(ids.map(id => (id, Text(bell))), next_id)
}

// The bells' ids count up from 0.
fn row_of(bells: [Text]) -> Text {
  row_text(List.filled_by(bells.size, id => (id, copy bells[id])), bells.size)
}

fn row_text(entries: [(Int, Text)], next_id: Int) -> Text {
  hung =
    entries.map(((id, bell)) => `{"id":ID,"bell":BELL}`.replace("ID", "{id}").replace("BELL", bell))
  `{"hung":[HUNG],"next_id":NEXT}`.replace("NEXT", "{next_id}").replace("HUNG", hung.join(","))
}

// A3, B♭3 and A4.
fn three_bells() -> List<Text> {
  [Pattern.church, Pattern.bowl, Pattern.lily].map(pattern => json.encode(samples.cast(pattern)))
}

fn saved_bench(bell: Str) -> Text { `{"bell":BELL}`.replace("BELL", bell) }

// Earlier versions of the page kept the row in :local.
const row_areas: List<TabStorageArea> = [:unsent, :local]

fn arrive_with(row: Str? = none, bench: Str? = none, area: TabStorageArea = :unsent) -> BrowserTab {
  // Only an open page can find the keys of :unsent.
  tab = open_tab("/")
  tab.store(area, "row", row, is_heard: false)
  tab.store(:session, "bench", bench, is_heard: false)
  tab.set_reduced_motion(true)
  tab.reload()
  tab
}

fn alerts(tab: BrowserTab) -> Text { tab.texts(role(:alert)).join("") }

const row_is_unread = "Your saved row of bells couldn't be read."
const one_is_unread = "1 bell in your saved row couldn't be read."
const bench_is_unread = "The bell that was on the bench couldn't be read."

test "a row and a bench that were saved whole are read" {
  tab = arrive_with(
    row: saved_row(List.filled_by(16, id => id), json.encode(tube())),
    bench: saved_bench(json.encode(tube())),
  )
  expect tab.count(css(".bell-note")) == 16 and listed(tab) == pitches_of(tube())
  expect alerts(tab) == ""
}

test "a row that an earlier version saved opens whole, and its melted bells stay melted" {
  tab = arrive_with(row: row_of(three_bells()), area: :local)
  expect notes(tab) == "A3 B♭3 A4" and alerts(tab) == ""
  tab.press("2")
  expect heard().last() == pitches_of(samples.cast(:bowl))
  for note in ["A3", "B♭3", "A4"] { tab.click("Melt down the {note} bell") }
  tab.reload()
  expect notes(tab) == "" and alerts(tab) == ""

  // Not even damage to the new row brings them back.
  tab.store(:unsent, "row", damaged_row(:blank))
  tab.reload()
  expect notes(tab) == "" and alerts(tab) == row_is_unread
}

test "bells that were saved with no spot of their own are struck at the lip, as they were" {
  set_time_limit(120s)
  bells = three_bells()
  tab = arrive_with(row: row_of([bells[0], bells[2]]), area: each(row_areas))
  expect notes(tab) == "A3 A4" and alerts(tab) == ""
  expect ring_by_key(tab, "1") == "100% 53% 100% 55% 100% 55% 100% 48%"
  expect ring_by_key(tab, "2") == "100% 25% 100% 100% 71% 100% 7% 82%"
}

test "an earlier version's row is left alone until a change to it has been saved" {
  former = row_of(three_bells())
  tab = arrive_with(row: former, area: :local)
  tab.set_storage_full(true)
  tab.click("Melt down the A3 bell")
  expect notes(tab) == "B♭3 A4" and tab.stored(:local, "row") == former
  tab.set_storage_full(false)
  tab.click("Melt down the A4 bell")
  tab.reload()
  expect notes(tab) == "B♭3" and tab.stored(:local, "row") == "moved"
}

test "two tabs that opened an earlier version's row keep each other's changes" {
  first = arrive_with(row: row_of(three_bells()), area: :local)
  second = visitor.arrive()
  first.click("Melt down the A3 bell")
  second.click("Melt down the A4 bell")
  expect notes(first) == "B♭3" and notes(second) == "B♭3"
  expect alerts(first) == "" and alerts(second) == ""
}

test "a damaged row starts empty, spares the bench, and is set aside when a bell is hung" {
  set_time_limit(120s)
  (damaged, notice) = each(
    RowDamage.all.map(damage => (damaged_row(damage), row_is_unread))
      + BellDamage.all.map(damage => (saved_row([0], damaged_bell(damage)), one_is_unread))
  )
  area = each(row_areas)
  tab = arrive_with(
    row: damaged,
    bench: saved_bench(json.encode(samples.cast(:church))),
    area: area,
  )
  expect tab.is_visible("Finished bells hang here, ready to play.")
  expect tab.stored(area, "row") == damaged and alerts(tab) == notice
  tab.click("Hang it up")
  expect alerts(tab) == ""
  tab.reload()
  expect notes(tab) == "A3" and tab.stored(area, "row.unread") == damaged
}

test "a second damaged row is set aside beside the first" {
  set_time_limit(120s)
  tab = cast_at_once("Church bell")
  tab.click("Hang it up")
  for (damaged, pattern) in [("first", "Bowl"), ("second", "Lily")] {
    tab.store(:unsent, "row", damaged, is_heard: false)
    tab.reload()
    expect notes(tab) == "" and alerts(tab) == row_is_unread
    for button in [pattern, "Hang it up"] { tab.click(button) }
  }

  expect notes(tab) == "A4" and alerts(tab) == ""
  expect tab.stored(:unsent, "row.unread") == "first"
  expect tab.stored(:unsent, "row.unread.2") == "second"
}

test "a damaged bench gives a clean sheet that works, and spares the row" {
  set_time_limit(120s)
  tab = arrive_with(
    row: saved_row([0], json.encode(samples.cast(:church))),
    bench: saved_bench(damaged_bell(each(BellDamage.all))),
  )
  expect tab.count(css("#sheet")) == 1 and notes(tab) == "A3"
  expect alerts(tab) == bench_is_unread
  tab.click("Bowl")
  expect alerts(tab) == ""
  tab.reload()
  expect listed(tab) == pitches_of(samples.cast(:bowl)) and notes(tab) == "A3"
}

test "a damaged last bench gives a clean sheet and a notice, but only in a new tab" {
  set_time_limit(120s)
  first = arrive_with(bench: saved_bench(json.encode(tube())))
  first.store(:unsent, "last-bench", saved_bench(damaged_bell(each(BellDamage.all))))
  first.reload()
  expect listed(first) == pitches_of(tube()) and alerts(first) == ""

  second = visitor.arrive()
  expect second.count(css("#sheet")) == 1 and alerts(second) == bench_is_unread
  second.click("Bowl")
  expect alerts(second) == "" and listed(visitor.arrive()) == pitches_of(samples.cast(:bowl))
}

test "a tab whose own bench is damaged doesn't take the last one" {
  tab = arrive_with(bench: saved_bench(damaged_bell(:hole)))
  tab.store(:unsent, "last-bench", saved_bench(json.encode(tube())), is_heard: false)
  tab.reload()
  expect tab.count(css("#sheet")) == 1 and alerts(tab) == bench_is_unread
}

test "a bench that an earlier version left outlasts its tab" {
  tab = arrive_with(bench: saved_bench(json.encode(tube())))
  wait(1s)
  tab.close()
  expect listed(visitor.arrive()) == pitches_of(tube())
}

test "a row with one damaged bell doesn't vanish without a word" {
  tab = arrive_with(row: saved_row([0], damaged_bell(:hole)))
  expect alerts(tab) == one_is_unread
}

test "one damaged bell doesn't hide its neighbors" {
  set_time_limit(120s)
  var bells = three_bells()
  wall = samples.cast(:bowl).rings[0].wall
  bells[1] = bells[1].replace(`"depth":0,"wall":` + "{wall}", `"depth":0,"wall":0`)
  area = each(row_areas)
  tab = arrive_with(row: row_of(bells), area: area)
  expect notes(tab) == "A3 A4" and alerts(tab) == one_is_unread
  tab.press("2")
  expect heard().last() == pitches_of(samples.cast(:lily))

  tab.click("Melt down the A3 bell")
  tab.reload()
  expect notes(tab) == "A4" and alerts(tab) == ""
  expect tab.stored(area, "row.unread") == row_of(bells)
}

test "sound bells hang in order between any kinds of damage, which is counted" {
  set_time_limit(120s)
  sound = three_bells()
  damaged = BellDamage.all.map(damaged_bell)
  tab = arrive_with()
  for i, first in damaged {
    second = damaged[(i + 1) % damaged.size]
    var bells = copy sound
    bells.insert(i % 4, copy first)
    bells.insert(i * 2 % 5, copy second)
    tab.store(:unsent, "row", row_of(bells))
    expect notes(tab) == "A3 B♭3 A4"
      and alerts(tab) == "2 bells in your saved row couldn't be read."
    tab.store(:unsent, "row", row_of([]))
    expect notes(tab) == "" and alerts(tab) == ""
  }
}

test "a damaged spot costs no bell and no other spot, and is set aside with a notice" {
  set_time_limit(120s)
  church = json.encode(samples.cast(:church)) + `,"spot":`
  spoiled = each(`{"ring":20,"part":0,"whole":0}`, `{"ring":20,"pa`)
  damaged = row_of([church + spoiled, church + `{"ring":20,"part":0,"whole":1}`])
  tab = arrive_with(row: damaged, bench: saved_bench(json.encode(samples.cast(:bowl))))
  expect alerts(tab) == "Where to strike 1 bell in your saved row couldn't be read."
  tab.click("Hang it up")
  tab.reload()
  expect notes(tab) == "A3 A3 B♭3" and alerts(tab) == ""
  expect ring_by_key(tab, "1") == "100% 53% 100% 55% 100% 55% 100% 48%"
  expect ring_by_key(tab, "2") == "64% 62% 23% 100% 3% 3% <1% 76%"
  expect tab.stored(:unsent, "row.unread") == damaged
}

test "any change keeps the sound bells and sets the damaged text aside, even if that came unseen" {
  set_time_limit(120s)
  bells = three_bells()
  tab = arrive_with(row: row_of(bells[..1] + bells[2..]), bench: saved_bench(bells[1]))
  damaged = row_of([bells[0], bells[2], damaged_bell(:hole)])
  tab.store(:unsent, "row", damaged, is_heard: false)
  if each(true, false) { tab.reload() }

  (change, changed) =
    each((RowChange.hang, "A3 A4 B♭3"), (RowChange.move, "A4 A3"), (RowChange.melt, "A4"))
  change_row(tab, change)
  expect notes(tab) == changed and alerts(tab) == ""
  tab.reload()
  expect notes(tab) == changed and tab.stored(:unsent, "row.unread") == damaged
}

test "damaged text that can't be set aside isn't saved over" {
  set_time_limit(120s)
  bells = three_bells()
  damaged = row_of([bells[0], damaged_bell(:hole), bells[2]])
  area = each(row_areas)
  tab = arrive_with(row: damaged, bench: saved_bench(bells[1]), area: area)
  tab.set_storage_full(true)
  change_row(tab, :melt)
  expect notes(tab) == "A4" and tab.stored(area, "row") == damaged
  expect alerts(tab).starts_with(one_is_unread)

  tab.set_storage_full(false)
  tab.click("Hang it up")
  tab.reload()
  expect notes(tab) == "A4 B♭3" and tab.stored(area, "row.unread") == damaged
}

test "a bench that can't be saved says so, once there's a bell on it" {
  tab = open_blank_tab()
  tab.set_storage_full(true)
  tab.set_reduced_motion(true)
  tab.visit("/")
  expect alerts(tab) == ""
  tab.click("Bowl")
  expect alerts(tab).starts_with("Your changes couldn't be saved on this device.")
}

test "a bell that no stroke could make is still rung, opened, shaved and hung" {
  set_time_limit(120s)

  // A speck, a disc of foil, a solid rod, and one that leaps from each extreme to the next.
  picks = each([0].list(), [1].list(), [4, 6].list(), [7, 0, 3, 4, 1, 6, 2, 5].list())
  odd = odd_bell(picks.map(i => extreme_rings[i]))
  tab = arrive_with(bench: saved_bench(json.encode(odd)))
  expect listed(tab) == pitches_of(odd)
  tab.press_in(css("#bell"), "enter")
  expect heard().last() == pitches_of(odd)

  tab.click(css("#tone-undeciem"))
  expect tab.count(css(".still")) == 3
  tab.press_in(css("#bell"), "right")
  tab.press("enter")
  expect listed(tab) == pitches_of(odd.shaved(Cut { ring: lip, brush: :fine }) else odd)
  tab.click("Hang it up")
  expect tab.count(css(".bell-note")) == 1
}

test "a row whose ids have run out keeps its bells, and still takes more" {
  last = Int.max_value()
  tab = arrive_with(
    row: saved_row([last - 1], json.encode(samples.cast(:church)), next_id: last),
    bench: saved_bench(json.encode(samples.cast(:bowl))),
  )
  tab.click("Hang it up")
  tab.reload()
  expect notes(tab) == "A3 B♭3"
}

test "a bell stays on the bench if another tab has filled the row unseen" {
  set_time_limit(120s)
  tab = arrive_with(bench: saved_bench(json.encode(samples.cast(:bowl))))
  full = saved_row(List.filled_by(16, id => id), json.encode(tube()))
  tab.store(:unsent, "row", full, is_heard: false)
  tab.click(each("Hang it up", "Hang a scale"))
  expect listed(tab) == pitches_of(samples.cast(:bowl)) and tab.stored(:unsent, "row") == full
  expect tab.is_visible("The row is full. Melt a bell down to make room.")
}

type Obstacle = nothing | row_filled_unseen | row_damaged_unseen | storage_full

test "a bell leaves the bench exactly when the saved row has it" {
  set_time_limit(120s)
  bowl = json.encode(samples.cast(:bowl))
  tab = arrive_with(bench: saved_bench(bowl))
  full = saved_row(List.filled_by(16, id => id), json.encode(tube()))
  match each(Obstacle.all) {
    :nothing => {}
    :row_filled_unseen => tab.store(:unsent, "row", full, is_heard: false)
    :row_damaged_unseen => tab.store(:unsent, "row", damaged_row(:wrong_shape), is_heard: false)
    :storage_full => tab.set_storage_full(true)
  }

  tab.click(each("Hang it up", "Hang a scale"))
  expect listed(tab).is_empty() == (tab.stored(:unsent, "row") else "").contains(bowl)
}

test "a bell that's too small for a scale says so, and stays on the bench" {
  needle = tube(radius: 1_000)
  tab = arrive_with(bench: saved_bench(json.encode(needle)))
  tab.click("Hang a scale")
  expect tab.is_visible("This bell is too small or too thin to copy in tune.")
  expect notes(tab) == "" and listed(tab) == pitches_of(needle)
}
