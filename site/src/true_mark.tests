// How far a bell is from true, and its mark once it is, as the page shows them.
import test_tabs { css }
import ./sound/speaker { Speaker }
import ./visitor { Ear, aim_by_keys, cast_at_once, figures, hum, is_marked_true }

with test_tabs, Speaker = Ear {}

test "a newly cast pattern shows how far it is from true, beside its nearest notes" {
  set_time_limit(120s)
  (pattern, expected, nearest) = each(
    ("Church bell", "−10¢ −19¢ −5¢", "+23¢"),
    ("Temple bell", "−144¢ +112¢ +275¢", "−10¢"),
    ("Lily", "−53¢ −192¢ −290¢", "+30¢"),
  )
  tab = cast_at_once(pattern)
  expect figures(tab) == expected and not is_marked_true(tab)
  expect tab.texts(css("dt")) == ["Prime", "Tierce", "Nominal"]
  expect tab.texts(css("#tone-prime .cents")) == [nearest]
}

test "a bell that's shaved true is marked, on the bench and in the row" {
  set_time_limit(120s)
  tab = cast_at_once("Church bell")
  tab.click(css("#tone-hum"))
  tab.click("Coarse")
  aim_by_keys(tab, 18)
  for _ in 0..6 { tab.press("enter") }
  expect figures(tab) == "0¢ 0¢ +15¢" and not is_marked_true(tab)
  for _ in 0..17 { tab.press("down") }
  tab.press("enter")
  expect figures(tab) == "+2¢ −5¢ +1¢" and hum(tab) == "221.5 Hz" and is_marked_true(tab)
  tab.click("Undo")
  expect not is_marked_true(tab)
  tab.click("Redo")

  for button in ["Hang it up", "Church bell", "Hang it up"] { tab.click(button) }
  tab.reload()
  expect tab.count(css(".true-mark")) == 1
  expect tab.count(css("[aria-label='Ring the A3 bell, which is true'] .true-mark")) == 1
  expect tab.is_visible("Ring the A3 bell")
}
