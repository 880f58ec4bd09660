// Crossing out arrows.
import test_tabs { open_tab }
import ./playing {
  after_column, after_row, cell, crosses, finish, folds, holes, is_solved, open_touch_screen, warns,
}

with test_tabs

test "a cross smooths out its crease, and the scissors fold there again, each in one step" {
  tab = open_tab("/?banner=patio-3")
  for target in [after_column(3), cell(1, 1)] { tab.click(target) }
  expect holes(tab) == [(1, 1), (1, 6)]
  tab.right_click(after_column(3))
  expect crosses(tab) == [after_column(3)] and folds(tab) == [] and holes(tab) == [(1, 1)]
  tab.click("Undo")
  expect crosses(tab) == [] and folds(tab) == [after_column(3)] and holes(tab) == [(1, 1), (1, 6)]
  for target in ["Redo", after_column(3)] { tab.click(target) }
  expect crosses(tab) == [] and folds(tab) == [after_column(3)] and holes(tab) == [(1, 1), (1, 6)]
  tab.click("Undo")
  expect crosses(tab) == [after_column(3)] and folds(tab) == []
}

test "crosses from a tap and a key are work, to share, save, start over and warn of" {
  set_time_limit(120s)
  tab = open_touch_screen("patio-3", 1280, 800)
  other = open_tab("/?banner=patio-3")
  for target in ["Keep", after_column(1)] { tab.tap(target) }
  tab.press_in(after_row(6), "space")
  both = [after_column(1), after_row(6)]
  expect crosses(tab) == both and folds(tab) == [] and tab.is_enabled("Start over")
  expect crosses(other) == both
  tab.reload()
  expect crosses(tab) == both
  tab.tap("Start over")
  expect crosses(tab) == [] and crosses(other) == []
  tab.tap("Undo")
  expect crosses(tab) == both and not warns(tab)
  tab.set_storage_full(true)
  for target in ["Keep", after_column(2)] { tab.tap(target) }
  expect crosses(tab).size == 3 and warns(tab)
}

test "a right-click crosses out with either tool, and a second takes the cross away" {
  tab = open_tab("/")
  tab.click(each("Cut", "Keep"))
  tab.right_click(after_column(4))
  expect crosses(tab) == [after_column(4)] and folds(tab) == []
  tab.right_click(after_column(4))
  expect crosses(tab) == [] and folds(tab) == [] and tab.is_disabled("Start over")
}

test "a click with Ctrl is a right-click" {
  tab = open_tab("/")
  tab.key_down("control")
  tab.click(after_column(4))
  expect crosses(tab) == [after_column(4)] and folds(tab) == []
}

test "a banner is finished whatever is crossed out, and then shows and keeps no cross" {
  tab = open_tab("/")
  tab.right_click(after_column(5))
  finish(tab)
  tab.right_click(after_column(2))
  expect is_solved(tab) and crosses(tab) == [] and folds(tab) == [after_column(2)]
  expect (tab.stored(:local, "banners") else "").contains(`"crosses":[]`)
  tab.press_in("Cut it again", "space")
  expect crosses(tab) == [] and tab.is_disabled("Start over")
}
