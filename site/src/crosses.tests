// Crossing out arrows.
import test_tabs { css, open_blank_tab, open_tab }
import ./playing {
  after_column, after_row, cell, crosses, finish, folds, holes, is_hung, is_solved,
  open_touch_screen, picture, warns,
}

with test_tabs

test "a cross smooths out its crease, and the scissors fold there again, each in one step" {
  tab = open_tab("/?banner=patio-3")
  for target in [after_column(3), cell(1, 1)] { tab.click(target) }
  expect holes(tab) == [(1, 1), (1, 6)]
  tab.right_click(after_column(3))
  expect crosses(tab) == [after_column(3)] and folds(tab) == [] and holes(tab) == [(1, 1)]
  tab.click("Undo")
  expect crosses(tab) == [] and folds(tab) == [after_column(3)] and holes(tab) == [(1, 1), (1, 6)]
  for target in ["Redo", after_column(3)] { tab.click(target) }
  expect crosses(tab) == [] and folds(tab) == [after_column(3)] and holes(tab) == [(1, 1), (1, 6)]
  tab.click("Undo")
  expect crosses(tab) == [after_column(3)] and folds(tab) == []
}

test "crosses from a tap and a key are work, to share, save, start over and warn of" {
  set_time_limit(120s)
  tab = open_touch_screen("patio-3", 1280, 800)
  other = open_tab("/?banner=patio-3")
  for target in ["Keep", after_column(1)] { tab.tap(target) }
  tab.press_in(after_row(6), "space")
  both = [after_column(1), after_row(6)]
  expect crosses(tab) == both and folds(tab) == [] and tab.is_enabled("Start over")
  expect crosses(other) == both
  tab.reload()
  expect crosses(tab) == both
  tab.tap("Start over")
  expect crosses(tab) == [] and crosses(other) == []
  tab.tap("Undo")
  expect crosses(tab) == both and not warns(tab)
  tab.set_storage_full(true)
  for target in ["Keep", after_column(2)] { tab.tap(target) }
  expect crosses(tab).size == 3 and warns(tab)
}

test "a right-click crosses out with either tool, and a second takes the cross away" {
  tab = open_tab("/")
  tab.click(each("Cut", "Keep"))
  tab.right_click(after_column(4))
  expect crosses(tab) == [after_column(4)] and folds(tab) == []
  tab.right_click(after_column(4))
  expect crosses(tab) == [] and folds(tab) == [] and tab.is_disabled("Start over")
}

test "a click with Ctrl is a right-click" {
  tab = open_tab("/")
  tab.key_down("control")
  tab.click(after_column(4))
  expect crosses(tab) == [after_column(4)] and folds(tab) == []
}

test "a banner is finished whatever is crossed out, and then shows and keeps no cross" {
  tab = open_tab("/")
  tab.right_click(after_column(5))
  finish(tab)
  tab.right_click(after_column(2))
  expect is_solved(tab) and crosses(tab) == [] and folds(tab) == [after_column(2)]
  expect (tab.stored(:local, "banners") else "").contains(`"crosses":[]`)
  tab.press_in("Cut it again", "space")
  expect crosses(tab) == [] and tab.is_disabled("Start over")
}

// The last version without crosses saved these: Doorway No. 1's banner, and work on Patio No. 3.
const old_banners =
  `[{"id":{"level":"doorway","number":1},"work":{"creases":{"columns":{"length":7,`
    + `"near":2,"far":0},"rows":{"length":5,"near":0,"far":0}},"cuts":[{"column":2,"row":4},`
    + `{"column":3,"row":4},{"column":4,"row":4},{"column":6,"row":4},{"column":2,"row":1},`
    + `{"column":3,"row":1},{"column":3,"row":2},{"column":6,"row":0},{"column":6,"row":3}],`
    + `"keeps":[]},"clues":{"width":7,"height":5,"column_creases":1,"row_creases":0,"counts":[`
    + `{"line":{"axis":"columns","place":0},"holes":3},{"line":{"axis":"columns","place":1},"holes":2},`
    + `{"line":{"axis":"columns","place":2},"holes":2},{"line":{"axis":"columns","place":3},"holes":3},`
    + `{"line":{"axis":"columns","place":4},"holes":1},{"line":{"axis":"columns","place":5},"holes":0},`
    + `{"line":{"axis":"columns","place":6},"holes":3},{"line":{"axis":"rows","place":1},"holes":4},`
    + `{"line":{"axis":"rows","place":2},"holes":2},{"line":{"axis":"rows","place":4},"holes":6}]}}]`

const old_progress = `{"last_played":{"level":"patio","number":3},"unfinished":[[{"level":"patio",`
  + `"number":3},{"creases":{"columns":{"length":9,"near":3,"far":0},"rows":{"length":7,"near":0,`
  + `"far":0}},"cuts":[{"column":0,"row":0}],"keeps":[{"column":8,"row":1}]}]],"unhung":[]}`

test "the work and the banners that were saved before there were crosses still open" {
  tab = open_blank_tab()
  tab.store(:local, "banners", old_banners)
  tab.store(:local, "progress", old_progress)
  tab.visit("/")
  expect picture(tab)[..2] == ["O....O...", "........#"] and tab.count(css(".crease")) == 1
  expect is_hung(tab, "Doorway No. 1") and not warns(tab)
  tab.visit("/?banner=doorway-1")
  expect is_solved(tab)
}
