// Crossing out arrows.
import test_tabs { css, open_blank_tab }
import ./playing { is_hung, is_solved, picture, warns }

with test_tabs

// The last version without crosses saved these: Doorway No. 1's banner, and work on Patio No. 3.
const old_banners =
  `[{"id":{"level":"doorway","number":1},"work":{"creases":{"columns":{"length":7,`
    + `"near":2,"far":0},"rows":{"length":5,"near":0,"far":0}},"cuts":[{"column":2,"row":4},`
    + `{"column":3,"row":4},{"column":4,"row":4},{"column":6,"row":4},{"column":2,"row":1},`
    + `{"column":3,"row":1},{"column":3,"row":2},{"column":6,"row":0},{"column":6,"row":3}],`
    + `"keeps":[]},"clues":{"width":7,"height":5,"column_creases":1,"row_creases":0,"counts":[`
    + `{"line":{"axis":"columns","place":0},"holes":3},{"line":{"axis":"columns","place":1},"holes":2},`
    + `{"line":{"axis":"columns","place":2},"holes":2},{"line":{"axis":"columns","place":3},"holes":3},`
    + `{"line":{"axis":"columns","place":4},"holes":1},{"line":{"axis":"columns","place":5},"holes":0},`
    + `{"line":{"axis":"columns","place":6},"holes":3},{"line":{"axis":"rows","place":1},"holes":4},`
    + `{"line":{"axis":"rows","place":2},"holes":2},{"line":{"axis":"rows","place":4},"holes":6}]}}]`

const old_progress = `{"last_played":{"level":"patio","number":3},"unfinished":[[{"level":"patio",`
  + `"number":3},{"creases":{"columns":{"length":9,"near":3,"far":0},"rows":{"length":7,"near":0,`
  + `"far":0}},"cuts":[{"column":0,"row":0}],"keeps":[{"column":8,"row":1}]}]],"unhung":[]}`

test "the work and the banners that were saved before there were crosses still open" {
  tab = open_blank_tab()
  tab.store(:local, "banners", old_banners)
  tab.store(:local, "progress", old_progress)
  tab.visit("/")
  expect picture(tab)[..2] == ["O....O...", "........#"] and tab.count(css(".crease")) == 1
  expect is_hung(tab, "Doorway No. 1") and not warns(tab)
  tab.visit("/?banner=doorway-1")
  expect is_solved(tab)
}
