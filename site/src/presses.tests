// Presses at the edge of a cell.
import test_tabs { BrowserTab, css, open_tab, wait }
import ./playing { all_but_finish, cell, holes, is_solved, open_phone, picture }

with test_tabs

// Where a point of an element is in `main`, which also has whatever lies just outside the element.
fn in_main(tab: BrowserTab, target: Str, x: F64, y: F64) -> (F64, F64) {
  (page, box) = (tab.bounding_box(css("main")), tab.bounding_box(target))
  (box.x - page.x + x, box.y - page.y + y)
}

fn hold_with_wobble(tab: BrowserTab, at: (F64, F64), right: F64, down: F64) {
  tab.finger_down(css("main"), at.0, at.1)
  tab.finger_move(css("main"), at.0 + right, at.1 + down)
  wait(1s)
  tab.finger_up()
}

test "a finger that just misses the sheet may wobble as it holds, and may drag" {
  tab = open_phone("patio-3")
  side = tab.bounding_box(cell(3, 1)).width
  miss = in_main(tab, cell(3, 1), -3.0, side / 2.0)
  hold_with_wobble(tab, miss, 0.0, 1.0)
  expect picture(tab)[2] == "#........" and holes(tab) == []
  for target in ["Undo", "Keep"] { tab.tap(target) }
  hold_with_wobble(tab, miss, 0.0, 1.0)
  expect picture(tab)[2] == "O........"
  for target in ["Undo", "Cut"] { tab.tap(target) }
  hold_with_wobble(tab, miss, 2.5 * side, 0.0)
  expect picture(tab)[2] == "OOO......" and tab.count(css(".cell.kept")) == 0
}

test "a hold that wobbles just outside the last cell to cut finishes nothing" {
  tab = open_phone("doorway-1")
  all_but_finish(tab)
  side = tab.bounding_box(cell(1, 7)).width
  hold_with_wobble(tab, in_main(tab, cell(1, 7), side + 3.0, side / 2.0), 1.0, 0.0)
  expect picture(tab)[0] == "......#" and not is_solved(tab) and tab.count(css(".hung")) == 0
}

test "a click on the line between two columns cuts one cell, though it slides along the line" {
  tab = open_tab("/?banner=patio-3")
  paper = tab.bounding_box(css(".paper"))
  (x, y) = ((paper.x + paper.width / 3.0).floor(), (paper.y + paper.height * 2.5 / 7.0).floor())
  tab.point_at(css(".paper"), x - paper.x, y - paper.y)
  tab.pointer_down()
  tab.point_at(css(".paper"), x - paper.x, y - paper.y + 1.0)
  tab.pointer_up()
  expect holes(tab) == [(3, 3)] or holes(tab) == [(3, 4)]
}

test "a hold half a pixel inside a cell dots it alone, though it wobbles toward the middle" {
  tab = open_phone("patio-3")
  side = tab.bounding_box(cell(3, 3)).width
  hold_with_wobble(tab, in_main(tab, cell(3, 3), side - 0.5, side / 2.0), -3.0, 0.0)
  expect picture(tab)[2] == "..#......" and tab.count(css(".cell.kept, .cell.cut")) == 1
}
