// Dragging the mouse across the sheet.
import random
import test_tabs { css, open_tab }
import ./playing { after_column, all_but_finish, cell, picture }

with test_tabs

test "a fast drag cuts every blank cell on its way, spares a kept one, and is one step to undo" {
  tab = open_tab("/")
  tab.right_click(cell(2, 3))
  tab.point_at(cell(2, 1), 9.0, 9.0)
  tab.pointer_down()
  tab.point_at(cell(2, 6), 9.0, 9.0)
  tab.pointer_up()
  tab.point_at(cell(2, 7), 9.0, 9.0)
  expect picture(tab)[1] == "OO#OOO."
  tab.click("Undo")
  expect picture(tab)[1] == "..#...."
  tab.click("Redo")
  expect picture(tab)[1] == "OO#OOO."
}

test "a drag across a crease doesn't mend the holes that it has just made" {
  tab = open_tab("/")
  tab.click(after_column(2))
  tab.drag(cell(2, 1), cell(2, 4))
  expect picture(tab)[1] == "OOOO..."
}

test "a drag that goes round the outside of the sheet doesn't cut across it" {
  tab = open_tab("/")
  tab.point_at(cell(1, 1), 9.0, 9.0)
  tab.pointer_down()
  tab.point_at(cell(1, 1), 9.0, -20.0)
  tab.point_at(cell(1, 7), 9.0, -20.0)
  tab.point_at(cell(1, 7), 9.0, 9.0)
  tab.pointer_up()
  expect picture(tab)[0] == "O.....O"
}

test "a fast drag that ends past the edge cuts all the way to it" {
  tab = open_tab("/")
  tab.point_at(cell(2, 1), 9.0, 9.0)
  tab.pointer_down()
  tab.point_at(cell(2, 7), 110.0, 9.0)
  tab.pointer_up()
  expect picture(tab)[1] == "OOOOOOO"
}

// Each drag goes in straight or diagonal leaps, on the sheet or in the ring of cells round it.
test "a drag cuts just the cells that it passes over, wherever it goes" {
  set_time_limit(120s)
  tab = open_tab("/")
  size = tab.bounding_box(css(".paper")).width / 7.0
  var rng = random.new(1)
  for _ in 0..12 {
    var x = rng.below(7), y = rng.below(5)
    var passed: List<(Int, Int)> = [(x, y)]
    tab.hover(cell(y + 1, x + 1))
    tab.pointer_down()
    for _ in 0..6 {
      (right, down) = (rng.below(3) - 1, rng.below(3) - 1)
      for _ in 0..rng.below(9) {
        if not (-1 <= x + right <= 7 and -1 <= y + down <= 5) { break }
        (x, y) = (x + right, y + down)
        passed.push((x, y))
      }

      tab.point_at(css(".paper"), (F64(x) + 0.5) * size, (F64(y) + 0.5) * size)
    }

    tab.pointer_up()
    expect picture(tab) == List.filled_by(5, row => {
      List.filled_by(7, column => if passed.has((column, row)) { "O" } else { "." }).join("")
    })

    tab.click("Start over")
  }
}

test "an undo in the middle of a drag ends the drag" {
  tab = open_tab("/")
  tab.point_at(cell(2, 1), 9.0, 9.0)
  tab.pointer_down()
  tab.press("control+z")
  tab.point_at(cell(2, 4), 9.0, 9.0)
  tab.pointer_up()
  expect picture(tab)[1] == "......."
}

test "a drag stops at the snip that finishes the banner" {
  tab = open_tab("/")
  all_but_finish(tab)
  for (row, column) in [(5, 4), (5, 5), (1, 7)] { tab.click(cell(row, column)) }
  tab.point_at(cell(5, 4), 9.0, 9.0)
  tab.pointer_down()
  tab.point_at(cell(5, 6), 9.0, 9.0)
  tab.pointer_up()
  expect picture(tab)[4] == "OOOOO.O" and tab.count(css(".hung")) == 1
}
