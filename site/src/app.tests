import random
import test_tabs { css, open_tab, role, wait }
import ./playing { after_column, all_but_finish, cell, has_dialog, open_touch_screen, picture }

with test_tabs

// The page opens on Doorway No. 1, whose crease is between columns 2 and 3.
//
//     3 2 2 3 1 0 3
//     # # # # # # O
//   4 O O O O # # #
//   2 O # # O # # #
//     # # # # # # O
//   6 O O O O O # O
test "the first sheet is blank, with its counts beside it" {
  tab = open_tab("/")
  expect picture(tab) == [".......", ".......", ".......", ".......", "......."]
  expect tab.texts(css(".counts.of-columns .count")) == ["3", "2", "2", "3", "1", "0", "3"]
  expect tab.texts(css(".counts.of-rows .count")) == ["·", "4", "2", "·", "6"]
}

test "a snip through a flap makes two holes, and a second click mends both" {
  tab = open_tab("/")
  tab.click(after_column(2))
  tab.click(cell(3, 1))
  tab.click(cell(1, 7))
  expect picture(tab) == ["......O", ".......", "O..O...", ".......", "......."]
  expect tab.is_visible(role(:img, "row 3: 2 holes, done"))
  tab.click(cell(3, 4))
  expect picture(tab) == ["......O", ".......", ".......", ".......", "......."]
  expect tab.is_visible(role(:img, "row 3: 2 holes"))
}

test "a crease that lays one count on another shows both as broken" {
  tab = open_tab("/")
  tab.click(after_column(6))
  expect tab.texts(css(".broken")) == ["0", "3"]
  tab.click(after_column(2))
  expect tab.count(css(".broken")) == 0 and tab.count(css(".crease")) == 1
}

test "a count is ringed only while it's met, and is broken once it can't be" {
  tab = open_tab("/")
  tab.click(cell(3, 5))
  expect tab.texts(css(".met")) == ["1", "0"] and tab.count(css(".broken")) == 0
  tab.click(cell(3, 7))
  expect tab.texts(css(".met")) == ["1", "0", "2"]
  tab.click(cell(3, 1))
  expect tab.texts(css(".met")) == ["1", "0"] and tab.texts(css(".of-rows .broken")) == ["2"]
}

test "the pencil dots a cell, by its button or by the right mouse button" {
  tab = open_tab("/")
  tab.right_click(cell(1, 1))
  tab.click("Keep")
  tab.click(cell(1, 2))
  tab.right_click(cell(1, 3))
  expect picture(tab)[0] == "##O...."
}

test "a fast drag cuts every blank cell on its way, spares a kept one, and is one step to undo" {
  tab = open_tab("/")
  tab.right_click(cell(2, 3))
  tab.point_at(cell(2, 1), 9.0, 9.0)
  tab.pointer_down()
  tab.point_at(cell(2, 6), 9.0, 9.0)
  tab.pointer_up()
  tab.point_at(cell(2, 7), 9.0, 9.0)
  expect picture(tab)[1] == "OO#OOO."
  tab.click("Undo")
  expect picture(tab)[1] == "..#...."
  tab.click("Redo")
  expect picture(tab)[1] == "OO#OOO."
}

test "a drag across a crease doesn't mend the holes that it has just made" {
  tab = open_tab("/")
  tab.click(after_column(2))
  tab.drag(cell(2, 1), cell(2, 4))
  expect picture(tab)[1] == "OOOO..."
}

test "a drag that goes round the outside of the sheet doesn't cut across it" {
  tab = open_tab("/")
  tab.point_at(cell(1, 1), 9.0, 9.0)
  tab.pointer_down()
  tab.point_at(cell(1, 1), 9.0, -20.0)
  tab.point_at(cell(1, 7), 9.0, -20.0)
  tab.point_at(cell(1, 7), 9.0, 9.0)
  tab.pointer_up()
  expect picture(tab)[0] == "O.....O"
}

test "a fast drag that ends past the edge cuts all the way to it" {
  tab = open_tab("/")
  tab.point_at(cell(2, 1), 9.0, 9.0)
  tab.pointer_down()
  tab.point_at(cell(2, 7), 110.0, 9.0)
  tab.pointer_up()
  expect picture(tab)[1] == "OOOOOOO"
}

// Each drag goes in straight or diagonal leaps, on the sheet or in the ring of cells round it.
test "a drag cuts just the cells that it passes over, wherever it goes" {
  set_time_limit(120s)
  tab = open_tab("/")
  size = tab.bounding_box(css(".paper")).width / 7.0
  var rng = random.new(1)
  for _ in 0..12 {
    var x = rng.below(7), y = rng.below(5)
    var passed: List<(Int, Int)> = [(x, y)]
    tab.hover(cell(y + 1, x + 1))
    tab.pointer_down()
    for _ in 0..6 {
      (right, down) = (rng.below(3) - 1, rng.below(3) - 1)
      for _ in 0..rng.below(9) {
        if not (-1 <= x + right <= 7 and -1 <= y + down <= 5) { break }
        (x, y) = (x + right, y + down)
        passed.push((x, y))
      }

      tab.point_at(css(".paper"), (F64(x) + 0.5) * size, (F64(y) + 0.5) * size)
    }

    tab.pointer_up()
    expect picture(tab) == List.filled_by(5, row => {
      List.filled_by(7, column => if passed.has((column, row)) { "O" } else { "." }).join("")
    })

    tab.click("Start over")
  }
}

test "an undo in the middle of a drag ends the drag" {
  tab = open_tab("/")
  tab.point_at(cell(2, 1), 9.0, 9.0)
  tab.pointer_down()
  tab.press("control+z")
  tab.point_at(cell(2, 4), 9.0, 9.0)
  tab.pointer_up()
  expect picture(tab)[1] == "......."
}

test "a tap cuts once, and a canceled touch stops cutting" {
  tab = open_touch_screen("doorway-1", 1280, 800)
  tab.tap(cell(1, 7))
  tab.finger_down(cell(1, 1), 9.0, 9.0)
  tab.finger_move(cell(1, 2), 9.0, 9.0)
  tab.cancel_touch()
  tab.point_at(cell(1, 5), 9.0, 9.0)
  expect picture(tab)[0] == "OO....O"
}

test "a drag stops at the snip that finishes the banner" {
  tab = open_tab("/")
  all_but_finish(tab)
  for (row, column) in [(5, 4), (5, 5), (1, 7)] { tab.click(cell(row, column)) }
  tab.point_at(cell(5, 4), 9.0, 9.0)
  tab.pointer_down()
  tab.point_at(cell(5, 6), 9.0, 9.0)
  tab.pointer_up()
  expect picture(tab)[4] == "OOOOO.O" and tab.count(css(".hung")) == 1
}

test "two fingers on the sheet cut nothing, under them or between them" {
  tab = open_touch_screen("doorway-1", 1280, 800)
  tab.finger_down(cell(1, 1), 9.0, 9.0)
  tab.finger_down(cell(1, 7), 9.0, 9.0, finger: 2)
  tab.finger_move(cell(1, 1), 12.0, 9.0)
  expect picture(tab)[0] == "......."
}

test "the keyboard moves round the sheet, stops at its edge, and uses both tools" {
  tab = open_tab("/")
  tab.focus(cell(1, 1))
  for key in ["up", "right", "space", "down", "k", "enter"] { tab.press(key) }
  expect picture(tab)[..2] == [".O.....", ".#....."]
  expect tab.is_focused(cell(2, 2))
}

test "the keyboard also goes left, takes the scissors back, undoes and redoes" {
  tab = open_tab("/")
  tab.focus(cell(1, 3))
  for key in ["k", "c", "left", "space", "control+z"] { tab.press(key) }
  expect picture(tab)[0] == "......."
  tab.press("control+shift+z")
  expect picture(tab)[0] == ".O....."
}

test "starting over clears the creases and the cuts, and can be undone" {
  tab = open_tab("/")
  expect tab.is_disabled("Start over") and tab.is_disabled("Undo")
  tab.click(after_column(2))
  tab.click(cell(3, 1))
  tab.click("Start over")
  expect picture(tab)[2] == "......." and tab.count(css(".crease")) == 0
  tab.click("Undo")
  expect picture(tab)[2] == "O..O..."
}

test "a kept cell's dot and a hole can really be seen" {
  tab = open_tab("/")
  tab.right_click(cell(1, 1))
  tab.click(cell(1, 2))
  wait(1s)
  dot = tab.bounding_box(css(".kept circle"))
  hole = tab.bounding_box(css(".cut path"))
  expect dot.width > 2.0 and dot.overlaps(tab.bounding_box(cell(1, 1)))
  expect hole.width > 2.0 and hole.overlaps(tab.bounding_box(cell(1, 2)))
}

test "the help opens and closes, and its keys don't reach the sheet" {
  tab = open_tab("/")
  tab.click("How to play")
  tab.press("h")
  expect tab.count(css("dialog .leaf")) == 4 and tab.count(css(".hinted")) == 0
  tab.click("Got it")
  expect not has_dialog(tab)
}

test "the help explains crosses, trials and holding" {
  tab = open_tab("/")
  tab.click("How to play")
  for words in [
    "To cross out an arrow",
    "clash",
    "no partner",
    "Show me",
    "spare sheet",
    "Hold a finger",
  ] {
    expect tab.has_text(css("dialog"), words)
  }
}

test "the largest sheet fits a phone, and a laptop without scrolling" {
  tab = open_tab("/?banner=plaza-1")
  tab.resize(360, 740)
  expect not tab.overflows_horizontally(css("html"))
  expect tab.bounding_box(cell(1, 1)).width >= 22.0
  tab.resize(1366, 700)
  tools = tab.bounding_box(css(".toolbar"))
  expect tools.y + tools.height <= 700.0
}

test "random clicks and keys never break the page" {
  set_time_limit(120s)
  open_tab("/").run_random_steps(80)
}
