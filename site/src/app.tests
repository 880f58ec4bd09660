import test_tabs { css, open_tab, role, wait }
import ./playing { after_column, cell, has_dialog, is_hung, picture }

with test_tabs

// The page opens on Doorway No. 1, whose crease is between columns 2 and 3.
//
//     3 2 2 3 1 0 3
//     # # # # # # O
//   4 O O O O # # #
//   2 O # # O # # #
//     # # # # # # O
//   6 O O O O O # O
test "the first sheet is blank, with its counts beside it" {
  tab = open_tab("/")
  expect picture(tab) == [".......", ".......", ".......", ".......", "......."]
  expect tab.texts(css(".counts.of-columns .count")) == ["3", "2", "2", "3", "1", "0", "3"]
  expect tab.texts(css(".counts.of-rows .count")) == ["·", "4", "2", "·", "6"]
}

test "README.md's example works as it's shown" {
  tab = open_tab("/?banner=doorway-1")
  tab.click(after_column(2))
  for (row, column) in [(5, 1), (5, 2), (5, 5), (5, 7), (2, 1), (2, 2), (3, 1), (1, 7), (4, 7)] {
    tab.click(cell(row, column))
  }

  expect picture(tab) == ["......O", "OOOO...", "O..O...", "......O", "OOOOO.O"]
  expect is_hung(tab, "Doorway No. 1")
  wait(1s)
  expect tab.texts(css("dialog p")) == ["1 crease and 9 snips made 14 holes."]
}

test "a snip through a flap makes two holes, and a second click mends both" {
  tab = open_tab("/")
  tab.click(after_column(2))
  tab.click(cell(3, 1))
  tab.click(cell(1, 7))
  expect picture(tab) == ["......O", ".......", "O..O...", ".......", "......."]
  expect tab.is_visible(role(:img, "row 3: 2 holes, done"))
  tab.click(cell(3, 4))
  expect picture(tab) == ["......O", ".......", ".......", ".......", "......."]
  expect tab.is_visible(role(:img, "row 3: 2 holes"))
}

test "a crease that lays one count on another shows both as broken" {
  tab = open_tab("/")
  tab.click(after_column(6))
  expect tab.texts(css(".broken")) == ["0", "3"]
  tab.click(after_column(2))
  expect tab.count(css(".broken")) == 0 and tab.count(css(".crease")) == 1
}

test "a count is ringed only while it's met, and is broken once it can't be" {
  tab = open_tab("/")
  tab.click(cell(3, 5))
  expect tab.texts(css(".met")) == ["1", "0"] and tab.count(css(".broken")) == 0
  tab.click(cell(3, 7))
  expect tab.texts(css(".met")) == ["1", "0", "2"]
  tab.click(cell(3, 1))
  expect tab.texts(css(".met")) == ["1", "0"] and tab.texts(css(".of-rows .broken")) == ["2"]
}

test "the pencil dots a cell, by its button or by the right mouse button" {
  tab = open_tab("/")
  tab.right_click(cell(1, 1))
  tab.click("Keep")
  tab.click(cell(1, 2))
  tab.right_click(cell(1, 3))
  expect picture(tab)[0] == "##O...."
}

test "starting over clears the creases and the cuts, and can be undone" {
  tab = open_tab("/")
  expect tab.is_disabled("Start over") and tab.is_disabled("Undo")
  tab.click(after_column(2))
  tab.click(cell(3, 1))
  tab.click("Start over")
  expect picture(tab)[2] == "......." and tab.count(css(".crease")) == 0
  tab.click("Undo")
  expect picture(tab)[2] == "O..O..."
}

test "a kept cell's dot and a hole can really be seen" {
  tab = open_tab("/")
  tab.right_click(cell(1, 1))
  tab.click(cell(1, 2))
  wait(1s)
  dot = tab.bounding_box(css(".kept circle"))
  hole = tab.bounding_box(css(".cut path"))
  expect dot.width > 2.0 and dot.overlaps(tab.bounding_box(cell(1, 1)))
  expect hole.width > 2.0 and hole.overlaps(tab.bounding_box(cell(1, 2)))
}

test "the help opens and closes, and its keys don't reach the sheet" {
  tab = open_tab("/")
  tab.click("How to play")
  tab.press("h")
  expect tab.count(css("dialog .leaf")) == 4 and tab.count(css(".hinted")) == 0
  tab.click("Got it")
  expect not has_dialog(tab)
}

test "the help explains crosses, trials and holding" {
  tab = open_tab("/")
  tab.click("How to play")
  for words in [
    "To cross out an arrow",
    "clash",
    "no partner",
    "Show me",
    "spare sheet",
    "Hold a finger",
  ] {
    expect tab.has_text(css("dialog"), words)
  }
}

test "the largest sheet fits a phone, and a laptop without scrolling" {
  tab = open_tab("/?banner=plaza-1")
  tab.resize(360, 740)
  expect not tab.overflows_horizontally(css("html"))
  expect tab.bounding_box(cell(1, 1)).width >= 22.0
  tab.resize(1366, 700)
  tools = tab.bounding_box(css(".toolbar"))
  expect tools.y + tools.height <= 700.0
}

test "random clicks and keys never break the page" {
  set_time_limit(120s)
  open_tab("/").run_random_steps(80)
}
