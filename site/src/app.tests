import test_tabs { css, open_tab, role }
import ./playing { cell, picture }

with test_tabs

// The page opens on Doorway No. 1, whose crease is between columns 2 and 3.
//
//     3 2 2 3 1 0 3
//     # # # # # # O
//   4 O O O O # # #
//   2 O # # O # # #
//     # # # # # # O
//   6 O O O O O # O
test "the first sheet is blank, with its counts beside it" {
  tab = open_tab("/")
  expect picture(tab) == [".......", ".......", ".......", ".......", "......."]
  expect tab.texts(css(".counts.of-columns .count")) == ["3", "2", "2", "3", "1", "0", "3"]
  expect tab.texts(css(".counts.of-rows .count")) == ["·", "4", "2", "·", "6"]
}

test "a snip through a flap makes two holes, and a second click mends both" {
  tab = open_tab("/")
  tab.click("Crease between columns 2 and 3")
  tab.click(cell(3, 1))
  tab.click(cell(1, 7))
  expect picture(tab) == ["......O", ".......", "O..O...", ".......", "......."]
  expect tab.is_visible(role(:img, "row 3: 2 holes, done"))
  tab.click(cell(3, 4))
  expect picture(tab) == ["......O", ".......", ".......", ".......", "......."]
  expect tab.is_visible(role(:img, "row 3: 2 holes"))
}

test "a crease that lays one count on another shows both as broken" {
  tab = open_tab("/")
  tab.click("Crease between columns 6 and 7")
  expect tab.texts(css(".broken")) == ["0", "3"]
  tab.click("Crease between columns 2 and 3")
  expect tab.count(css(".broken")) == 0 and tab.count(css(".crease")) == 1
}
