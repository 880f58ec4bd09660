import test_tabs { open_tab }
import ./playing { after_column, cell, picture }

with test_tabs

test "the keyboard moves round the sheet, stops at its edge, and uses both tools" {
  tab = open_tab("/")
  tab.focus(cell(1, 1))
  for key in ["up", "right", "space", "down", "k", "enter"] { tab.press(key) }
  expect picture(tab)[..2] == [".O.....", ".#....."]
  expect tab.is_focused(cell(2, 2))
}

test "the keyboard also goes left, takes the scissors back, undoes and redoes" {
  tab = open_tab("/")
  tab.focus(cell(1, 3))
  for key in ["k", "c", "left", "space", "control+z"] { tab.press(key) }
  expect picture(tab)[0] == "......."
  tab.press("control+shift+z")
  expect picture(tab)[0] == ".O....."
}

test "Tab leaves the sheet for its arrows, and Shift+Tab comes back to the same cell" {
  tab = open_tab("/?banner=doorway-1")
  tab.click(cell(3, 4))
  for key in ["right", "tab"] { tab.press(key) }
  expect tab.is_focused(after_column(1))
  tab.press("shift+tab")
  expect tab.is_focused(cell(3, 5))
}
