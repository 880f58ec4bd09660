import test_tabs { css, open_tab }
import ../playing { after_column, all_but_finish, cell, message }

with test_tabs

test "the creases are counted as they're made, and the message asks for the next" {
  tab = open_tab("/?banner=street-1")
  expect tab.texts(css(".crease-counts li")) == ["0 of 2 creases down", "0 of 1 crease across"]
  expect message(tab).contains("arrow under the sheet")
  tab.click(after_column(2))
  tab.click(after_column(8))
  expect tab.texts(css(".crease-counts li")) == ["2 of 2 creases down", "0 of 1 crease across"]
  expect message(tab).contains("arrow beside the sheet")
  expect tab.texts(css(".counts.of-columns .echo")) == ["1", "4", "2", "1", "6"]
}

test "with Keep in hand, the message doesn't say that an arrow will fold" {
  tab = open_tab("/")
  tab.press("k")
  expect message(tab).starts_with("Keep crosses out an arrow")
  tab.press("c")
  expect message(tab).ends_with("to fold it there.")
}

test "each kind of mistake is named, with its row or column" {
  tab = open_tab("/")
  tab.click(after_column(1))
  expect message(tab) == "That fold lays column 1 on column 2, but their counts differ."
  tab.click(after_column(2))
  tab.click(cell(1, 6))
  expect message(tab) == "There are too many holes in column 6."
  tab.click("Undo")
  tab.right_click(cell(5, 1))
  expect message(tab) == "There's no room left in row 5 for its 6 holes."
  tab.click("Undo")
  tab.click(cell(3, 7))
  tab.right_click(cell(3, 5))
  tab.right_click(cell(3, 6))
  expect message(tab) == "The rest of row 3 can only be cut in pairs, which can't bring it to 2."
}

test "paper that comes loose is striped, and is a mistake once it's kept" {
  tab = open_tab("/")
  tab.click(cell(1, 2))
  tab.click(cell(2, 1))
  expect tab.count(css(".loose")) == 1 and tab.attribute(css(".loose"), "aria-label") == cell(1, 1)
  expect message(tab).starts_with("The striped paper has come loose.")
  tab.right_click(cell(1, 1))
  tab.right_click(cell(1, 6))
  expect message(tab).starts_with("The holes have parted cells")
}

test "the last snip finishes the banner, with no need to dot the rest" {
  tab = open_tab("/")
  all_but_finish(tab)
  expect message(tab).starts_with("Snip until")
  tab.click(cell(1, 7))
  expect message(tab).ends_with("It's finished!")
}

test "the longest hint doesn't move the tools, on a phone or in a narrow window" {
  tab = open_tab("/?banner=plaza-2")
  tab.resize(each(360, 530, 580, 900, 1000), 800)
  tab.click(after_column(9))
  before = tab.bounding_box(css(".toolbar"))
  tab.press("h")
  expect message(tab).contains("no partner") and tab.bounding_box(css(".toolbar")) == before
}
