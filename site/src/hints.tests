import test_tabs { css, open_tab }
import ./playing { cell, message, picture }

with test_tabs

test "a hint explains a step first, and only takes it when it's asked again" {
  tab = open_tab("/")
  tab.click("Hint")
  expect message(tab).starts_with("There's a crease between columns 2 and 3.")
  expect tab.attribute(css(".handle.hinted"), "aria-label") == "Crease between columns 2 and 3"
  expect tab.count(css(".crease")) == 0
  tab.click("Do it")
  tab.press("h")
  expect message(tab)
    == "Keep the ringed cells, since a snip there would give column 6 too many holes."
  expect tab.count(css(".cell.hinted")) == 5 and tab.texts(css(".count.hinted")) == ["0"]
  tab.press("h")
  expect picture(tab) == [".....#.", ".....#.", ".....#.", ".....#.", ".....#."]
  tab.click("Undo")
  expect picture(tab)[0] == "......." and tab.count(css(".crease")) == 1
}

test "a hint points out a wrong crease, and then a wrong snip" {
  tab = open_tab("/")
  tab.click("Crease between columns 5 and 6")
  tab.click(cell(1, 1))
  tab.click("Hint")
  expect message(tab).starts_with("There's no crease between columns 5 and 6.")
  tab.click("Crease between columns 2 and 3")
  tab.click("Hint")
  expect message(tab) == "The ringed cell (row 1, column 1) is marked wrongly, so take that back."
  tab.click("Do it")
  expect picture(tab)[0] == "......."
}

test "a hint only argues from odds and evens when nothing plainer will do" {
  tab = open_tab("/?banner=patio-1")
  tab.click("Crease between columns 4 and 5")
  tab.click("Crease between rows 3 and 4")

  // Column 1 is even, so its last cell is whole. But row 2 has room for no pair at all.
  tab.click("Hint")
  expect message(tab)
    == "Keep the ringed cells, since a snip there would give row 2 too many holes."
  expect tab.count(css(".cell.hinted")) == 8
}

test "a hint goes when the player moves, or opens another puzzle" {
  tab = open_tab("/")
  tab.click("Hint")
  expect tab.count(css(".hinted")) == 1
  tab.click(each(cell(1, 7), "Next puzzle"))
  expect tab.count(css(".hinted")) == 0 and tab.is_visible("Hint")
}

test "hints alone finish a banner" {
  set_time_limit(120s)
  tab = open_tab("/")
  for _ in 0..50 { tab.press("h") }
  expect message(tab).ends_with("It's finished!") and tab.count(css(".hung")) == 1
}
