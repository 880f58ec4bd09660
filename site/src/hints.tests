import test_tabs { BrowserTab, css, open_tab }
import ./playing { after_column, after_row, arrows, cell, crosses, folds, message, picture, play }

with test_tabs

test "a hint explains a step first, and only takes it when it's asked again" {
  tab = open_tab("/")
  for column in [1, 3, 4, 5, 6] { tab.right_click(after_column(column)) }
  tab.click("Hint")
  expect message(tab)
    == "There's a crease between columns 2 and 3. "
      + "The arrows that aren't crossed out allow no folding without it."
  expect tab.attribute(css(".handle.hinted"), "aria-label") == after_column(2)
  expect tab.count(css(".crease")) == 0
  tab.click("Do it")
  tab.press("h")
  expect message(tab)
    == "Keep the ringed cells, since a snip there would give column 6 too many holes."
  expect tab.count(css(".cell.hinted")) == 5 and tab.texts(css(".count.hinted")) == ["0"]
  tab.press("h")
  expect picture(tab) == [".....#.", ".....#.", ".....#.", ".....#.", ".....#."]
  tab.click("Undo")
  expect picture(tab)[0] == "......." and tab.count(css(".crease")) == 1
}

test "a hint points out a wrong crease, and then a wrong snip" {
  tab = open_tab("/")
  tab.click(after_column(5))
  tab.click(cell(1, 1))
  tab.click("Hint")
  expect message(tab).starts_with("There's no crease between columns 5 and 6.")
  tab.click(after_column(2))
  tab.click("Hint")
  expect message(tab) == "The ringed cell (row 1, column 1) is marked wrongly, so take that back."
  tab.click("Do it")
  expect picture(tab)[0] == "......."
}

test "a hint only argues from odds and evens when nothing plainer will do" {
  tab = open_tab("/?banner=patio-1")
  tab.click(after_column(4))
  tab.click(after_row(3))

  // Column 1 is even, so its last cell is whole. But row 2 has room for no pair at all.
  tab.click("Hint")
  expect message(tab)
    == "Keep the ringed cells, since a snip there would give row 2 too many holes."
  expect tab.count(css(".cell.hinted")) == 8
}

test "a hint goes when the player moves, or opens another puzzle" {
  tab = open_tab("/")
  tab.click("Hint")
  expect tab.count(css(".hinted")) == 3
  tab.click(each(cell(1, 7), "Next puzzle"))
  expect tab.count(css(".hinted")) == 0 and tab.is_visible("Hint")
}

test "a hint comes back when the move that sent it away is undone" {
  tab = open_tab("/?banner=doorway-1")
  tab.click("Hint")
  said = message(tab)
  expect arrows(tab, ".hinted") == [after_column(1)]
  tab.click(cell(1, 7))
  expect tab.count(css(".hinted")) == 0
  tab.click("Undo")
  expect arrows(tab, ".hinted") == [after_column(1)] and message(tab) == said
  tab.click("Do it")
  expect crosses(tab) == [after_column(1)]
}

test "hints alone finish a banner" {
  set_time_limit(120s)
  tab = open_tab("/")
  for _ in 0..60 { tab.press("h") }
  expect message(tab).ends_with("It's finished!") and tab.count(css(".hung")) == 1
}

// Follows so many hints, and says what each did to the one arrow that it lit.
fn follow(tab: BrowserTab, hints: Int) -> List<Text> {
  List.filled_by(hints, _ => {
    tab.press("h")
    [lit] = arrows(tab, ".hinted") else panic("a hint lights one arrow")
    tab.press("h")
    if folds(tab).has(lit) {
      fold(lit)
    } else if crosses(tab).has(lit) {
      lit
    } else {
      "clear {lit}"
    }
  })
}

fn fold(arrow: Str) -> Text { "fold {arrow}" }

fn lit_counts(tab: BrowserTab) -> List<Text> { tab.texts(css(".count.hinted")) }

test "hints cross out each arrow that has a clash, and then fold at the one that's left" {
  set_time_limit(120s)
  tab = open_tab("/")
  tab.press("h")
  expect message(tab)
    == "There's no crease between columns 1 and 2. "
      + "It would lay together columns 1 and 2, whose counts are 3 and 2."
  expect arrows(tab, ".hinted") == [after_column(1)] and lit_counts(tab) == ["3", "2"]
  tab.press("h")
  expect crosses(tab) == [after_column(1)]
  expect follow(tab, 5) == [3, 4, 5, 6].map(after_column) + [fold(after_column(2))]
  play(tab, :solve)
  expect crosses(tab) == []
  tab.press_in("Cut it again", "space")
  expect crosses(tab) == []
  play(tab, :crease)
  tab.press("h")
  expect message(tab).starts_with("Keep the ringed cells") and arrows(tab, ".hinted") == []
}

test "a wrong cross goes first, then a wrong crease, and then the first arrow that's left" {
  tab = open_tab("/?banner=patio-3")
  tab.right_click(after_column(3))
  for target in [after_column(7), "Hint"] { tab.click(target) }
  expect message(tab)
    == "The arrow between columns 3 and 4 is crossed out wrongly, so take that cross away."
  expect arrows(tab, ".hinted") == [after_column(3)]
  tab.click("Do it")
  expect crosses(tab) == [] and folds(tab) == [after_column(7)]
  tab.click("Hint")
  expect message(tab)
    == "There's no crease between columns 7 and 8. "
      + "It would lay together columns 7 and 8, whose counts are 1 and 3."
  expect lit_counts(tab) == ["1", "3"]
  tab.click("Do it")
  expect crosses(tab) == [after_column(7)] and folds(tab) == []
  tab.click("Hint")
  expect arrows(tab, ".hinted") == [after_column(1)]
}

test "a crease with no partner lights the arrows that would fit opposite, or says that none would" {
  tab = open_tab("/?banner=plaza-2")
  for target in [after_column(6), "Hint"] { tab.click(target) }
  expect message(tab)
    == "There's no crease between columns 6 and 7. "
      + "A second crease is needed, and no flap would fit opposite."
  expect arrows(tab, ".partner") == [] and not tab.is_visible("Show me")
  for target in ["Do it", after_column(9), "Hint"] { tab.click(target) }
  expect message(tab)
    == "There's no crease between columns 9 and 10. "
      + "It has no partner: each arrow that fits opposite (after columns 1–2) clashes or is crossed out."
  expect arrows(tab, ".hinted") == [after_column(9)]
  expect arrows(tab, ".partner") == [after_column(1), after_column(2)]
  expect not tab.is_visible("Show me")
}

test "hints leave a trial until no arrow has a plainer reason" {
  set_time_limit(120s)
  tab = open_tab("/?banner=street-1")
  expect follow(tab, 4) == [1, 3, 4].map(after_column) + [fold(after_column(2))]
  expect follow(tab, 6) == [5, 6, 7, 9, 10].map(after_column) + [fold(after_column(8))]
  expect follow(tab, 4) == [3, 4, 5, 6].map(after_row)
  tab.press("h")
  expect message(tab) == "There's no crease between rows 1 and 2. Only cutting shows why."
  tab.click("Show me")
  expect tab.texts(css("dialog .folding"))
    == ["Folding 1 of 1: creases after columns 2 and 8, and after row 1"]
  tab.click("Skip to the fault")
  expect tab.has_text(css(".telling"), "The fault.")
  for target in ["Close", "Do it"] { tab.click(target) }
  expect follow(tab, 1) == [fold(after_row(2))]
}
