// Steps and questions that the page tests share.
import test_tabs { BrowserTab, css }

// Rows and columns are counted from 1 here, as they are on the page.
pub fn cell(row: Int, column: Int) -> Text { "Row {row}, column {column}" }

// The sheet on the screen, with O for a hole, # for a kept cell and a dot for a blank one.
pub fn picture(tab: BrowserTab) -> List<Text> {
  width = tab.count(css(".counts.of-columns .count"))
  List.filled_by(tab.count(css(".counts.of-rows .count")), row => {
    List.filled_by(width, column => symbol(tab, row + 1, column + 1)).join("")
  })
}

fn symbol(tab: BrowserTab, row: Int, column: Int) -> Text {
  match tab.attribute(cell(row, column), "aria-description") else "" {
    "cut" => "O"
    "kept whole" => "#"
    "whole" => "."
    else => "?"
  }
}

pub fn message(tab: BrowserTab) -> Text { tab.texts(css(".message")).join("") }

// Makes every snip of Doorway No. 1 but the one at row 1, column 7.
pub fn all_but_finish(tab: BrowserTab) {
  tab.click("Crease between columns 2 and 3")
  for (row, column) in [(2, 1), (2, 2), (3, 1), (4, 7), (5, 1), (5, 2), (5, 5), (5, 7)] {
    tab.click(cell(row, column))
  }
}

pub fn finish(tab: BrowserTab) {
  all_but_finish(tab)
  tab.click(cell(1, 7))
}
