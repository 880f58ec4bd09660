// Steps and questions that the page tests share.
import test_tabs { BrowserTab, css }

// Rows and columns are counted from 1 here, as they are on the page.
pub fn cell(row: Int, column: Int) -> Text { "Row {row}, column {column}" }

// The sheet on the screen, with O for a hole, # for a kept cell and a dot for a blank one.
pub fn picture(tab: BrowserTab) -> List<Text> {
  width = tab.count(css(".counts.of-columns .count"))
  List.filled_by(tab.count(css(".counts.of-rows .count")), row => {
    List.filled_by(width, column => symbol(tab, row + 1, column + 1)).join("")
  })
}

fn symbol(tab: BrowserTab, row: Int, column: Int) -> Text {
  match tab.attribute(cell(row, column), "aria-description") else "" {
    "cut" => "O"
    "kept whole" => "#"
    "whole" => "."
    else => "?"
  }
}
