import test_tabs { BrowserTab, css, open_tab }
import ../playing { after_column, after_row, cell }
import ../art/motif { Motif }

with test_tabs

// The first four columns are doubled, and so are the first four rows.
fn open_folded() -> BrowserTab {
  tab = open_tab("/?banner=street-1")
  tab.click(after_column(2))
  tab.click(after_row(2))
  tab
}

fn shape(tab: BrowserTab, row: Int, column: Int) -> Motif? {
  outline = try tab.attribute(css("[aria-label='{cell(row, column)}'] path"), "d")
  Motif.all.first_where(motif => motif.outline == outline)
}

test "a hole's shape tells its layers, as the legend says" {
  tab = open_folded()
  for (row, column) in [(1, 1), (1, 6), (6, 1), (6, 6)] { tab.click(cell(row, column)) }
  expect tab.count(css(".cell.cut")) == 4 + 2 + 2 + 1
  expect shape(tab, 4, 4) == :flower and shape(tab, 6, 4) == :heart and shape(tab, 6, 6) == :diamond
  expect shape(tab, 1, 6) == :upturned_heart and shape(tab, 4, 6) == :heart
  expect tab.texts(css(".legend li")) == ["1 layer", "2 layers", "4 layers"]
  expect tab.attribute(css(".legend li:last-child path"), "d") == Motif.flower.outline
}

test "pointing at a cell lights all that a snip there would cut" {
  tab = open_folded()
  tab.hover(cell(2, 1))
  expect tab.count(css(".lit")) == 4
  expect tab.count(css(".lit[aria-label='{cell(3, 4)}']")) == 1
  tab.hover("Hint")
  expect tab.count(css(".lit")) == 0
}

test "each crease is drawn on the line that its handle names" {
  tab = open_folded()
  corner = tab.bounding_box(cell(3, 3))
  expect (tab.bounding_box(css(".crease.of-columns")).x - corner.x).abs() < 3.0
  expect (tab.bounding_box(css(".crease.of-rows")).y - corner.y).abs() < 3.0
  handle = tab.bounding_box(after_column(2))
  expect (handle.x + handle.width / 2.0 - corner.x).abs() < 1.0
}

test "there's an arrow for every line of the largest sheet, and each makes its own crease" {
  tab = open_tab("/?banner=plaza-1")
  (is_column, length) = each((true, 13), (false, 9))
  for after in 1..length {
    arrow = if is_column { after_column(after) } else { after_row(after) }
    tab.click(arrow)
    expect tab.attribute(css(".handle[aria-pressed=true]"), "aria-label") == arrow
    tab.click(arrow)
    expect tab.count(css(".crease")) == 0
  }
}
