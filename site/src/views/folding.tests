import test_tabs { css, open_blank_tab, open_tab }
import ../playing { after_column, after_row, cell }

with test_tabs

test "the folded sheet has a leaf for each part that the creases make" {
  tab = open_tab("/?banner=street-1")
  expect tab.count(css("aside .leaf")) == 1 and tab.is_visible("Your sheet, still flat")
  tab.click(after_column(8))
  tab.click(after_row(2))
  tab.click(cell(1, 11))
  expect tab.count(css("aside .leaf")) == 4 and tab.is_visible("Your sheet, folded")
  corner = "aside .band.near .leaf.far"
  expect tab.attribute(css("{corner} svg"), "viewBox") == "160 0 60 40"
  expect (tab.attribute(css("{corner} path"), "d") else "").contains("M210 10m")
}

test "a flap comes to rest on the paper beside its crease" {
  tab = open_blank_tab()
  tab.set_reduced_motion(true)
  tab.visit("/")
  tab.click(after_column(2))
  flap = tab.bounding_box(css("aside .leaf.near"))
  base = tab.bounding_box(css("aside .leaf.base"))
  expect (flap.x - base.x).abs() < 1.0 and (flap.width / base.width - 0.4).abs() < 0.01
}
