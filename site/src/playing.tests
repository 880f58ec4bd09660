// Steps and questions that the page tests share.
import test_tabs { BrowserTab, css, open_blank_tab, role }

pub fn open_phone(slug: Str) -> BrowserTab { open_touch_screen(slug, 390, 844) }

pub fn open_touch_screen(slug: Str, width: Int, height: Int) -> BrowserTab {
  tab = open_blank_tab()
  tab.add_touch_screen()
  tab.resize(width, height)
  tab.visit("/?banner={slug}")
  tab
}

// Rows and columns are counted from 1 here, as they are on the page.
pub fn cell(row: Int, column: Int) -> Text { "Row {row}, column {column}" }

pub fn after_column(column: Int) -> Text { "Crease between columns {column} and {column + 1}" }

pub fn after_row(row: Int) -> Text { "Crease between rows {row} and {row + 1}" }

// The arrows that match a selector, with those under the sheet first.
pub fn arrows(tab: BrowserTab, selector: Str) -> List<Text> {
  every_arrow =
    List.filled_by(12, at => after_column(at + 1)) + List.filled_by(8, at => after_row(at + 1))
  every_arrow.filter(label => tab.count(css(".handle{selector}[aria-label='{label}']")) == 1)
}

// An arrow counts only if it's both drawn and described as crossed out.
pub fn crosses(tab: BrowserTab) -> List<Text> {
  expect tab.count(css(".crossed")) == tab.count(css(".handle[aria-description]"))
  arrows(tab, ".crossed[aria-description='crossed out']")
}

pub fn folds(tab: BrowserTab) -> List<Text> { arrows(tab, "[aria-pressed=true]") }

// The sheet on the screen, with O for a hole, # for a kept cell and a dot for a blank one.
pub fn picture(tab: BrowserTab) -> List<Text> {
  width = tab.count(css(".counts.of-columns .count"))
  List.filled_by(tab.count(css(".counts.of-rows .count")), row => {
    List.filled_by(width, column => symbol(tab, row + 1, column + 1)).join("")
  })
}

fn symbol(tab: BrowserTab, row: Int, column: Int) -> Text {
  match tab.attribute(cell(row, column), "aria-description") else "" {
    "cut" => "O"
    "kept whole" => "#"
    "whole" => "."
    else => "?"
  }
}

pub fn message(tab: BrowserTab) -> Text { tab.texts(css(".message")).join("") }

// Makes every snip of Doorway No. 1 but the one at row 1, column 7.
pub fn all_but_finish(tab: BrowserTab) {
  tab.click(after_column(2))
  for (row, column) in [(2, 1), (2, 2), (3, 1), (4, 7), (5, 1), (5, 2), (5, 5), (5, 7)] {
    tab.click(cell(row, column))
  }
}

pub fn finish(tab: BrowserTab) {
  all_but_finish(tab)
  tab.click(cell(1, 7))
}

pub type Play = snip | dot | crease | cross | undo | redo | start_over | hint | solve

pub type Plays = List<Play> where it.size <= 5

// The keyboard needs no Chromium, so a test that plays by it can afford to draw many cases.
pub fn play(tab: BrowserTab, move: Play, by_mouse: Bool = false) {
  match move {
    :snip => use_cut(tab, cell(1, 7), by_mouse)
    :dot => use_keep(tab, cell(1, 1), by_mouse)
    :crease => use_cut(tab, after_column(2), by_mouse)
    :cross => use_keep(tab, after_column(2), by_mouse)
    :undo => tab.press("control+z")
    :redo => tab.press("control+shift+z")
    :start_over => {
      button = if is_solved(tab) { "Cut it again" } else { "Start over" }
      if tab.is_disabled(button) { return }
      if by_mouse { tab.click(button) } else { tab.press_in(button, "space") }
    }
    :hint => for _ in 0..2 { tab.press("h") }
    :solve => while not is_solved(tab) { tab.press("h") }
  }
}

// For the mouse, these two need Cut in hand.
fn use_cut(tab: BrowserTab, target: Str, by_mouse: Bool) {
  if by_mouse { return tab.click(target) }
  for key in ["c", "space"] { tab.press_in(target, key) }
}

fn use_keep(tab: BrowserTab, target: Str, by_mouse: Bool) {
  if by_mouse { return tab.right_click(target) }
  for key in ["k", "space"] { tab.press_in(target, key) }
}

pub fn is_solved(tab: BrowserTab) -> Bool { tab.count(css(".message.solved")) == 1 }

// The row and the column of each hole, in reading order.
pub fn holes(tab: BrowserTab) -> List<(Int, Int)> {
  var found = List<(Int, Int)>()
  for row, line in picture(tab) {
    for column in 0..line.size {
      if line[column] == 'O' { found.push((row + 1, column + 1)) }
    }
  }

  found
}

// The scissors have to be in hand. Like `play`, this needs no Chromium.
pub fn snip(tab: BrowserTab, row: Int, column: Int) { tab.press_in(cell(row, column), "space") }

pub fn is_hung(tab: BrowserTab, title: Str) -> Bool {
  tab.count(css(".hung[aria-label='See {title}']")) == 1
}

pub fn warns(tab: BrowserTab) -> Bool { tab.count(role(:alert)) > 0 }

pub fn has_dialog(tab: BrowserTab) -> Bool {
  expect tab.count(css("dialog")) <= 1
  tab.count(css("dialog")) == 1
}

// The sheets and the banners, as the browser has them.
pub fn saved_texts(tab: BrowserTab) -> (Text?, Text?) {
  (tab.stored(:local, "progress"), tab.stored(:local, "banners"))
}

// Gives one browser what another has saved, as if its tab had been frozen and couldn't hear.
pub fn copy_unheard(from: BrowserTab, to: BrowserTab) {
  for key in ["progress", "banners"] {
    to.store(:local, key, from.stored(:local, key), is_heard: false)
  }
}

// How many holes, dots, creases, crosses and banners there are.
pub fn board(tab: BrowserTab) -> List<Int> {
  [".cell.cut", ".cell.kept", ".crease", ".crossed", ".hung"].map(part => tab.count(css("{part}")))
}

// Finishes Doorway No. 2.
pub fn finish_second(tab: BrowserTab) {
  tab.click(after_column(3))
  for (row, column) in [(1, 3), (2, 1), (2, 7), (3, 3), (4, 1), (4, 2), (4, 3)] {
    tab.click(cell(row, column))
  }
}
