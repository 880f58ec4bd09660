// A second press where a dialog has just closed.
import test_tabs { BrowserTab, css, open_blank_tab, open_tab, wait }
import ./playing { after_column, cell, finish, folds, holes }

with test_tabs

// A place in the window.
data Pixel { x: F64, y: F64 }

fn middle(tab: BrowserTab, target: Str) -> Pixel {
  box = tab.bounding_box(target)
  Pixel { x: box.x + box.width / 2.0, y: box.y + box.height / 2.0 }
}

fn has_dialog(tab: BrowserTab) -> Bool { tab.count(css("dialog")) > 0 }

// A step has to name what it lands on. A dialog has its backdrop, which covers all else.
fn on_top(tab: BrowserTab, at: Pixel) -> (Text, F64, F64) {
  target = css(if has_dialog(tab) { "dialog" } else { "html" })
  box = tab.bounding_box(target)
  (target, at.x - box.x, at.y - box.y)
}

fn tap_at(tab: BrowserTab, at: Pixel) {
  (target, x, y) = on_top(tab, at)
  tab.finger_down(target, x, y)
  tab.finger_up()
}

fn point_to(tab: BrowserTab, at: Pixel) {
  (target, x, y) = on_top(tab, at)
  tab.point_at(target, x, y)
}

fn click_at(tab: BrowserTab, at: Pixel) {
  point_to(tab, at)
  tab.pointer_down()
  tab.pointer_up()
}

test "a double tap on Cut another leaves the next puzzle blank" {
  set_time_limit(120s)
  tab = open_blank_tab()
  tab.add_touch_screen()
  (width, height) = each((375, 667), (360, 640), (844, 390))
  tab.resize(width, height)
  tab.visit("/?banner=doorway-1")
  finish(tab)
  wait(1s)
  tab.hover("Cut another")
  button = middle(tab, "Cut another")
  tap_at(tab, button)
  wait(200ms)
  tap_at(tab, button)
  expect tab.texts(css("h2")) == ["Doorway No. 2"] and tab.is_disabled("Undo")
  expect tab.is_disabled("Start over")
  tab.reload()
  expect tab.texts(css("h2")) == ["Doorway No. 2"] and tab.is_disabled("Start over")
  expect tab.count(css(".hung")) == 1
}

test "a double click outside a trial cuts nothing, and keeps Redo" {
  tab = open_tab("/?banner=plaza-1")
  beneath = middle(tab, cell(5, 13))
  for target in [after_column(1), cell(5, 7), "Undo", "Hint", "Show me"] { tab.click(target) }
  wait(1s)
  for _ in 0..2 { click_at(tab, beneath) }
  expect not has_dialog(tab) and folds(tab) == [after_column(1)] and holes(tab) == []
  tab.click("Redo")
  expect holes(tab) == [(5, 7)]
}

test "a double click outside How to play cuts nothing, but a later click or a far one does" {
  tab = open_tab("/?banner=plaza-1")
  beneath = middle(tab, cell(5, 13))
  tab.click("How to play")
  wait(1s)
  for _ in 0..2 { click_at(tab, beneath) }
  expect not has_dialog(tab) and holes(tab) == []
  wait(1s)
  click_at(tab, beneath)
  expect holes(tab) == [(5, 13)]
  tab.click("How to play")
  wait(1s)
  click_at(tab, beneath)
  tab.click(cell(1, 5))
  expect holes(tab) == [(1, 5), (5, 13)]
}
