// A second press where a dialog has just closed.
import random
import test_tabs { BrowserTab, css, open_blank_tab, open_tab, wait }
import ./playing {
  after_column, after_row, cell, finish, folds, has_dialog, holes, open_touch_screen, saved_texts,
}
import ./pressing { Way, press_through }

with test_tabs

// A place in the window.
data Pixel { x: F64, y: F64 }

fn middle(tab: BrowserTab, target: Str) -> Pixel {
  box = tab.bounding_box(target)
  Pixel { x: box.x + box.width / 2.0, y: box.y + box.height / 2.0 }
}

// A step has to name what it lands on. A dialog has its backdrop, which covers all else.
fn on_top(tab: BrowserTab, at: Pixel) -> (Text, F64, F64) {
  target = css(if has_dialog(tab) { "dialog" } else { "html" })
  box = tab.bounding_box(target)
  (target, at.x - box.x, at.y - box.y)
}

fn press_at(tab: BrowserTab, at: Pixel, way: Way) {
  (target, x, y) = on_top(tab, at)
  press_through(tab, way, target, [(x, y)])
}

test "a double tap on Cut another leaves the next puzzle blank" {
  set_time_limit(120s)
  (width, height) = each((375, 667), (360, 640), (844, 390))
  tab = open_touch_screen("doorway-1", width, height)
  finish(tab)
  wait(1s)
  tab.hover("Cut another")
  button = middle(tab, "Cut another")
  press_at(tab, button, :tap)
  wait(200ms)
  press_at(tab, button, :tap)
  expect tab.texts(css("h2")) == ["Doorway No. 2"] and tab.is_disabled("Undo")
  expect tab.is_disabled("Start over")
  tab.reload()
  expect tab.texts(css("h2")) == ["Doorway No. 2"] and tab.is_disabled("Start over")
  expect tab.count(css(".hung")) == 1
}

test "a double click outside a trial cuts nothing, and keeps Redo" {
  tab = open_tab("/?banner=plaza-1")
  beneath = middle(tab, cell(5, 13))
  for target in [after_column(1), cell(5, 7), "Undo", "Hint", "Show me"] { tab.click(target) }
  wait(1s)
  for _ in 0..2 { press_at(tab, beneath, :click) }
  expect not has_dialog(tab) and folds(tab) == [after_column(1)] and holes(tab) == []
  tab.click("Redo")
  expect holes(tab) == [(5, 7)]
}

test "a double click outside How to play cuts nothing, but a later click or a far one does" {
  tab = open_tab("/?banner=plaza-1")
  beneath = middle(tab, cell(5, 13))
  tab.click("How to play")
  wait(1s)
  for _ in 0..2 { press_at(tab, beneath, :click) }
  expect not has_dialog(tab) and holes(tab) == []
  wait(1s)
  press_at(tab, beneath, :click)
  expect holes(tab) == [(5, 13)]
  tab.click("How to play")
  wait(1s)
  press_at(tab, beneath, :click)
  tab.click(cell(1, 5))
  expect holes(tab) == [(1, 5), (5, 13)]
}

type Dialog = help | trial | banner

// A wide window, where the sheet's right side and the end of Do it lie beside any dialog.
fn open_wide() -> BrowserTab {
  tab = open_blank_tab()
  tab.resize(1600, 900)
  tab.visit("/?banner=doorway-1")
  finish(tab)
  tab.visit("/?banner=plaza-1")
  for target in [after_column(1), cell(5, 7), "Undo", "Hint"] { tab.click(target) }
  tab
}

fn show(tab: BrowserTab, dialog: Dialog) {
  tab.press_in(
    match dialog {
      :help => "How to play"
      :trial => "Show me"
      :banner => "See Doorway No. 1"
    },
    "space",
  )
  wait(1s)
}

// Closes a dialog by a press that's so far from `second`, in any direction.
fn close_near(tab: BrowserTab, second: Pixel, distance: F64, way: Way, edit rng: random.Rng) {
  angle = rng.float() * 6.28
  first = Pixel { x: second.x + distance * angle.cos(), y: second.y + distance * angle.sin() }
  press_at(tab, first, if way.is_finger() { :tap } else { :click })
  expect not has_dialog(tab)
}

fn saved_and_history(tab: BrowserTab) -> ((Text?, Text?), Bool, Bool) {
  (saved_texts(tab), tab.is_enabled("Undo"), tab.is_enabled("Redo"))
}

test "no press within half a second and 30 pixels of one that closed a dialog changes any work" {
  set_time_limit(3m)
  dialog = each(Dialog.help, Dialog.trial, Dialog.banner)
  var rng = random.new(1 + Int(dialog))
  tab = open_wide()
  before = saved_and_history(tab)
  do_it = middle(tab, "Do it")
  its_right_end = Pixel { ..do_it, x: do_it.x + 30.0 }
  for second in [middle(tab, cell(5, 13)), middle(tab, after_row(4)), its_right_end] {
    for way in Way.all {
      show(tab, dialog)
      close_near(
        tab,
        second,
        if rng.below(2) == 0 { 29.0 } else { 29.0 * rng.float() },
        way,
        edit rng,
      )
      wait(if rng.below(2) == 0 { 480ms } else { Duration.from_ms(rng.below(480)) })
      press_at(tab, second, way)
      expect saved_and_history(tab) == before
    }
  }
}

test "a press that's any later, or any further off, marks its cell" {
  set_time_limit(3m)
  (distance, delay) = each((0.0, 520ms), (31.5, 0ms))
  var rng = random.new(1)
  tab = open_wide()
  second = middle(tab, cell(5, 13))
  for way in Way.all {
    show(tab, :help)
    close_near(tab, second, distance, way, edit rng)
    wait(delay)
    press_at(tab, second, way)
    expect tab.attribute(cell(5, 13), "aria-description") != "whole"
    tab.press("control+z")
  }
}

test "the half second runs from when the closing press lifts, and covers a third press too" {
  tab = open_wide()
  beneath = middle(tab, cell(5, 13))
  show(tab, :help)
  (backdrop, x, y) = on_top(tab, beneath)
  tab.point_at(backdrop, x, y)
  tab.pointer_down()
  wait(1s)
  tab.pointer_up()
  for _ in 0..2 {
    wait(200ms)
    press_at(tab, beneath, :click)
    expect not has_dialog(tab) and holes(tab) == []
  }

  wait(200ms)
  press_at(tab, beneath, :click)
  expect holes(tab) == [(5, 13)]
}

test "a key works just after a press has closed a dialog, and a press just after a key has" {
  tab = open_wide()
  show(tab, :help)
  beneath = middle(tab, cell(5, 13))
  for _ in 0..2 { press_at(tab, beneath, :click) }
  tab.press_in(cell(1, 7), "space")
  expect holes(tab) == [(1, 7)]

  beneath_help = middle(tab, cell(5, 5))
  show(tab, :help)
  press_at(tab, beneath_help, :click)
  if each(true, false) { tab.press("escape") } else { tab.press_in("Got it", "enter") }
  press_at(tab, beneath_help, :click)
  expect holes(tab) == [(1, 7), (5, 5)]
}
