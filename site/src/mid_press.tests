// Changing the puzzle in the middle of a press. test/mid_press.py has a pen, and a busy page.
import random
import test_tabs { BrowserTab, becomes_true, css, open_tab, wait }
import ./playing {
  after_column, after_row, board, cell, folds, has_dialog, holes, open_touch_screen, picture,
  saved_texts, snip, warns,
}
import ./rules/level { Level }

with test_tabs

const doorway = "Doorway, 7 by 5"

fn open_laptop(slug: Str) -> BrowserTab { open_touch_screen(slug, 1280, 800) }

fn press_on(tab: BrowserTab, target: Str) {
  tab.hover(target)
  tab.pointer_down()
}

fn let_go_beside(tab: BrowserTab) {
  tab.point_at(css("html"), 20.0, 400.0)
  tab.pointer_up()
}

fn tab_back_and_enter(tab: BrowserTab, button: Str) {
  for _ in 0..12 {
    if tab.is_focused(button) { return tab.press("enter") }
    tab.press("shift+tab")
  }

  panic("Shift+Tab never came to the button")
}

fn is_lit_alone(tab: BrowserTab, target: Str) -> Bool {
  tab.count(css(".lit")) == 1 and tab.count(css(".lit[aria-label='{target}']")) == 1
}

fn wander(tab: BrowserTab) {
  for column in 1..=5 { tab.hover(cell(2, column)) }
  expect is_lit_alone(tab, cell(2, 5))
}

fn expect_calm(tab: BrowserTab, title: Str) {
  expect tab.texts(css("h2")) == [title] and not warns(tab) and tab.is_disabled("Undo")
  expect tab.count(css(".cell.cut, .cell.kept, .crease, .crossed")) == 0
}

test "the last snip's press may outlast Cut another, and a smaller sheet still lights up" {
  set_time_limit(120s)
  tab = open_laptop("patio-3")
  for arrow in [after_column(3), after_row(2)] { tab.click(arrow) }
  for (row, column) in [(1, 1), (1, 3), (1, 9), (2, 1), (2, 8), (2, 9)] { snip(tab, row, column) }
  for column in [1, 2, 7, 8, 9] { snip(tab, 6, column) }
  press_on(tab, cell(7, 9))
  wait(1s)
  expect has_dialog(tab)
  tab.press("enter")
  let_go_beside(tab)
  tab.click(doorway)
  wander(tab)
  expect_calm(tab, "Doorway No. 1")
  expect tab.count(css(".hung")) == 1
}

test "the mouse's press ends when a key or a finger opens a smaller sheet, and the next one works" {
  set_time_limit(120s)
  tab = open_laptop("plaza-1")
  press_on(tab, cell(9, 13))
  if each(true, false) { tab_back_and_enter(tab, doorway) } else { tab.tap(doorway) }
  let_go_beside(tab)
  wander(tab)
  expect_calm(tab, "Doorway No. 1")
  tab.drag(cell(2, 1), cell(2, 3))
  expect holes(tab) == [(2, 1), (2, 2), (2, 3)]
  expect holes(open_tab("/?banner=plaza-1")) == [(9, 13)]
}

test "a finger's hold ends when the mouse opens a smaller sheet" {
  set_time_limit(120s)
  tab = open_laptop("plaza-1")
  tab.finger_down(cell(9, 13), 9.0, 9.0)
  wait(1s)
  tab.click(doorway)
  tab.finger_move(cell(2, 2), 9.0, 9.0)
  tab.finger_up()
  expect_calm(tab, "Doorway No. 1")
  plaza = open_tab("/?banner=plaza-1")
  expect picture(plaza)[8] == "............#" and board(plaza) == [0, 1, 0, 0, 0]
}

test "a drag doesn't go on across the next sheet of the same size" {
  tab = open_laptop("plaza-1")
  press_on(tab, cell(9, 13))
  tab_back_and_enter(tab, "Next puzzle")
  tab.hover(cell(9, 9))
  tab.pointer_up()
  wander(tab)
  expect_calm(tab, "Plaza No. 2")
}

test "a tap on an arrow doesn't fold the puzzle that opened before it lifted" {
  tab = open_laptop("doorway-1")
  tab.finger_down(after_column(2), 9.0, 9.0)
  tab.click("Next puzzle")
  tab.finger_up()
  expect_calm(tab, "Doorway No. 2")
  tab.tap(after_column(2))
  expect folds(tab) == [after_column(2)]
}

test "a press on Start over doesn't clear the puzzle that opened before it lifted" {
  tab = open_laptop("doorway-2")
  for target in [cell(1, 2), "Previous puzzle", cell(1, 1)] { tab.click(target) }
  press_on(tab, "Start over")
  tab.press_in("Next puzzle", "enter")
  tab.pointer_up()
  expect holes(tab) == [(1, 2)]
  tab.click("Start over")
  expect holes(tab) == []
}

type Pointer = mouse | finger

// The mouse and the finger come to the middle of a target.
fn Pointer.land(self, tab: BrowserTab, target: Str) {
  if self is :mouse { return press_on(tab, target) }
  box = tab.bounding_box(target)
  tab.finger_down(target, box.width / 2.0, box.height / 2.0)
}

fn Pointer.move_to(self, tab: BrowserTab, target: Str) {
  if self is :mouse { return tab.hover(target) }
  box = tab.bounding_box(target)
  tab.finger_move(target, box.width / 2.0, box.height / 2.0)
}

fn Pointer.lift(self, tab: BrowserTab) {
  if self is :mouse { tab.pointer_up() } else { tab.finger_up() }
}

fn Pointer.press(self, tab: BrowserTab, target: Str) {
  if self is :mouse { tab.click(target) } else { tab.tap(target) }
}

fn Pointer.other(self) -> Pointer {
  if self is :mouse { :finger } else { :mouse }
}

fn button_for(level: Level) -> Text { "{level.label}, {level.width} by {level.height}" }

// Most are by the far edges, which a smaller sheet doesn't have.
fn some_cell(level: Level, edit rng: random.Rng) -> Text {
  reach = if rng.below(3) == 0 { 5 } else { 2 }
  cell(level.height - rng.below(reach), level.width - rng.below(reach))
}

fn some_place(level: Level, edit rng: random.Rng) -> Text {
  if rng.below(4) == 0 { after_column(level.width - 1) } else { some_cell(level, edit rng) }
}

// Opens a puzzle of this size, by a key or by the pointer that's free.
fn change_puzzle(tab: BrowserTab, from: Level, to: Level, free: Pointer, edit rng: random.Rng) {
  button = if to == from { "Next puzzle" } else { button_for(to) }
  if rng.below(2) == 0 { tab.press_in(button, "enter") } else { free.press(tab, button) }
}

test "a press leaves its marks on its own puzzle, and does nothing once any other is open" {
  set_time_limit(3m)
  (pointer, from) = (each(Pointer.mouse, Pointer.finger), Level.all[each(0..Level.all.size)])
  var rng = random.new(1 + 4 * Int(pointer) + Int(from))
  tab = open_laptop("{from.name}-1")
  for to in Level.all {
    pointer.land(tab, some_place(from, edit rng))
    if rng.below(2) == 0 { wait(600ms) }
    if rng.below(2) == 0 { pointer.move_to(tab, some_cell(from, edit rng)) }
    marked = board(tab)
    change_puzzle(tab, from, to, pointer.other(), edit rng)
    saved = saved_texts(tab)
    for _ in 0..2 {
      if rng.below(2) == 0 { wait(600ms) }
      pointer.move_to(tab, some_place(to, edit rng))
    }

    pointer.move_to(tab, if rng.below(2) == 0 { cell(1, 1) } else { css("h1") })
    pointer.lift(tab)
    wander(tab)
    expect_calm(tab, "{to.label} No. {if to == from { 2 } else { 1 }}")
    expect saved_texts(tab) == saved

    pointer.press(tab, cell(1, 2))
    expect board(tab) == [1, 0, 0, 0, 0]
    tab.press("control+z")
    tab.visit("/?banner={from.name}-1")
    expect board(tab) == marked
  }
}

fn all_that_shows(tab: BrowserTab) -> (List<Int>, List<Text>, Text?, Bool) {
  (board(tab), tab.texts(css(".table")), tab.attribute("Keep", "aria-pressed"), has_dialog(tab))
}

// A finger's click goes to whatever has come under it, wherever it landed.
test "a press that keeps still presses no button once the puzzle has changed, even back again" {
  set_time_limit(3m)
  pointer = each(Pointer.mouse, Pointer.finger)
  (from, buttons) = each(
    ("doorway-4", ["Previous puzzle", "Previous puzzle"]),
    ("doorway-2", ["Next puzzle", "Previous puzzle"]),
    ("plaza-1", [doorway, "Next puzzle"]),
  )
  tab = open_laptop("doorway-2")
  snip(tab, 1, 2)
  for target in [after_column(2), "Start over", "Hint", "Keep", "Next puzzle", "How to play"] {
    box = tab.bounding_box(target)
    tab.visit("/?banner={from}")
    if tab.is_disabled("Start over") { snip(tab, 1, 1) }
    (x, y) = (box.x + box.width / 2.0, box.y + box.height / 2.0)
    if pointer is :finger {
      tab.finger_down(css("html"), x, y)
    } else {
      tab.point_at(css("html"), x, y)
      tab.pointer_down()
    }

    for button in buttons { tab.press_in(button, "enter") }
    before = (all_that_shows(tab), saved_texts(tab))
    pointer.lift(tab)
    expect (all_that_shows(tab), saved_texts(tab)) == before
    expect tab.texts(css("h2")) == ["Doorway No. 2"] and board(tab) == [1, 0, 0, 0, 0]
  }

  pointer.press(tab, after_column(2))
  expect folds(tab) == [after_column(2)]
}

// The cell under a point of the window, on a sheet that's flat.
fn cell_under(tab: BrowserTab, level: Level, x: F64, y: F64) -> Text? {
  paper = tab.bounding_box(css(".paper"))
  row = try ((y - paper.y) / paper.height * F64(level.height)).floor().to_int()
  column = try ((x - paper.x) / paper.width * F64(level.width)).floor().to_int()
  if 0 <= row < level.height and 0 <= column < level.width {
    cell(row + 1, column + 1)
  } else {
    none
  }
}

test "a new sheet lights just the cell under a mouse that rests, with its button up or down" {
  set_time_limit(3m)
  is_down = each(false, true)
  (row, column) = each((4, 5), (2, 1), (9, 13))
  tab = open_laptop("plaza-1")
  for to in Level.all {
    tab.visit("/?banner=plaza-1")
    box = tab.bounding_box(cell(row, column))
    tab.point_at(cell(row, column), 9.0, 9.0)
    if is_down { tab.pointer_down() }
    tab.press_in(if to is :plaza { "Next puzzle" } else { button_for(to) }, "enter")
    wait(200ms)
    match cell_under(tab, to, box.x + 9.0, box.y + 9.0) {
      some(under) => expect becomes_true(2s, () => is_lit_alone(tab, under))
      none => expect tab.count(css(".lit")) == 0
    }

    if is_down { let_go_beside(tab) }
  }
}
