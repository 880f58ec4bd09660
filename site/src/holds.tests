// Holding a finger down for the other tool.
import random
import test_tabs { BrowserTab, css, open_tab, wait }
import ./playing {
  after_column, after_row, all_but_finish, cell, crosses, folds, has_dialog, holes, is_hung,
  is_solved, open_phone, picture, saved_texts,
}

with test_tabs

fn rest_on(tab: BrowserTab, target: Str, time: Duration = 1s) {
  tab.finger_down(target, 9.0, 9.0)
  wait(time)
}

fn hold(tab: BrowserTab, target: Str) {
  rest_on(tab, target)
  tab.finger_up()
}

fn is_in_hand(tab: BrowserTab, tool: Str) -> Bool { tab.attribute(tool, "aria-pressed") == "true" }

fn is_blank(tab: BrowserTab) -> Bool { tab.count(css(".cell.cut, .cell.kept")) == 0 }

test "a hold dots a stack before the finger lifts, in one step, and another takes the dots away" {
  tab = open_phone("patio-3")
  tab.tap(after_column(3))
  rest_on(tab, cell(1, 1))
  expect picture(tab)[0] == "#....#..." and holes(tab) == []
  tab.finger_up()
  expect picture(tab)[0] == "#....#..." and holes(tab) == [] and is_in_hand(tab, "Cut")
  tab.tap("Undo")
  expect folds(tab) == [after_column(3)] and is_blank(tab)
  tab.tap("Redo")
  tab.reload()
  expect picture(tab)[0] == "#....#..."
  hold(tab, cell(1, 6))
  expect is_blank(tab)
}

test "a hold turns holes into dots, and one Undo brings them back" {
  tab = open_phone("patio-3")
  for target in [after_column(3), cell(1, 1)] { tab.tap(target) }
  hold(tab, cell(1, 6))
  expect picture(tab)[0] == "#....#..."
  tab.tap("Undo")
  expect picture(tab)[0] == "O....O..."
}

test "a hold crosses out a crease, and a long one takes the cross away, and neither folds" {
  tab = open_phone("patio-3")
  for target in [after_column(3), cell(1, 1)] { tab.tap(target) }
  rest_on(tab, after_column(3))
  expect crosses(tab) == [after_column(3)] and folds(tab) == [] and holes(tab) == [(1, 1)]
  tab.finger_up()
  expect crosses(tab) == [after_column(3)] and folds(tab) == []
  rest_on(tab, after_column(3), time: 3s)
  tab.finger_up()
  expect crosses(tab) == [] and folds(tab) == []
  for _ in 0..2 { tab.tap("Undo") }
  expect folds(tab) == [after_column(3)] and holes(tab) == [(1, 1), (1, 6)]
}

test "with Keep in hand, a hold cuts a cell though it wobbles, crosses out, and mends a hole" {
  tab = open_phone("patio-3")
  tab.tap("Keep")
  rest_on(tab, cell(2, 2), time: 200ms)
  tab.finger_move(cell(2, 2), 12.0, 9.0)
  wait(800ms)
  tab.finger_up()
  expect picture(tab)[1] == ".O......."
  rest_on(tab, after_row(6))
  expect crosses(tab) == [after_row(6)]
  tab.finger_up()
  expect crosses(tab) == [after_row(6)] and is_in_hand(tab, "Keep")
  hold(tab, cell(2, 2))
  expect is_blank(tab)
}

test "a hold takes half a second from its own touch, and holding longer does nothing more" {
  tab = open_phone("doorway-1")
  rest_on(tab, cell(1, 1), time: 400ms)
  tab.finger_up()
  rest_on(tab, cell(1, 2), time: 450ms)
  expect picture(tab)[0] == "OO....."
  wait(60ms)
  expect picture(tab)[0] == "O#....."
  wait(5s)
  tab.finger_up()
  expect picture(tab)[0] == "O#....."
}

test "a drag goes on from a hold, in the same step" {
  tab = open_phone("patio-3")
  tab.tap(cell(3, 3))
  rest_on(tab, cell(3, 1))
  tab.finger_move(cell(3, 5), 9.0, 9.0)
  tab.finger_up()
  expect picture(tab)[2] == "##O##...."
  tab.tap("Undo")
  expect picture(tab)[2] == "..O......"
}

test "a finger that has left its cell is a drag, however long it rests, even back on that cell" {
  tab = open_phone("patio-3")
  tab.finger_down(cell(5, 1), 9.0, 9.0)
  tab.finger_move(cell(5, 4), 9.0, 9.0)
  if each(false, true) { tab.finger_move(cell(5, 1), 9.0, 9.0) }
  wait(1s)
  tab.finger_up()
  expect picture(tab)[4] == "OOOO....."
}

test "a finger that lifts from an arrow within the half second folds there, in one step" {
  tab = open_phone("patio-3")
  rest_on(tab, after_column(3), time: 450ms)
  tab.finger_up()
  wait(1s)
  expect folds(tab) == [after_column(3)] and crosses(tab) == []
  tab.tap("Undo")
  expect folds(tab) == [] and tab.is_disabled("Undo")
}

test "a finger may wobble anywhere within its arrow, even far enough to start a scroll" {
  tab = open_phone("patio-3")
  (x, y) = each((28.0, 31.0), (4.0, 31.0), (31.0, 11.0))
  tab.finger_down(after_column(3), 31.0, 31.0)
  tab.finger_move(after_column(3), x, y)
  wait(1s)
  tab.finger_up()
  expect crosses(tab) == [after_column(3)] and folds(tab) == []
  tab.reload()
  expect crosses(tab) == [after_column(3)]
}

test "a finger that just misses an arrow, and is given to it, may wobble too" {
  tab = open_phone("patio-3")
  (page, arrow) = (tab.bounding_box(css("main")), tab.bounding_box(after_column(1)))
  (x, y) = (arrow.x - page.x - 3.0, arrow.y - page.y + 24.0)
  tab.finger_down(css("main"), x, y)
  tab.finger_move(css("main"), x - 2.0, y)
  wait(1s)
  tab.finger_up()
  expect crosses(tab) == [after_column(1)] and folds(tab) == []
}

test "a finger that has left its arrow crosses out nothing, however long it rests" {
  tab = open_phone("patio-3")
  tab.finger_down(after_column(3), 2.0, 9.0)
  tab.finger_move(after_column(3), each(-4.0, -60.0), 9.0)
  if each(false, true) { tab.finger_move(after_column(3), 2.0, 9.0) }
  wait(1s)
  expect crosses(tab) == [] and tab.is_disabled("Start over")
}

test "a scroll that begins on an arrow scrolls, and crosses out nothing" {
  tab = open_phone("patio-3")
  tab.resize(390, 700)
  top = tab.bounding_box(css(".paper")).y
  tab.finger_down(after_column(3), 9.0, 9.0)
  tab.finger_move(after_column(3), 9.0, -70.0)
  wait(1s)
  tab.finger_up()
  expect tab.bounding_box(css(".paper")).y < top - 40.0
  expect crosses(tab) == [] and folds(tab) == [] and tab.is_disabled("Undo")
}

test "the mouse's button doesn't hold" {
  tab = open_tab("/?banner=patio-3")
  for target in [cell(1, 1), after_row(6)] {
    tab.hover(target)
    tab.pointer_down()
    wait(1s)
    tab.pointer_up()
  }

  expect picture(tab)[0] == "O........" and folds(tab) == [after_row(6)] and crosses(tab) == []
}

test "a hold on the last cell to cut finishes nothing, and one on a finished banner does nothing" {
  tab = open_phone("doorway-1")
  tab.tap(after_column(2))
  for (row, column) in [(2, 1), (2, 2), (3, 1), (4, 7), (5, 1), (5, 2), (5, 5), (5, 7)] {
    tab.tap(cell(row, column))
  }

  hold(tab, cell(1, 7))
  expect picture(tab)[0] == "......#" and tab.count(css(".hung")) == 0
  tab.tap(cell(1, 7))
  expect is_solved(tab) and is_hung(tab, "Doorway No. 1")
  wait(1s)
  tab.tap("Close")
  finished = (picture(tab), saved_texts(tab))
  for target in [cell(2, 1), after_column(2)] { hold(tab, target) }
  expect (picture(tab), saved_texts(tab)) == finished
  expect is_solved(tab) and not has_dialog(tab)
}

test "a hold that cuts the last cell finishes the banner, and lifting presses nothing over it" {
  tab = open_phone("doorway-1")
  all_but_finish(tab)
  for target in [cell(5, 3), cell(1, 7), "Keep"] { tab.tap(target) }
  held = tab.bounding_box(cell(5, 3))
  tab.finger_down(cell(5, 3), 9.0, 40.0)
  wait(600ms)
  expect is_solved(tab) and is_hung(tab, "Doorway No. 1")
  wait(2s)
  expect tab.bounding_box("Save as SVG").overlaps(held)
  tab.finger_up()
  expect has_dialog(tab) and tab.downloads().is_empty()
  tab.tap("Save as SVG")
  expect tab.downloads().size == 1
}

test "a second finger takes back a hold, or keeps it from happening" {
  set_time_limit(120s)
  tab = open_phone("patio-3")
  (target, wobble) = each((cell(2, 2), 0.0), (after_column(3), 0.0), (after_column(3), 20.0))
  tab.finger_down(target, 9.0, 20.0)
  tab.finger_move(target, 9.0 + wobble, 20.0)
  wait(each(100ms, 1s))
  tab.finger_down(after_row(6), 9.0, 9.0, finger: 2)
  wait(1s)
  expect tab.is_disabled("Start over")
  for finger in [2, 1] { tab.finger_up(finger: finger) }
  expect tab.is_disabled("Start over") and tab.is_disabled("Undo") and tab.stored_keys(:local) == []
}

test "a hold outlasts whatever interrupts it" {
  set_time_limit(120s)
  tab = open_phone("doorway-1")
  rest_on(tab, after_column(3))
  match each("call", "reload", "next") {
    "call" => tab.cancel_touch()
    "next" => tab.press_in("Next puzzle", "space")
    else => tab.reload()
  }

  expect crosses(open_tab("/?banner=doorway-1")) == [after_column(3)]
}

test "a finger holds nothing on a sheet that has changed under it" {
  set_time_limit(120s)
  tab = open_phone("doorway-1")
  other = open_tab("/?banner=doorway-1")
  rest_on(tab, each(cell(1, 1), after_column(3)), time: 100ms)
  is_next = each(true, false)
  if is_next { tab.press_in("Next puzzle", "space") } else { other.click(cell(5, 5)) }
  wait(1s)
  tab.finger_up()
  expect holes(tab) == if is_next { [] } else { [(5, 5)] }
  expect tab.count(css(".cell.kept, .crossed, .crease")) == 0
}

fn saved_and_shown(tab: BrowserTab) -> ((Text?, Text?), List<Text>) {
  (saved_texts(tab), tab.texts(css(".table")))
}

// Makes one move with a finger and with the mouse, and returns whether it was a hold.
fn move_on_both(phone: BrowserTab, laptop: BrowserTab, edit rng: random.Rng) -> Bool {
  is_arrow = rng.below(3) == 0
  row = 1 + rng.below(2)
  target = if is_arrow { after_column(1 + rng.below(3)) } else { cell(row, 1 + rng.below(7)) }
  if rng.below(2) == 0 {
    hold(phone, target)
    laptop.right_click(target)
    return true
  }

  phone.finger_down(target, 20.0, 20.0)
  laptop.point_at(target, 20.0, 20.0)
  laptop.pointer_down()

  // The two move in steps of different lengths, so only along a row do they pass the same cells.
  if not is_arrow and rng.below(2) == 0 {
    end = cell(row, 1 + rng.below(7))
    phone.finger_move(end, 20.0, 20.0)
    laptop.point_at(end, 20.0, 20.0)
  }

  phone.finger_up()
  laptop.pointer_up()
  false
}

test "a hold saves just what a right-click does, and a quick tap or drag what the left button does" {
  set_time_limit(3m)
  var rng = random.new(each(1, 2))
  phone = open_phone("doorway-1")
  laptop = open_tab("/?banner=doorway-1", browser: "laptop")
  laptop.resize(390, 844)
  for tab in [phone, laptop] { all_but_finish(tab) }
  for _ in 0..30 {
    key = if rng.below(2) == 0 { "c" } else { "k" }
    for tab in [phone, laptop] { tab.press(key) }
    before = saved_and_shown(phone)
    is_hold = move_on_both(phone, laptop, edit rng)
    expect saved_and_shown(phone) == saved_and_shown(laptop)
    if is_solved(phone) {
      for tab in [phone, laptop] { tab.press_in("Cut it again", "space") }
    } else if is_hold {
      phone.press("control+z")
      expect saved_and_shown(phone) == before
      phone.press("control+shift+z")
    }
  }
}

test "a wobble off the sheet is a tap, and a hold that takes a dot away drags on to take others" {
  tab = open_phone("patio-3")
  middle = tab.bounding_box(cell(3, 1)).height / 2.0
  tab.finger_down(cell(3, 1), 2.0, middle)
  tab.finger_move(cell(3, 1), -3.0, middle)
  wait(1s)
  tab.finger_up()
  expect picture(tab)[2] == "O........"
  for column in [2, 4] { hold(tab, cell(3, column)) }
  rest_on(tab, cell(3, 4))
  tab.finger_move(cell(3, 1), 9.0, 9.0)
  tab.finger_up()
  expect picture(tab)[2] == "O........"
  tab.tap("Undo")
  expect picture(tab)[2] == "O#.#....."
}
