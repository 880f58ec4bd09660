import random
import test_tabs { BrowserTab, css, open_tab }
import ./playing {
  after_column, all_but_finish, cell, crosses, holes, is_solved, open_phone, open_touch_screen,
  picture,
}

with test_tabs

fn below_sheet() -> Text { css(".message") }

fn lift_both(tab: BrowserTab) {
  for finger in [1, 2] { tab.finger_up(finger: finger) }
}

test "a pinch leaves a blank sheet blank, with nothing to undo and nothing saved" {
  tab = open_phone("plaza-1")
  tab.finger_down(cell(5, 6), 9.0, 9.0)
  tab.finger_down(cell(5, 8), 9.0, 9.0, finger: 2)
  tab.finger_move(cell(5, 3), 9.0, 9.0)
  tab.finger_move(cell(5, 11), 9.0, 9.0, finger: 2)
  lift_both(tab)
  expect holes(tab) == [] and tab.is_disabled("Undo") and tab.stored_keys(:local) == []
  tab.reload()
  expect holes(tab) == []
}

test "a pinch that begins on a hole doesn't mend it, or lose what Redo would bring back" {
  tab = open_phone("plaza-4")
  for target in [cell(1, 1), cell(1, 2), "Undo"] { tab.tap(target) }
  tab.finger_down(cell(1, 1), 9.0, 9.0)
  tab.finger_down(cell(1, 5), 9.0, 9.0, finger: 2)
  tab.finger_move(cell(1, 9), 9.0, 9.0, finger: 2)
  lift_both(tab)
  expect holes(tab) == [(1, 1)] and tab.is_enabled("Redo")
  tab.tap("Redo")
  expect holes(tab) == [(1, 1), (1, 2)]
}

test "a second finger off the sheet takes back a drag, which marks no more once that has lifted" {
  tab = open_phone("plaza-2")
  tab.tap("Keep")
  tab.finger_down(cell(1, 1), 9.0, 9.0)
  tab.finger_move(cell(1, 3), 9.0, 9.0)
  expect picture(tab)[0] == "###.........."
  tab.finger_down(below_sheet(), 9.0, 9.0, finger: 2)
  tab.finger_up(finger: 2)
  tab.finger_move(cell(1, 5), 9.0, 9.0)
  tab.finger_up()
  expect tab.count(css(".cell.kept")) == 0

  tab.finger_down(below_sheet(), 9.0, 9.0)
  tab.finger_down(cell(1, 1), 9.0, 9.0, finger: 2)
  lift_both(tab)
  expect tab.count(css(".cell.kept")) == 0

  tab.tap(cell(2, 2))
  expect tab.count(css(".cell.kept")) == 1 and picture(tab)[1] == ".#..........."
}

test "a second finger counts even if it lands on a button that's disabled" {
  tab = open_phone("doorway-1")
  (tools, redo) = (tab.bounding_box(css(".toolbar")), tab.bounding_box("Redo"))
  tab.finger_down(cell(1, 1), 9.0, 9.0)
  tab.finger_down(css(".toolbar"), redo.x - tools.x + 9.0, redo.y - tools.y + 9.0, finger: 2)
  lift_both(tab)
  expect holes(tab) == []
}

test "a pinch, or a tap with two fingers, crosses out no arrow and takes no cross away" {
  tab = open_phone("patio-3")
  for target in ["Keep", after_column(2)] { tab.tap(target) }
  (first, second) = each(
    (after_column(2), after_column(6)),
    (after_column(6), below_sheet()),
    (below_sheet(), after_column(6)),
  )
  tab.finger_down(first, 9.0, 9.0)
  tab.finger_down(second, 9.0, 9.0, finger: 2)
  if each(true, false) { tab.finger_move(after_column(8), 9.0, 9.0, finger: 2) }
  lift_both(tab)

  // Some systems answer a tap with two fingers with the context menu.
  tab.fire_event(after_column(6), "contextmenu")
  expect crosses(tab) == [after_column(2)]
  tab.tap("Undo")
  expect crosses(tab) == [] and tab.is_disabled("Undo")
}

test "a banner that the first finger has finished stays finished" {
  tab = open_phone("doorway-1")
  all_but_finish(tab)
  tab.finger_down(cell(1, 7), 9.0, 9.0)
  tab.finger_move(cell(1, 5), 9.0, 9.0)
  tab.finger_down(cell(1, 1), 9.0, 9.0, finger: 2)
  lift_both(tab)
  expect picture(tab)[0] == "......O" and tab.count(css(".hung")) == 1
  tab.reload()
  expect picture(tab)[0] == "......O" and tab.count(css(".hung")) == 1
}

test "a tap finishes the banner as it lifts or is interrupted, and not before" {
  tab = open_phone("doorway-1")
  all_but_finish(tab)
  tab.finger_down(cell(1, 7), 9.0, 9.0)
  expect not is_solved(tab) and tab.count(css(".hung")) == 0
  if each(true, false) { tab.finger_up() } else { tab.cancel_touch() }
  expect picture(tab)[0] == "......O" and is_solved(tab) and tab.count(css(".hung")) == 1
}

test "a pinch that begins on the last cell to cut finishes nothing" {
  tab = open_phone("doorway-1")
  all_but_finish(tab)
  tab.finger_down(cell(1, 7), 9.0, 9.0)
  tab.finger_down(cell(1, 1), 9.0, 9.0, finger: 2)
  lift_both(tab)
  expect picture(tab)[0] == "......." and tab.count(css(".hung")) == 0
}

test "one finger's drag is one step to undo, and reaches another tab" {
  tab = open_phone("doorway-1")
  other = open_tab("/")
  tab.finger_down(cell(1, 1), 9.0, 9.0)
  tab.finger_move(cell(1, 3), 9.0, 9.0)
  tab.finger_up()
  expect picture(tab)[0] == "OOO...." and picture(other)[0] == "OOO...."
  tab.tap("Undo")
  expect holes(tab) == [] and tab.is_disabled("Undo")
}

test "a finger's marks outlast whatever interrupts its drag" {
  set_time_limit(120s)
  tab = open_phone("doorway-1")
  tab.finger_down(cell(1, 1), 9.0, 9.0)
  tab.finger_move(cell(1, 2), 9.0, 9.0)
  match each("call", "reload", "redo", "next") {
    "call" => tab.cancel_touch()
    "redo" => tab.press("control+shift+z")
    "next" => tab.press_in("Next puzzle", "space")
    else => tab.reload()
  }

  expect picture(open_tab("/?banner=doorway-1"))[0] == "OO....."
}

// A cell, or one time in three something near the sheet.
fn somewhere(edit rng: random.Rng) -> Text {
  match rng.below(9) {
    0 => below_sheet()
    1 => after_column(2)
    2 => "Start over"
    else => cell(1 + rng.below(5), 1 + rng.below(7))
  }
}

// One finger may drag first. Once a second has landed, up to three come, move and go in any order.
fn touch_with_several(tab: BrowserTab, edit rng: random.Rng) {
  var down = List<Int>()
  for step in 0..8 {
    finger = if step < 2 { 1 } else if step == 2 { 2 } else { 1 + rng.below(3) }
    target = somewhere(edit rng)
    if not down.has(finger) {
      tab.finger_down(target, 9.0, 9.0, finger: finger)
      down.push(finger)
    } else if rng.below(2) == 0 {
      tab.finger_move(target, 9.0, 9.0, finger: finger)
    } else if down.size > 1 {
      tab.finger_up(finger: finger)
      down.retain(other => other != finger)
    }
  }

  for finger in down { tab.finger_up(finger: finger) }
}

test "whatever several fingers do, the sheet, what's saved, Undo and Redo stay as they were" {
  set_time_limit(3m)
  var rng = random.new(each(1, 2))
  other = open_tab("/")
  tab = open_phone("doorway-1")

  // The fingers can scroll this to its end, and still reach the first row.
  tab.resize(390, 900)
  for target in [cell(2, 2), cell(3, 4), cell(4, 6), "Undo"] { tab.tap(target) }
  before = (picture(tab), tab.stored(:local, "progress"))
  for _ in 0..12 {
    tab.press(if rng.below(2) == 0 { "c" } else { "k" })
    touch_with_several(tab, edit rng)
    expect (picture(tab), tab.stored(:local, "progress")) == before and picture(other) == before.0
  }

  tab.press("control+shift+z")
  expect holes(tab) == [(2, 2), (3, 4), (4, 6)] and tab.is_disabled("Redo")
  for _ in 0..3 { tab.press("control+z") }
  expect holes(tab) == [] and tab.is_disabled("Undo")
}

test "a tap cuts once, and a canceled touch stops cutting" {
  tab = open_touch_screen("doorway-1", 1280, 800)
  tab.tap(cell(1, 7))
  tab.finger_down(cell(1, 1), 9.0, 9.0)
  tab.finger_move(cell(1, 2), 9.0, 9.0)
  tab.cancel_touch()
  tab.point_at(cell(1, 5), 9.0, 9.0)
  expect picture(tab)[0] == "OO....O"
}

test "two fingers on the sheet cut nothing, under them or between them" {
  tab = open_touch_screen("doorway-1", 1280, 800)
  tab.finger_down(cell(1, 1), 9.0, 9.0)
  tab.finger_down(cell(1, 7), 9.0, 9.0, finger: 2)
  tab.finger_move(cell(1, 1), 12.0, 9.0)
  expect picture(tab)[0] == "......."
}
