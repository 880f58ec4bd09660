import random
import test_tabs { BrowserTab, css, open_blank_tab, open_tab, wait }
import ./playing {
  after_column, after_row, cell, crosses, folds, has_dialog, holes, message, open_phone,
  open_touch_screen, snip,
}

with test_tabs

const hint_words = "There's no crease between columns 1 and 2. Only cutting shows why."

// On Plaza No. 1, the crease after column 1 is wrong, but has no clash and two partners.
fn ask_for_trial(tab: BrowserTab) {
  tab.press_in(after_column(1), "space")
  snip(tab, 5, 7)
  tab.press("h")
  tab.press_in("Show me", "space")
}

fn open_trial() -> BrowserTab {
  tab = open_tab("/?banner=plaza-1")
  ask_for_trial(tab)
  tab
}

fn heading(tab: BrowserTab) -> Text { tab.texts(css("dialog .folding")).join("") }

fn telling(tab: BrowserTab) -> Text { tab.texts(css(".telling")).join("") }

fn spare(tab: BrowserTab, part: Str) -> Int { tab.count(css("dialog {part}")) }

test "a trial goes through each folding that's left, and leaves the sheet and the hint alone" {
  tab = open_trial()
  for number, far in [10, 12] {
    expect heading(tab)
      == "Folding {number + 1} of 2: creases after columns 1 and {far}, and after rows 2 and 7"
    expect spare(tab, ".cell.blank") == 13 * 9 and spare(tab, ".crease") == 4
    tab.click("Skip to the fault")
    expect telling(tab).starts_with("The fault. The holes have parted kept cells")
      and spare(tab, ".loose.kept") > 0
    expect telling(tab).ends_with("so the crease is wrong.") == (far == 12)
    if far == 10 { tab.click("Next folding") }
  }

  tab.click("Back")
  tab.click("Next step")
  for key in ["h", "control+z"] { tab.press(key) }
  tab.click("Close")
  expect not has_dialog(tab) and tab.is_focused("Show me")
  expect folds(tab) == [after_column(1)] and holes(tab) == [(5, 7)] and message(tab) == hint_words

  for key in ["k", "space", "h"] { tab.press_in(after_column(12), key) }
  tab.click("Show me")
  expect heading(tab) == "Folding 1 of 1: creases after columns 1 and 10, and after rows 2 and 7"
}

// Column 2 has one hole, and row 5 is the only row that lies on no other. Column 1 lies on
// column 2.
test "each step rings and marks its cells, lights its count and says why, and Back takes it back" {
  tab = open_trial()
  tab.click("Next step")
  expect telling(tab)
    == "Step 1 of 12. Keep the ringed cells, since a snip there would give column 2 too many holes."
  expect spare(tab, ".hinted.kept") == 8 and spare(tab, ".kept") == 16 and spare(tab, ".cut") == 0
  expect tab.attribute(css("dialog .count.hinted"), "aria-label") == "column 2: 1 hole"
  tab.click("Next step")
  expect telling(tab)
    == "Step 2 of 12. Cut the ringed cell (row 5, column 2), since column 2 can't reach 1 hole any other way."
  expect tab.attribute(css("dialog .cell.hinted"), "aria-label") == "{cell(5, 2)}: cut"
  expect spare(tab, ".cut") == 2
  tab.click("Back")
  expect telling(tab).starts_with("Step 1 of 12.") and spare(tab, ".cut") == 0
}

test "a fault in a count is named, and its row is framed on the spare sheet alone" {
  tab = open_tab("/?banner=street-1")
  for target in [after_row(1), "Hint", "Show me"] { tab.click(target) }
  expect spare(tab, ".fault") == 0
  tab.click("Skip to the fault")
  wait(1s)
  expect telling(tab).starts_with(
    "The fault. The rest of row 3 can only be cut in pairs, which can't bring it to 7."
  )
  expect spare(tab, "[aria-label^='row 3:'] .broken") == 1 and tab.count(css("main .broken")) == 0
  (frame, row) =
    (tab.bounding_box(css(".fault")), tab.bounding_box(css("[aria-label^='{cell(3, 11)}:']")))
  expect (frame.y - row.y).abs() < 4.0 and frame.height < row.height + 8.0
  expect frame.overlaps(row) and frame.width > 11.0 * row.width
}

test "the steps run on from one folding to the next and back, and stop at each end" {
  set_time_limit(120s)
  tab = open_trial()
  var seen: List<Text> = [heading(tab) + telling(tab)]
  while not telling(tab).ends_with("so the crease is wrong.") {
    tab.press("space")
    expect not seen.has(heading(tab) + telling(tab))
    seen.push(heading(tab) + telling(tab))
  }

  tab.press("space")
  tab.focus("Back")
  for expected in seen.reversed() + [seen[0]] {
    expect heading(tab) + telling(tab) == expected
    tab.press("space")
  }

  expect tab.is_focused("Back")
}

test "a trial closes if another tab changes this sheet, and doesn't come back with the sheet" {
  tab = open_trial()
  snip(open_tab("/?banner=plaza-2"), 1, 1)
  other = open_tab("/?banner=plaza-1")
  expect has_dialog(tab)
  snip(other, 9, 9)
  expect not has_dialog(tab) and holes(tab) == [(5, 7), (9, 9)]
  other.press("control+z")
  expect not has_dialog(tab) and holes(tab) == [(5, 7)]
  tab.press("h")
  expect crosses(tab) == [after_column(1)]
}

const keys = [
  "h", "control+z", "control+shift+z", "k", "c", "tab", "shift+tab", "space", "enter", "left",
]

test "whatever is pressed in a trial, the work, what's saved, Undo and Redo stay as they were" {
  set_time_limit(3m)
  var rng = random.new(each(1, 2))
  tab = open_tab("/?banner=plaza-1")
  tab.click(after_column(1))
  for target in [cell(5, 7), cell(9, 9), "Undo", "Hint"] { tab.click(target) }
  before = tab.stored(:local, "progress")
  for _ in 0..60 {
    if not has_dialog(tab) { tab.click("Show me") }
    match rng.below(8) {
      0 => tab.click(css("dialog .cell[aria-label^='{cell(1 + rng.below(9), 7)}:']"))
      1 => tab.right_click(css("dialog .paper"))
      else => tab.press(keys[rng.below(keys.size)])
    }

    expect tab.stored(:local, "progress") == before and message(tab) == hint_words
  }

  if has_dialog(tab) { tab.press("escape") }
  tab.click("Redo")
  expect holes(tab) == [(5, 7), (9, 9)] and tab.is_disabled("Redo")
  for _ in 0..3 { tab.click("Undo") }
  expect holes(tab) == [] and folds(tab) == [] and tab.is_disabled("Undo")
}

test "a tap outside a trial closes it, and doesn't reach the button that's under the finger" {
  tab = open_touch_screen("plaza-1", 1366, 700)
  ask_for_trial(tab)
  (page, under) = (
    tab.bounding_box(css("dialog")),
    tab.bounding_box(css(".paper:not(.spare) .cell:nth-child(13)")),
  )
  expect not under.overlaps(page)
  tab.finger_down(css("dialog"), under.x - page.x + 9.0, under.y - page.y + 9.0)
  tab.finger_up()
  expect not has_dialog(tab) and holes(tab) == [(5, 7)] and message(tab) == hint_words
}

test "a hold on a trial's spare sheet does nothing" {
  tab = open_phone("plaza-1")
  ask_for_trial(tab)
  before = (tab.screen(), tab.stored(:local, "progress"))
  tab.finger_down(css("dialog .cell:first-child"), 9.0, 9.0)
  wait(1s)
  tab.finger_up()
  expect (tab.screen(), tab.stored(:local, "progress")) == before and has_dialog(tab)
  expect tab.count(css("dialog .cell.cut, dialog .cell.kept")) == 0
}

test "a trial fits a phone either way up, and its buttons stay where they are" {
  set_time_limit(120s)
  tab = open_blank_tab()
  (width, height) = each((360, 640), (740, 360))
  tab.resize(width, height)
  tab.visit("/?banner=plaza-1")
  ask_for_trial(tab)
  wait(1s)
  controls = tab.bounding_box(css(".controls"))
  expect tab.bounding_box(css("dialog .cell:first-child")).width >= 22.0
  for part in ["h2", ".board", ".telling", ".controls"] {
    box = tab.bounding_box(css("dialog {part}"))
    expect box.x >= 0.0 and box.x + box.width <= F64(width)
    expect box.y >= 0.0 and box.y + box.height <= F64(height)
  }

  while not telling(tab).ends_with("so the crease is wrong.") {
    tab.press("space")
    expect tab.bounding_box(css(".controls")) == controls
  }
}
