// What two tabs of one browser show and save.
import random
import test_tabs { BrowserTab, css, open_blank_tab, open_tab, wait }
import ./playing {
  Play, Plays, all_but_finish, board, cell, copy_unheard, finish, finish_second, has_dialog, holes,
  open_phone, picture, play,
}

with test_tabs

test "two tabs on different puzzles don't lose each other's work" {
  first = open_tab("/?banner=doorway-1")
  second = open_tab("/?banner=doorway-2")
  first.click(cell(1, 1))
  second.click(cell(1, 2))
  first.click(cell(1, 3))
  first.reload()
  second.reload()
  expect picture(first)[0] == "O.O...." and picture(second)[0] == ".O....."
}

test "two tabs on one puzzle share their work, and Undo can't erase the other's" {
  first = open_tab("/")
  second = open_tab("/")
  first.click(cell(1, 1))
  second.click(cell(1, 2))
  expect picture(first)[0] == "OO....." and picture(second)[0] == "OO....."
  expect first.is_disabled("Undo") and second.is_enabled("Undo")
}

test "clearing the sheet in one tab clears it in the other" {
  first = open_tab("/")
  second = open_tab("/")
  first.click(cell(1, 1))
  expect picture(second)[0] == "O......"
  first.click(each("Start over", "Undo", cell(1, 1)))
  expect picture(first)[0] == "......." and picture(second)[0] == "......."
  second.click(cell(1, 2))
  expect picture(first)[0] == ".O....."
}

test "finishing a banner, and cutting it again, both reach the other tab and outlast a reload" {
  first = open_tab("/")
  second = open_tab("/")
  finish(first)
  expect picture(second) == picture(first) and second.is_visible("Next banner")
  second.click("Cut it again")
  wait(2s)
  expect picture(first)[1] == "......." and not has_dialog(first)
  second.reload()
  expect picture(second)[1] == "......." and second.count(css(".hung")) == 1
}

test "work on another puzzle doesn't hold up a banner's showing" {
  first = open_tab("/?banner=doorway-1")
  second = open_tab("/?banner=doorway-2")
  first.right_click(cell(1, 1))
  finish(first)
  second.click(cell(1, 3))
  wait(1s)
  expect has_dialog(first) and not has_dialog(second)
}

test "banners that are finished in two tabs hang on one string" {
  first = open_tab("/?banner=doorway-1")
  second = open_tab("/?banner=doorway-2")
  all_but_finish(first)
  finish_second(second)
  first.click(cell(1, 7))
  expect first.count(css(".hung")) == 2 and second.count(css(".hung")) == 2
}

// Makes a snip at row 1, column 7 as another tab would, while this one is frozen and can't hear it.
fn snip_unheard(tab: BrowserTab) {
  text = tab.stored(:local, "progress") else panic("the sheet has been started")
  snipped = text.replace(`"cuts":[`, `"cuts":[{"column":6,"row":0},`)
  tab.store(:local, "progress", snipped, is_heard: false)
}

test "a tab that missed another's snip doesn't erase it, and shows what's saved" {
  tab = open_tab("/")
  tab.press_in(cell(1, 1), "space")
  snip_unheard(tab)
  tab.press_in(cell(1, 2), "space")
  shown = picture(tab)
  tab.reload()
  expect picture(tab)[0].ends_with("O") and picture(tab) == shown
}

test "a tab that missed another's snip shows it as soon as it's looked at again" {
  tab = open_tab("/")
  tab.press_in(cell(1, 1), "space")
  tab.hide()
  snip_unheard(tab)
  tab.show()
  expect picture(tab)[0] == "O.....O"
}

// Each case takes seconds to start in Chromium, so this plays two long sessions and not many short.
test "whatever is done in two tabs on one puzzle, they show the same sheet" {
  set_time_limit(5m)
  tabs = [open_tab("/"), open_tab("/")]
  var rng = random.new(each(1, 2))
  all_but_finish(tabs[0])
  tabs[1].click(cell(1, 7))
  tabs[0].click("Cut it again")
  moves = Play.all.filter(move => move is not :solve)
  for _ in 0..60 {
    tab = tabs[rng.below(2)]
    drawn = moves.get(rng.below(moves.size + 1))
    if drawn is some(move) { play(tab, move, by_mouse: true) } else { tab.reload() }
    expect board(tabs[0]) == board(tabs[1])
  }
}

test "whatever a tab has missed, and whatever it does next, the other's sheet stays saved" (
  mine: Plays,
  theirs: Plays,
  late: Play,
) {
  set_time_limit(120s)
  tab = open_tab("/")
  for move in mine { play(tab, move) }
  other = open_blank_tab(browser: "other")
  copy_unheard(tab, other)
  other.visit("/")
  before = picture(other)
  for move in theirs { play(other, move) }
  other.reload()

  // There has to be something to miss, and `late` has to be a single move.
  if picture(other) == before or late is :solve { return }
  stale = board(tab)
  copy_unheard(other, tab)
  play(tab, late)
  expect board(tab) == stale or board(tab) == board(other)
  tab.reload()
  expect board(tab) == board(other)
}

test "the mouse's drag reaches the other tab while its button is still down" {
  first = open_tab("/?banner=patio-3")
  second = open_tab("/?banner=patio-3")
  first.hover(cell(1, 1))
  first.pointer_down()
  first.point_at(cell(1, 3), 9.0, 9.0)
  expect picture(second)[0] == "OOO......"
}

test "a finger's drag doesn't reach the other tab until it lifts" {
  first = open_phone("patio-3")
  second = open_tab("/?banner=patio-3")
  first.finger_down(cell(1, 1), 9.0, 9.0)
  first.finger_move(cell(1, 3), 9.0, 9.0)
  expect picture(first)[0] == "OOO......" and holes(second) == []
  first.finger_up()
  expect picture(second)[0] == "OOO......"
}
