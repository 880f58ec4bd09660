// What happens to work that the browser has no room to save.
import test_tabs { css, open_tab, wait }
import ./playing {
  Play, board, cell, copy_unheard, finish, holes, is_hung, is_solved, picture, play, snip, warns,
}

with test_tabs

test "once there's room, the next move saves all that failed, beside another tab's work" {
  first = open_tab("/?banner=patio-3")
  snip(first, 4, 5)
  first.set_storage_full(true)
  for column in [1, 2] {
    snip(first, 1, column)
    expect warns(first)
  }

  first.set_storage_full(false)
  snip(open_tab("/?banner=doorway-4"), 2, 2)
  snip(first, 6, 6)
  expect not warns(first)
  first.reload()
  expect holes(first) == [(1, 1), (1, 2), (4, 5), (6, 6)]
  first.visit("/?banner=doorway-4")
  expect holes(first) == [(2, 2)]
}

test "a banner that there was no room for hangs beside one that another tab has saved since" {
  first = open_tab("/?banner=doorway-1")
  first.set_storage_full(true)
  play(first, :solve)
  first.set_storage_full(false)
  play(open_tab("/?banner=doorway-2"), :solve)
  first.press_in("Next banner", "space")
  first.reload()
  expect is_hung(first, "Doorway No. 1") and is_hung(first, "Doorway No. 2")
  expect first.count(css(".hung")) == 2
}

test "where two tabs have changed one puzzle, the sheet that was saved wins" {
  first = open_tab("/?banner=patio-3")
  first.set_storage_full(true)
  snip(first, 1, 1)
  first.set_storage_full(false)
  first.hide()
  snip(open_tab("/?banner=patio-3"), 7, 9)
  first.show()
  expect holes(first) == [(7, 9)] and not warns(first)
  snip(first, 1, 2)
  first.reload()
  expect holes(first) == [(1, 2), (7, 9)]
}

test "a banner hangs even if another tab's sheet of its puzzle wins, be that blank" {
  first = open_tab("/")
  snip(first, 1, 1)
  first.set_storage_full(true)
  play(first, :solve)
  first.set_storage_full(false)
  second = open_tab("/?banner=doorway-1")
  column = each(1, 2)
  saved: List<(Int, Int)> = if column == 1 { [] } else { [(1, 1), (1, 2)] }
  snip(second, 1, column)
  expect holes(first) == saved
  first.press_in("Next puzzle", "space")
  second.reload()
  expect holes(second) == saved and is_hung(second, "Doorway No. 1")
}

test "a tab that missed another's saves still puts its own beside them" {
  first = open_tab("/?banner=doorway-1")
  first.set_storage_full(true)
  play(first, :solve)
  first.press_in("Next banner", "space")
  snip(first, 1, 1)
  first.set_storage_full(false)
  other = open_tab("/?banner=doorway-2", browser: "other")
  play(other, :solve)
  copy_unheard(other, first)
  snip(first, 1, 2)
  expect is_solved(first)
  first.reload()
  expect is_solved(first) and first.count(css(".hung")) == 2
}

test "saved text that can't be read at all is set aside, and not erased" {
  tab = open_tab("/")
  key = each("progress", "banners")
  tab.store(:local, key, "torn")
  tab.reload()
  if each(true, false) {
    tab.set_storage_full(true)
    play(tab, :solve)
    tab.set_storage_full(false)
  }

  play(tab, :solve)
  play(tab, :start_over)
  expect tab.stored(:local, "{key}.unread") == "torn"
}

test "the game goes on when the browser has no room to save it" {
  tab = open_tab("/")
  tab.set_storage_full(true)
  tab.click(cell(1, 1))
  tab.click(cell(1, 2))
  expect picture(tab)[0] == "OO....."
}

test "a banner can be finished and admired when there's no room to save it" {
  tab = open_tab("/")
  tab.set_storage_full(true)
  finish(tab)
  wait(1s)
  tab.click("Cut another")
  expect tab.texts(css("h2")) == ["Doorway No. 2"]
}

test "a banner that there was no room for is saved once there is, even if it's cut again" {
  tab = open_tab("/")
  tab.set_storage_full(true)
  play(tab, :solve)
  tab.set_storage_full(false)
  tab.press_in(each("Cut it again", "Next banner"), "space")
  tab.reload()
  expect tab.count(css(".hung")) == 1
}

test "work on another puzzle leaves alone what this tab couldn't save" {
  first = open_tab("/?banner=doorway-1")
  second = open_tab("/?banner=doorway-2")
  first.click(cell(1, 1))
  first.set_storage_full(true)
  first.click(cell(1, 2))
  first.set_storage_full(false)
  second.click(cell(1, 3))
  expect picture(first)[0] == "OO....." and first.is_enabled("Undo")
}

type Outages = List<(Bool, Play)> where it.size <= 6

test "whichever saves fail, the next that doesn't saves all that the page shows" (moves: Outages) {
  set_time_limit(120s)
  tab = open_tab("/")
  for (is_full, move) in moves {
    tab.set_storage_full(is_full)
    play(tab, move)
  }

  tab.set_storage_full(false)
  play(tab, :start_over)
  play(tab, :dot)
  shown = board(tab)
  tab.reload()
  expect board(tab) == shown
}
