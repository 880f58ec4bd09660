// What happens to work that the browser has no room to save.
import test_tabs { css, open_tab }
import ./playing { copy_unheard, holes, is_hung, is_solved, play, snip, warns }

with test_tabs

test "once there's room, the next move saves all that failed, beside another tab's work" {
  first = open_tab("/?banner=patio-3")
  snip(first, 4, 5)
  first.set_storage_full(true)
  for column in [1, 2] {
    snip(first, 1, column)
    expect warns(first)
  }

  first.set_storage_full(false)
  snip(open_tab("/?banner=doorway-4"), 2, 2)
  snip(first, 6, 6)
  expect not warns(first)
  first.reload()
  expect holes(first) == [(1, 1), (1, 2), (4, 5), (6, 6)]
  first.visit("/?banner=doorway-4")
  expect holes(first) == [(2, 2)]
}

test "a banner that there was no room for hangs beside one that another tab has saved since" {
  first = open_tab("/?banner=doorway-1")
  first.set_storage_full(true)
  play(first, :solve)
  first.set_storage_full(false)
  play(open_tab("/?banner=doorway-2"), :solve)
  first.press_in("Next banner", "space")
  first.reload()
  expect is_hung(first, "Doorway No. 1") and is_hung(first, "Doorway No. 2")
  expect first.count(css(".hung")) == 2
}

test "where two tabs have changed one puzzle, the sheet that was saved wins" {
  first = open_tab("/?banner=patio-3")
  first.set_storage_full(true)
  snip(first, 1, 1)
  first.set_storage_full(false)
  first.hide()
  snip(open_tab("/?banner=patio-3"), 7, 9)
  first.show()
  expect holes(first) == [(7, 9)] and not warns(first)
  snip(first, 1, 2)
  first.reload()
  expect holes(first) == [(1, 2), (7, 9)]
}

test "a banner hangs even if another tab's sheet of its puzzle wins, be that blank" {
  first = open_tab("/")
  snip(first, 1, 1)
  first.set_storage_full(true)
  play(first, :solve)
  first.set_storage_full(false)
  second = open_tab("/?banner=doorway-1")
  column = each(1, 2)
  saved: List<(Int, Int)> = if column == 1 { [] } else { [(1, 1), (1, 2)] }
  snip(second, 1, column)
  expect holes(first) == saved
  first.press_in("Next puzzle", "space")
  second.reload()
  expect holes(second) == saved and is_hung(second, "Doorway No. 1")
}

test "a tab that missed another's saves still puts its own beside them" {
  first = open_tab("/?banner=doorway-1")
  first.set_storage_full(true)
  play(first, :solve)
  first.press_in("Next banner", "space")
  snip(first, 1, 1)
  first.set_storage_full(false)
  other = open_tab("/?banner=doorway-2", browser: "other")
  play(other, :solve)
  copy_unheard(other, first)
  snip(first, 1, 2)
  expect is_solved(first)
  first.reload()
  expect is_solved(first) and first.count(css(".hung")) == 2
}

test "saved text that can't be read at all is set aside, and not erased" {
  tab = open_tab("/")
  key = each("progress", "banners")
  tab.store(:local, key, "torn")
  tab.reload()
  if each(true, false) {
    tab.set_storage_full(true)
    play(tab, :solve)
    tab.set_storage_full(false)
  }

  play(tab, :solve)
  play(tab, :start_over)
  expect tab.stored(:local, "{key}.unread") == "torn"
}
