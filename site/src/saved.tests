import test_tabs { css, open_blank_tab, open_tab }
import ./playing { after_column, cell, is_solved, picture, warns }
import ./rules/old_saves

with test_tabs

test "each puzzle keeps its own work, through a change of puzzle and a reload" {
  tab = open_tab("/")
  expect tab.is_disabled("Previous puzzle")
  tab.click(after_column(2))
  tab.click(cell(3, 1))
  tab.click("Next puzzle")
  expect picture(tab)[2] == "......." and tab.is_disabled("Undo")
  tab.click(cell(3, 7))
  tab.visit("/")
  expect tab.is_visible("Doorway No. 2") and picture(tab)[2] == "......O"
  tab.click("Previous puzzle")
  expect picture(tab)[2] == "O..O..."
}

test "saved work for a sheet of another size is ignored" {
  tab = open_tab("/")
  tab.click(cell(1, 1))
  text = tab.stored(:local, "progress") else ""
  expect text.contains(`"length":7`)
  tab.store(:local, "progress", text.replace(`"length":7`, `"length":9`))
  tab.reload()
  expect picture(tab)[0] == "......."
}

test "saved work with a mark off the sheet, or a crease too many, is ignored" {
  tab = open_tab("/")
  tab.click(after_column(2))
  tab.click(cell(1, 7))
  text = tab.stored(:local, "progress") else ""
  (sound, damaged) = each((`"column":6`, `"column":7`), (`"near":2,"far":0`, `"near":2,"far":1`))
  expect text.contains(sound)
  tab.store(:local, "progress", text.replace(sound, damaged))
  tab.reload()
  expect picture(tab)[0] == "......." and tab.count(css(".crease")) == 0
}

test "saved work that can't be read doesn't lose the work on another puzzle" {
  tab = open_tab("/")
  tab.click(cell(1, 1))
  tab.click("Patio, 9 by 7")
  tab.click(cell(1, 2))
  text = tab.stored(:local, "progress") else ""
  (sound, damaged) = each((`"patio"`, `"cathedral"`), (`"length":9`, `"length":99`))
  expect text.contains(sound)
  tab.store(:local, "progress", text.replace(sound, damaged))
  tab.visit("/?banner=doorway-1")
  expect picture(tab)[0] == "O......"
}

test "the work and the banners that were saved before there were crosses still open" {
  tab = open_blank_tab()
  tab.store(:local, "banners", old_saves.banners_before_crosses)
  tab.store(:local, "progress", old_saves.progress_before_crosses)
  tab.visit("/")
  expect picture(tab)[..2] == ["O....O...", "........#"] and tab.count(css(".crease")) == 1
  expect playing.is_hung(tab, "Doorway No. 1") and not warns(tab)
  tab.visit("/?banner=doorway-1")
  expect is_solved(tab)
}
