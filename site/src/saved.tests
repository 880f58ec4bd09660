import test_tabs { css, open_tab, wait }
import ./playing { cell, finish, picture }

with test_tabs

test "each puzzle keeps its own work, through a change of puzzle and a reload" {
  tab = open_tab("/")
  expect tab.is_disabled("Previous puzzle")
  tab.click("Crease between columns 2 and 3")
  tab.click(cell(3, 1))
  tab.click("Next puzzle")
  expect picture(tab)[2] == "......." and tab.is_disabled("Undo")
  tab.click(cell(3, 7))
  tab.visit("/")
  expect tab.is_visible("Doorway No. 2") and picture(tab)[2] == "......O"
  tab.click("Previous puzzle")
  expect picture(tab)[2] == "O..O..."
}

test "the address names the puzzle, and gives a friend the same one" {
  tab = open_tab("/")
  tab.click("Patio, 9 by 7")
  tab.click("Next puzzle")
  expect tab.address() == "/?banner=patio-2"
  friend = open_tab("/?banner=patio-2", browser: "friend")
  expect friend.texts(css(".counts.of-columns .count"))
    == ["1", "2", "6", "·", "2", "·", "4", "0", "5"]
  expect friend.texts(css(".count")) == tab.texts(css(".count"))
}

// The page runs the setter as Wasm, and the setter's own tests run it natively.
test "a link of any size opens the puzzle that it always has" {
  (slug, counts) = each(
    ("doorway-9999", "1 3 3 1 2 0 4 · 4 2 6 ·"),
    ("patio-9999", "2 4 1 · 2 2 · 1 4 3 4 · · 4 6 0"),
    ("street-9999", "1 6 1 · · · 4 2 5 · · 9 5 · 2 · 7 2"),
    ("plaza-9999", "1 3 · 5 · · · · 0 · · 5 4 · 10 10 1 9 · · 2 6"),
  )

  expect open_tab("/?banner={slug}").texts(css(".count")).join(" ") == counts
}

test "a link to a puzzle that doesn't exist opens the usual one" {
  expect open_tab("/?banner=attic-0").is_visible("Doorway No. 1")
}

test "saved work for a sheet of another size is ignored" {
  tab = open_tab("/")
  tab.click(cell(1, 1))
  text = tab.stored(:local, "progress") else ""
  expect text.contains(`"length":7`)
  tab.store(:local, "progress", text.replace(`"length":7`, `"length":9`))
  tab.reload()
  expect picture(tab)[0] == "......."
}

test "two tabs on different puzzles don't lose each other's work" {
  first = open_tab("/?banner=doorway-1")
  second = open_tab("/?banner=doorway-2")
  first.click(cell(1, 1))
  second.click(cell(1, 2))
  first.click(cell(1, 3))
  first.reload()
  second.reload()
  expect picture(first)[0] == "O.O...." and picture(second)[0] == ".O....."
}

test "two tabs on one puzzle share their work, and Undo can't erase the other's" {
  first = open_tab("/")
  second = open_tab("/")
  first.click(cell(1, 1))
  second.click(cell(1, 2))
  expect picture(first)[0] == "OO....." and picture(second)[0] == "OO....."
  expect first.is_disabled("Undo") and second.is_enabled("Undo")
}

test "the game goes on when the browser has no room to save it" {
  tab = open_tab("/")
  tab.set_storage_full(true)
  tab.click(cell(1, 1))
  tab.click(cell(1, 2))
  expect picture(tab)[0] == "OO....."
}

test "a banner can be finished and admired when there's no room to save it" {
  tab = open_tab("/")
  tab.set_storage_full(true)
  finish(tab)
  wait(1s)
  tab.click("Cut another")
  expect tab.texts(css("h2")) == ["Doorway No. 2"]
}
