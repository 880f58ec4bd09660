// The address, and the puzzle that it opens.
import test_tabs { css, open_tab }
import ./playing { cell, holes }

with test_tabs

test "the address names the puzzle, and gives a friend the same one" {
  tab = open_tab("/")
  tab.click("Patio, 9 by 7")
  tab.click("Next puzzle")
  expect tab.address() == "/?banner=patio-2"
  friend = open_tab("/?banner=patio-2", browser: "friend")
  expect friend.texts(css(".counts.of-columns .count"))
    == ["1", "2", "6", "·", "2", "·", "4", "0", "5"]
  expect friend.texts(css(".count")) == tab.texts(css(".count"))
}

// The page runs the setter as Wasm, and the setter's own tests run it natively.
test "a link of any size opens the puzzle that it always has" {
  (slug, counts) = each(
    ("doorway-9999", "1 3 3 1 2 0 4 · 4 2 6 ·"),
    ("patio-9999", "2 4 1 · 2 2 · 1 4 3 4 · · 4 6 0"),
    ("street-9999", "1 6 1 · · · 4 2 5 · · 9 5 · 2 · 7 2"),
    ("plaza-9999", "1 3 · 5 · · · · 0 · · 5 4 · 10 10 1 9 · · 2 6"),
  )

  expect open_tab("/?banner={slug}").texts(css(".count")).join(" ") == counts
}

test "a link to a puzzle that doesn't exist opens the usual one" {
  expect open_tab("/?banner=attic-0").is_visible("Doorway No. 1")
}

test "the last Plaza stays open, through its size's button and a link to no puzzle" {
  tab = open_tab("/?banner=plaza-9999")
  tab.click(cell(1, 1))
  expect tab.is_disabled("Next puzzle")
  tab.click("Plaza, 13 by 9")
  expect tab.texts(css("h2")) == ["Plaza No. 9999"] and tab.is_enabled("Undo")
  tab.visit("/?banner=patio-0")
  expect tab.texts(css("h2")) == ["Plaza No. 9999"] and holes(tab) == [(1, 1)]
  tab.visit("/?banner=patio-012")
  expect tab.texts(css("h2")) == ["Patio No. 12"]
}
