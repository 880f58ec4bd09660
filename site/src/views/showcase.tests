import test_tabs { css, open_tab, wait }
import ../playing { cell, finish, has_dialog, holes, play }

with test_tabs

test "a banner is shown a moment after it's finished, and leads on to the next puzzle" {
  tab = open_tab("/")
  finish(tab)
  expect not has_dialog(tab)
  wait(1s)
  expect tab.texts(css("dialog p")) == ["1 crease and 9 snips made 14 holes."]
  tab.click("Cut another")
  wait(2s)
  expect not has_dialog(tab) and tab.texts(css("h2")) == ["Doorway No. 2"]
}

test "the last puzzle of a size leads round to the first" {
  tab = open_tab("/?banner=doorway-9999")
  play(tab, :solve)
  wait(1s)
  tab.click("Cut another")
  expect tab.texts(css("h2")) == ["Doorway No. 1"]
}

test "someone who has already moved on isn't interrupted" {
  tab = open_tab("/")
  finish(tab)
  tab.click(each("Next banner", "Cut it again"))
  wait(2s)
  expect not has_dialog(tab)
}

test "a banner on the string can be seen again, saved and shared" {
  tab = open_tab("/")
  finish(tab)
  tab.click("Next banner")
  tab.click("See Doorway No. 1")
  tab.click("Save as SVG")
  [file] = tab.downloads() else panic("there should be one download")
  expect file.name == "doorway-1.svg"
  expect file.text().contains(`viewBox="-10 -24 160 148"`)
    and file.text().contains(`fill="#ff4f9e"`)
  expect file.text().contains(tab.attribute(css(".hung path"), "d") else "no path")
  tab.click("Copy link")
  expect (tab.copied() else "").ends_with("/?banner=doorway-1")
  tab.press("escape")
  expect tab.texts(css("h2")) == ["Doorway No. 2"]
}

test "a banner still hangs and can be seen while its puzzle is being cut again" {
  tab = open_tab("/?banner=doorway-1")
  finish(tab)
  wait(1s)
  tab.click("Close")
  wait(1s)
  for target in ["Cut it again", cell(1, 1)] { tab.click(target) }
  tab.reload()
  expect holes(tab) == [(1, 1)] and tab.count(css(".tick")) == 1 and tab.count(css(".hung")) == 1
  tab.click("See Doorway No. 1")
  expect tab.texts(css("dialog p")) == ["1 crease and 9 snips made 14 holes."]
  expect not tab.is_visible("Cut another")
}

test "the opened sheet lies exactly where the trimmed banner has its pattern" {
  tab = open_tab("/")
  finish(tab)
  wait(1s)
  [flap, rest] = tab.bounding_boxes(css("dialog .leaf svg")) else panic("there are two leaves")
  stage = tab.bounding_box(css("dialog .stage"))
  cell_width = stage.width / 8.0
  expect (rest.x - (stage.x + 2.5 * cell_width)).abs() < 1.0
  expect (rest.width - 5.0 * cell_width).abs() < 1.0 and flap.x >= stage.x
}
