import test_tabs { BrowserTab, css, open_blank_tab, open_tab, wait }
import ../playing { after_column, all_but_finish, cell, finish, finish_second, has_dialog, picture }
import ../rules/old_saves

with test_tabs

fn first_on_string(tab: BrowserTab) -> Text? {
  tab.attribute(css(".swag:first-child .peg:nth-of-type(1) .hung"), "aria-label")
}

test "a banner joins the string when it's finished, newest first, and is there after a reload" {
  tab = open_tab("/")
  all_but_finish(tab)
  expect tab.count(css(".hung")) == 0
  tab.click(cell(1, 7))
  expect first_on_string(tab) == "See Doorway No. 1"
  tab.click("Next banner")
  finish_second(tab)
  tab.reload()
  expect tab.count(css(".hung")) == 2 and first_on_string(tab) == "See Doorway No. 2"
}

test "the banner on the string has the holes that were cut, in their shapes" {
  tab = open_tab("/")
  finish(tab)
  path = tab.attribute(css(".hung path"), "d") else ""
  answer = ["......D", "HHHH...", "H..H...", "......D", "HHHHD.D"]
  for row in 0..5 {
    for column in 0..7 {
      middle = "M{20 * column + 10} {20 * row + 10}m"
      expect path.contains(middle + "0-8.8q") == (answer[row][column] == 'D')
      expect path.contains(middle + "0 8.2c") == (answer[row][column] == 'H')
    }
  }
}

test "a finished sheet can't be spoiled, and cutting it again doesn't hang it twice" {
  tab = open_tab("/")
  finish(tab)
  tab.click(cell(1, 1))
  tab.click(after_column(5))
  tab.press("control+z")
  expect picture(tab) == ["......O", "OOOO...", "O..O...", "......O", "OOOOO.O"]
  tab.click("Cut it again")
  expect picture(tab)[1] == "......." and tab.count(css(".hung")) == 1
  finish(tab)
  expect tab.count(css(".hung")) == 1
}

test "a level opens on its first puzzle that isn't on the string" {
  tab = open_tab("/")
  finish(tab)
  tab.click("Patio, 9 by 7")
  tab.click("Doorway, 7 by 5")
  expect tab.texts(css("h2")) == ["Doorway No. 2"] and tab.count(css(".tick")) == 0
  tab.click("Previous puzzle")
  expect picture(tab)[1] == "OOOO..." and tab.count(css(".tick")) == 1
}

test "a saved banner that can't be read hides no other, and isn't erased" {
  tab = open_tab("/")
  finish(tab)
  good = (tab.stored(:local, "banners") else "").strip_prefix("[") else panic("it's a list")
  bad = each(`{"id":{"level":"cathedral","number":1},"work":{}}`, "null")
  tab.store(:local, "banners", "[{bad},{good}")
  tab.visit("/?banner=doorway-2")
  expect tab.count(css(".hung")) == 1 and first_on_string(tab) == "See Doorway No. 1"
  finish_second(tab)
  expect tab.count(css(".hung")) == 2 and (tab.stored(:local, "banners") else "").contains(bad)
}

fn open_with_banner(saved: Str) -> BrowserTab {
  tab = open_blank_tab()
  tab.store(:local, "banners", "[{saved}]")
  tab.visit("/")
  tab
}

test "a banner that the first version saved still hangs, and is saved again with its clues" {
  tab = open_with_banner(old_saves.first_banner)
  expect first_on_string(tab) == "See Doorway No. 1" and picture(tab)[4] == "OOOOO.O"
  expect (tab.stored(:local, "banners") else "").contains(`"clues"`)
  tab.reload()
  expect first_on_string(tab) == "See Doorway No. 1"
}

test "a saved banner with a single hole doesn't hang" {
  tab = open_with_banner(old_saves.first_banner_with_one_hole)
  expect tab.count(css(".hung")) == 0 and tab.count(css(".tick")) == 0
  expect picture(tab)[0] == "......."
}

// That's what's left if the browser had room to save the last snip, but not the banner.
test "a finished sheet that isn't on the string joins it when it's next opened" {
  tab = open_tab("/")
  all_but_finish(tab)
  work = tab.stored(:local, "progress") else ""
  tab.visit("/?banner=doorway-2")
  tab.store(:local, "progress", work.replace(`"cuts":[`, `"cuts":[{"column":6,"row":0},`))
  if each(true, false) { tab.click("Previous puzzle") } else { tab.visit("/?banner=doorway-1") }
  expect picture(tab)[0] == "......O" and tab.count(css(".hung")) == 1
}

test "a solved sheet without its banner hangs on opening, and is shown unless it was listed" {
  is_listed = each(true, false)
  end = if is_listed { `]],"unhung":[{"level":"doorway","number":1}]}` } else { "]]}" }
  tab = open_blank_tab()
  tab.store(:local, "progress", old_saves.progress_before_unhung.replace("]]}", end))
  tab.visit("/")
  wait(1s)
  expect first_on_string(tab) == "See Doorway No. 1" and has_dialog(tab) == not is_listed
  expect tab.stored(:local, "banners") is not none
}
