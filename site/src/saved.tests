import random
import test_tabs { BrowserTab, css, open_blank_tab, open_tab, wait }
import ./playing {
  Play, Plays, after_column, all_but_finish, cell, copy_unheard, finish, has_dialog, picture, play,
}

with test_tabs

test "each puzzle keeps its own work, through a change of puzzle and a reload" {
  tab = open_tab("/")
  expect tab.is_disabled("Previous puzzle")
  tab.click(after_column(2))
  tab.click(cell(3, 1))
  tab.click("Next puzzle")
  expect picture(tab)[2] == "......." and tab.is_disabled("Undo")
  tab.click(cell(3, 7))
  tab.visit("/")
  expect tab.is_visible("Doorway No. 2") and picture(tab)[2] == "......O"
  tab.click("Previous puzzle")
  expect picture(tab)[2] == "O..O..."
}

test "the address names the puzzle, and gives a friend the same one" {
  tab = open_tab("/")
  tab.click("Patio, 9 by 7")
  tab.click("Next puzzle")
  expect tab.address() == "/?banner=patio-2"
  friend = open_tab("/?banner=patio-2", browser: "friend")
  expect friend.texts(css(".counts.of-columns .count"))
    == ["1", "2", "6", "·", "2", "·", "4", "0", "5"]
  expect friend.texts(css(".count")) == tab.texts(css(".count"))
}

// The page runs the setter as Wasm, and the setter's own tests run it natively.
test "a link of any size opens the puzzle that it always has" {
  (slug, counts) = each(
    ("doorway-9999", "1 3 3 1 2 0 4 · 4 2 6 ·"),
    ("patio-9999", "2 4 1 · 2 2 · 1 4 3 4 · · 4 6 0"),
    ("street-9999", "1 6 1 · · · 4 2 5 · · 9 5 · 2 · 7 2"),
    ("plaza-9999", "1 3 · 5 · · · · 0 · · 5 4 · 10 10 1 9 · · 2 6"),
  )

  expect open_tab("/?banner={slug}").texts(css(".count")).join(" ") == counts
}

test "a link to a puzzle that doesn't exist opens the usual one" {
  expect open_tab("/?banner=attic-0").is_visible("Doorway No. 1")
}

test "saved work for a sheet of another size is ignored" {
  tab = open_tab("/")
  tab.click(cell(1, 1))
  text = tab.stored(:local, "progress") else ""
  expect text.contains(`"length":7`)
  tab.store(:local, "progress", text.replace(`"length":7`, `"length":9`))
  tab.reload()
  expect picture(tab)[0] == "......."
}

test "saved work with a mark off the sheet, or a crease too many, is ignored" {
  tab = open_tab("/")
  tab.click(after_column(2))
  tab.click(cell(1, 7))
  text = tab.stored(:local, "progress") else ""
  (sound, damaged) = each((`"column":6`, `"column":7`), (`"near":2,"far":0`, `"near":2,"far":1`))
  expect text.contains(sound)
  tab.store(:local, "progress", text.replace(sound, damaged))
  tab.reload()
  expect picture(tab)[0] == "......." and tab.count(css(".crease")) == 0
}

test "saved work that can't be read doesn't lose the work on another puzzle" {
  tab = open_tab("/")
  tab.click(cell(1, 1))
  tab.click("Patio, 9 by 7")
  tab.click(cell(1, 2))
  text = tab.stored(:local, "progress") else ""
  (sound, damaged) = each((`"patio"`, `"cathedral"`), (`"length":9`, `"length":99`))
  expect text.contains(sound)
  tab.store(:local, "progress", text.replace(sound, damaged))
  tab.visit("/?banner=doorway-1")
  expect picture(tab)[0] == "O......"
}

test "two tabs on different puzzles don't lose each other's work" {
  first = open_tab("/?banner=doorway-1")
  second = open_tab("/?banner=doorway-2")
  first.click(cell(1, 1))
  second.click(cell(1, 2))
  first.click(cell(1, 3))
  first.reload()
  second.reload()
  expect picture(first)[0] == "O.O...." and picture(second)[0] == ".O....."
}

test "two tabs on one puzzle share their work, and Undo can't erase the other's" {
  first = open_tab("/")
  second = open_tab("/")
  first.click(cell(1, 1))
  second.click(cell(1, 2))
  expect picture(first)[0] == "OO....." and picture(second)[0] == "OO....."
  expect first.is_disabled("Undo") and second.is_enabled("Undo")
}

test "clearing the sheet in one tab clears it in the other" {
  first = open_tab("/")
  second = open_tab("/")
  first.click(cell(1, 1))
  expect picture(second)[0] == "O......"
  first.click(each("Start over", "Undo", cell(1, 1)))
  expect picture(first)[0] == "......." and picture(second)[0] == "......."
  second.click(cell(1, 2))
  expect picture(first)[0] == ".O....."
}

test "finishing a banner, and cutting it again, both reach the other tab and outlast a reload" {
  first = open_tab("/")
  second = open_tab("/")
  finish(first)
  expect picture(second) == picture(first) and second.is_visible("Next banner")
  second.click("Cut it again")
  wait(2s)
  expect picture(first)[1] == "......." and not has_dialog(first)
  second.reload()
  expect picture(second)[1] == "......." and second.count(css(".hung")) == 1
}

test "work on another puzzle leaves alone what this tab couldn't save" {
  first = open_tab("/?banner=doorway-1")
  second = open_tab("/?banner=doorway-2")
  first.click(cell(1, 1))
  first.set_storage_full(true)
  first.click(cell(1, 2))
  first.set_storage_full(false)
  second.click(cell(1, 3))
  expect picture(first)[0] == "OO....." and first.is_enabled("Undo")
}

test "work on another puzzle doesn't hold up a banner's showing" {
  first = open_tab("/?banner=doorway-1")
  second = open_tab("/?banner=doorway-2")
  first.right_click(cell(1, 1))
  finish(first)
  second.click(cell(1, 3))
  wait(1s)
  expect has_dialog(first) and not has_dialog(second)
}

// Makes a snip at row 1, column 7 as another tab would, while this one is frozen and can't hear it.
fn snip_unheard(tab: BrowserTab) {
  text = tab.stored(:local, "progress") else panic("the sheet has been started")
  snipped = text.replace(`"cuts":[`, `"cuts":[{"column":6,"row":0},`)
  tab.store(:local, "progress", snipped, is_heard: false)
}

test "a tab that missed another's snip doesn't erase it, and shows what's saved" {
  tab = open_tab("/")
  tab.press_in(cell(1, 1), "space")
  snip_unheard(tab)
  tab.press_in(cell(1, 2), "space")
  shown = picture(tab)
  tab.reload()
  expect picture(tab)[0].ends_with("O") and picture(tab) == shown
}

test "a tab that missed another's snip shows it as soon as it's looked at again" {
  tab = open_tab("/")
  tab.press_in(cell(1, 1), "space")
  tab.hide()
  snip_unheard(tab)
  tab.show()
  expect picture(tab)[0] == "O.....O"
}

fn board(tab: BrowserTab) -> List<Int> {
  [".cell.cut", ".cell.kept", ".crease", ".crossed", ".hung"].map(part => tab.count(css("{part}")))
}

// Each case takes seconds to start in Chromium, so this plays two long sessions and not many short.
test "whatever is done in two tabs on one puzzle, they show the same sheet" {
  set_time_limit(5m)
  tabs = [open_tab("/"), open_tab("/")]
  var rng = random.new(each(1, 2))
  all_but_finish(tabs[0])
  tabs[1].click(cell(1, 7))
  tabs[0].click("Cut it again")
  moves = Play.all.filter(move => move is not :solve)
  for _ in 0..60 {
    tab = tabs[rng.below(2)]
    drawn = moves.get(rng.below(moves.size + 1))
    if drawn is some(move) { play(tab, move, by_mouse: true) } else { tab.reload() }
    expect board(tabs[0]) == board(tabs[1])
  }
}

test "whatever a tab has missed, and whatever it does next, the other's sheet stays saved" (
  mine: Plays,
  theirs: Plays,
  late: Play,
) {
  set_time_limit(120s)
  tab = open_tab("/")
  for move in mine { play(tab, move) }
  other = open_blank_tab(browser: "other")
  copy_unheard(tab, other)
  other.visit("/")
  before = picture(other)
  for move in theirs { play(other, move) }
  other.reload()

  // There has to be something to miss, and `late` has to be a single move.
  if picture(other) == before or late is :solve { return }
  stale = board(tab)
  copy_unheard(other, tab)
  play(tab, late)
  expect board(tab) == stale or board(tab) == board(other)
  tab.reload()
  expect board(tab) == board(other)
}

test "the game goes on when the browser has no room to save it" {
  tab = open_tab("/")
  tab.set_storage_full(true)
  tab.click(cell(1, 1))
  tab.click(cell(1, 2))
  expect picture(tab)[0] == "OO....."
}

test "a banner can be finished and admired when there's no room to save it" {
  tab = open_tab("/")
  tab.set_storage_full(true)
  finish(tab)
  wait(1s)
  tab.click("Cut another")
  expect tab.texts(css("h2")) == ["Doorway No. 2"]
}

test "a banner that there was no room for is saved once there is, even if it's cut again" {
  tab = open_tab("/")
  tab.set_storage_full(true)
  play(tab, :solve)
  tab.set_storage_full(false)
  tab.press_in(each("Cut it again", "Next banner"), "space")
  tab.reload()
  expect tab.count(css(".hung")) == 1
}

type Outages = List<(Bool, Play)> where it.size <= 6

test "whichever saves fail, the next that doesn't saves all that the page shows" (moves: Outages) {
  set_time_limit(120s)
  tab = open_tab("/")
  for (is_full, move) in moves {
    tab.set_storage_full(is_full)
    play(tab, move)
  }

  tab.set_storage_full(false)
  play(tab, :start_over)
  play(tab, :dot)
  shown = board(tab)
  tab.reload()
  expect board(tab) == shown
}
