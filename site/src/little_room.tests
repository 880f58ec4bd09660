// A browser that has room for a sheet, but not for its banner. This needs Chromium's real quota.
import random
import test_tabs { BrowserTab, css, open_blank_tab, open_tab }
import ./playing { copy_unheard, finish, holes, is_hung, is_solved, picture, play, snip, warns }
import ./rules/old_saves

with test_tabs

const quota = 5 * 1024 * 1024

// A finished Doorway's sheet fits in this many characters, and its banner doesn't.
const room_for_a_sheet = 650

fn leave_room(tab: BrowserTab, room: Int) {
  used = ["progress", "banners"].sum(key => key.size + (tab.stored(:local, key)?.size else 0))
  tab.store(:local, "filler", "x".repeat(quota - "filler".size - used - room))
}

fn open_with_little_room() -> BrowserTab {
  tab = open_tab("/?banner=doorway-1")
  leave_room(tab, room_for_a_sheet)
  tab
}

test "Cut it again clears the screen, but saves nothing over a sheet whose banner isn't saved" {
  set_time_limit(120s)
  tab = open_with_little_room()
  finish(tab)
  expect tab.stored(:local, "banners") is none and warns(tab)
  tab.press_in("Cut it again", "space")
  expect holes(tab) == [] and is_hung(tab, "Doorway No. 1") and warns(tab)
  snip(tab, 1, 1)
  tab.reload()
  expect is_hung(tab, "Doorway No. 1") and is_solved(tab)
}

test "once the banner is saved, so is the sheet that was cut again" {
  set_time_limit(120s)
  tab = open_with_little_room()
  finish(tab)
  tab.press_in("Cut it again", "space")
  snip(tab, 1, 1)
  tab.store(:local, "filler", none)

  // Another tab may be the one that finds room for the banner.
  if each(true, false) { expect not warns(open_tab("/?banner=doorway-2")) }
  snip(tab, 1, 2)
  expect not warns(tab)
  tab.reload()
  expect is_hung(tab, "Doorway No. 1") and holes(tab) == [(1, 1), (1, 2)]
}

test "Cut it again in a second tab doesn't erase the banner either" {
  set_time_limit(120s)
  first = open_with_little_room()
  second = open_tab("/?banner=doorway-1")
  finish(first)
  first.close()
  second.press_in("Cut it again", "space")
  expect holes(second) == [] and warns(second)
  second.reload()
  expect is_hung(second, "Doorway No. 1") and is_solved(second)
}

test "a banner that's only saved as its sheet still hangs after Next banner and a reload" {
  set_time_limit(120s)
  tab = open_with_little_room()
  finish(tab)
  tab.press_in("Next banner", "space")
  tab.reload()
  expect tab.texts(css("h2")) == ["Doorway No. 2"] and is_hung(tab, "Doorway No. 1") and warns(tab)
}

test "a finished sheet that an older version left without its banner is just as safe" {
  set_time_limit(120s)
  tab = open_with_little_room()
  tab.store(:local, "progress", old_saves.progress_before_unhung)
  if each(true, false) { tab.reload() }
  tab.press_in("Cut it again", "space")
  expect holes(tab) == [] and is_hung(tab, "Doorway No. 1") and warns(tab)
  tab.visit("/?banner=doorway-2")
  expect is_hung(tab, "Doorway No. 1")
}

test "the first room that's made goes to a finished sheet, even one that's been cut again" {
  set_time_limit(120s)
  tab = open_tab("/?banner=doorway-1")
  leave_room(tab, 0)
  finish(tab)
  tab.press_in("Cut it again", "space")
  leave_room(tab, room_for_a_sheet)
  snip(tab, 1, 1)
  tab.reload()
  expect is_hung(tab, "Doorway No. 1") and is_solved(tab)
}

fn banners(tab: BrowserTab) -> List<Text> {
  [1, 2].map(number => "Doorway No. {number}").filter(title => is_hung(tab, title))
}

// Shows what a reload would, in another browser, so that looking saves nothing in this one.
fn reload_in(mirror: BrowserTab, tab: BrowserTab) {
  copy_unheard(tab, mirror)
  mirror.visit(tab.address())
}

test "however little room there is, no press loses a banner, and no warning means no loss" {
  set_time_limit(5m)
  var rng = random.new(each(1, 2))
  tabs = [open_with_little_room(), open_tab("/?banner=doorway-1")]
  mirror = open_blank_tab(browser: "mirror")
  var kept = List<Text>()
  for _ in 0..24 {
    tab = tabs[rng.below(2)]
    match rng.below(8) {
      0 => leave_room(tab, [0, room_for_a_sheet, 2000][rng.below(3)])
      1 | 2 => tab.press_in(
        if tab.is_enabled("Previous puzzle") { "Previous puzzle" } else { "Next puzzle" },
        "space",
      )
      3 => play(tab, :snip)
      4 | 5 => play(tab, :start_over)
      else => play(tab, :solve)
    }

    reload_in(mirror, tab)
    expect kept.all(title => is_hung(mirror, title))
    kept = banners(mirror)
    expect warns(tab) or (picture(mirror), kept) == (picture(tab), banners(tab))
  }
}
