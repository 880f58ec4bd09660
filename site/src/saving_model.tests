// Two tabs and a browser that fills up, held against a plain model of what they should keep.
import random
import test_tabs { BrowserTab, css, open_tab }
import ./playing { cell, is_solved, play, snip, warns }

with test_tabs

// The columns that are cut in row 1, in the order that they were cut.
type Work = cuts(List<Int>) | finished

// The work and the banners of Doorways, by number.
data Kept { sheets: Map<Int, Work> = Map(), banners: Set<Int> = Set() }

data Model { saved: Kept = Kept {}, unsaved: List<Kept>, open: List<Int>, is_full: Bool = false }

fn Model.saved_work(self, number: Int) -> Work { @saved.sheets.get(number) else :cuts([]) }

fn Model.shown(self, tab: Int) -> Work {
  @unsaved[tab].sheets.get(@open[tab]) else @saved_work(@open[tab])
}

fn Model.hung(self, tab: Int) -> Int {
  [1, 2, 3].count(number => @saved.banners.has(number) or @unsaved[tab].banners.has(number))
}

fn Model.save(edit self, tab: Int) {
  if @is_full { return }
  mine = replace(edit @unsaved[tab], Kept {})
  for number, work in mine.sheets {
    @saved.sheets[number] = work
    _ = @unsaved[1 - tab].sheets.swap_remove(number)
  }

  for number in mine.banners {
    _ = @saved.banners.add(number)
    _ = @unsaved[1 - tab].banners.swap_remove(number)
  }
}

fn Model.move(edit self, tab: Int, work: Work) {
  number = @open[tab]
  @unsaved[tab].sheets[number] = work
  if work == @saved_work(number) { _ = @unsaved[tab].sheets.swap_remove(number) }
  if work is :finished and not @saved.banners.has(number) { _ = @unsaved[tab].banners.add(number) }
  @save(tab)
}

fn take_step(edit model: Model, tabs: [BrowserTab], edit rng: random.Rng) {
  at = rng.below(2)
  tab = tabs[at]
  match (rng.below(12), copy model.shown(at)) {
    (0..=2, _) => {
      model.is_full = not model.is_full
      tab.set_storage_full(model.is_full)
    }
    (3..=5, _) => {
      is_next = model.open[at] == 1 or (model.open[at] == 2 and rng.below(2) == 0)
      tab.press_in(if is_next { "Next puzzle" } else { "Previous puzzle" }, "space")
      model.open[at] += if is_next { 1 } else { -1 }
      model.save(at)
    }
    (_, :finished) => {
      tab.press_in("Cut it again", "space")
      model.move(at, :cuts([]))
    }
    (6, _) => {
      play(tab, :solve)

      // On the way there are sheets that differ from any other, and each is saved if there's room.
      model.move(at, :cuts([0]))
      model.move(at, :finished)
    }
    (_, :cuts(cut)) => {
      column = 1 + rng.below(3)
      snip(tab, 1, column)
      now = if cut.has(column) { cut.filter(other => other != column) } else { cut + [column] }
      model.move(at, :cuts(now))
    }
  }
}

fn expect_work(tab: BrowserTab, work: Work) {
  expect is_solved(tab) == (work is :finished)
  :cuts(cut) = work else return
  expect tab.count(css(".cell.cut")) == cut.size
  expect cut.all(column => tab.attribute(cell(1, column), "aria-description") == "cut")
}

test "whichever saves fail, and whatever the other tab saves, each tab keeps and saves its work" {
  set_time_limit(3m)
  var rng = random.new(each(1..=6))
  var model = Model { unsaved: [Kept {}, Kept {}], open: [1, 2] }
  tabs = [open_tab("/?banner=doorway-1"), open_tab("/?banner=doorway-2")]
  for step in 1..=80 {
    take_step(edit model, tabs, edit rng)
    for at, tab in tabs {
      expect_work(tab, model.shown(at))
      expect tab.count(css(".hung")) == model.hung(at)
      expect warns(tab) == (model.unsaved[at] != Kept {})
    }

    if step % 20 != 0 { continue }
    visitor = open_tab("/")
    for number in 1..=3 {
      visitor.visit("/?banner=doorway-{number}")
      expect_work(visitor, model.saved_work(number))
    }

    expect visitor.count(css(".hung")) == model.saved.banners.size
    visitor.close()
  }
}
