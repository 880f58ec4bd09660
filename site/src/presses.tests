// Presses at the edge of a cell.
import random
import test_tabs { BrowserTab, css, open_tab, wait }
import ./playing {
  after_column, all_but_finish, cell, crosses, folds, holes, is_solved, open_phone, picture,
}
import ./pressing { Way, press_through }

with test_tabs

// Where a point of an element is in `main`, which also has whatever lies just outside the element.
fn in_main(tab: BrowserTab, target: Str, x: F64, y: F64) -> (F64, F64) {
  (page, box) = (tab.bounding_box(css("main")), tab.bounding_box(target))
  (box.x - page.x + x, box.y - page.y + y)
}

fn hold_with_wobble(tab: BrowserTab, at: (F64, F64), right: F64, down: F64) {
  tab.finger_down(css("main"), at.0, at.1)
  tab.finger_move(css("main"), at.0 + right, at.1 + down)
  wait(1s)
  tab.finger_up()
}

test "a finger that just misses the sheet may wobble as it holds, and may drag" {
  tab = open_phone("patio-3")
  side = tab.bounding_box(cell(3, 1)).width
  miss = in_main(tab, cell(3, 1), -3.0, side / 2.0)
  hold_with_wobble(tab, miss, 0.0, 1.0)
  expect picture(tab)[2] == "#........" and holes(tab) == []
  for target in ["Undo", "Keep"] { tab.tap(target) }
  hold_with_wobble(tab, miss, 0.0, 1.0)
  expect picture(tab)[2] == "O........"
  for target in ["Undo", "Cut"] { tab.tap(target) }
  hold_with_wobble(tab, miss, 2.5 * side, 0.0)
  expect picture(tab)[2] == "OOO......" and tab.count(css(".cell.kept")) == 0
}

test "a hold that wobbles just outside the last cell to cut finishes nothing" {
  tab = open_phone("doorway-1")
  all_but_finish(tab)
  side = tab.bounding_box(cell(1, 7)).width
  hold_with_wobble(tab, in_main(tab, cell(1, 7), side + 3.0, side / 2.0), 1.0, 0.0)
  expect picture(tab)[0] == "......#" and not is_solved(tab) and tab.count(css(".hung")) == 0
}

test "a click on the line between two columns cuts one cell, though it slides along the line" {
  tab = open_tab("/?banner=patio-3")
  paper = tab.bounding_box(css(".paper"))
  (x, y) = ((paper.x + paper.width / 3.0).floor(), (paper.y + paper.height * 2.5 / 7.0).floor())
  tab.point_at(css(".paper"), x - paper.x, y - paper.y)
  tab.pointer_down()
  tab.point_at(css(".paper"), x - paper.x, y - paper.y + 1.0)
  tab.pointer_up()
  expect holes(tab) == [(3, 3)] or holes(tab) == [(3, 4)]
}

test "a hold half a pixel inside a cell dots it alone, though it wobbles toward the middle" {
  tab = open_phone("patio-3")
  side = tab.bounding_box(cell(3, 3)).width
  hold_with_wobble(tab, in_main(tab, cell(3, 3), side - 0.5, side / 2.0), -3.0, 0.0)
  expect picture(tab)[2] == "..#......" and tab.count(css(".cell.kept, .cell.cut")) == 1
}

type Side = left | top | right | bottom

// The point that's `depth` inside one side of a cell, and `along` that side.
fn by_side(tab: BrowserTab, target: Str, side: Side, depth: F64, along: F64) -> (F64, F64) {
  size = tab.bounding_box(target).width
  (x, y) = match side {
    :left => (depth, along)
    :top => (along, depth)
    :right => (size - depth, along)
    :bottom => (along, size - depth)
  }

  in_main(tab, target, x, y)
}

fn expect_only(tab: BrowserTab, way: Way, targets: [Text]) {
  expect targets.any(target => {
    tab.attribute(target, "aria-description") == if way is :hold { "kept whole" } else { "cut" }
  })

  expect tab.count(css(".cell.kept, .cell.cut")) == 1
}

fn between(edit rng: random.Rng, low: F64, high: F64) -> F64 { low + (high - low) * rng.float() }

test "a press by any line marks one cell, and the next only once it crosses into it" {
  set_time_limit(3m)
  way = each(Way.click, Way.tap, Way.hold)
  tab = if way is :click { open_tab("/?banner=patio-3") } else { open_phone("patio-3") }
  size = tab.bounding_box(cell(1, 1)).width
  var rng = random.new(1)
  for side, (down, right) in [(0, -1), (-1, 0), (0, 1), (1, 0)] {
    for depth in [0.0, 0.1, 0.5, 0.9] {
      (row, column) = (2 + rng.below(5), 2 + rng.below(7))
      (own, next) = (cell(row, column), cell(row + down, column + right))

      // A press right on the line may be either cell's, so it keeps to the line.
      deepest = if depth == 0.0 { 0.0 } else { size - 1.0 }
      points = List.filled_by(3, step => {
        inward = if step == 0 { depth } else { between(edit rng, depth, deepest) }
        by_side(tab, own, Side.all[side], inward, between(edit rng, 1.0, size - 1.0))
      })

      press_through(tab, way, css("main"), points)
      expect_only(tab, way, if depth == 0.0 { [own, next] } else { [own] })
      tab.press("control+z")
      if depth == 0.5 {
        press_through(tab, way, css("main"), [
          points[0],
          by_side(tab, own, Side.all[side], -1.0, size / 2.0),
        ])
        expect tab.count(css(".cell.cut")) == 2 and tab.attribute(next, "aria-description") == "cut"
        tab.press("control+z")
      }
    }
  }
}

// The browser gives a near miss to an arrow, or to a Doorway's large count, if there's one there.
test "a near miss on any side holds, if it keeps to its cell or close to where it landed" {
  set_time_limit(3m)
  (slug, side) = each(("patio-3", Side.left), ("patio-3", Side.top), ("doorway-1", Side.right))
  tab = open_phone(slug)
  size = tab.bounding_box(cell(1, 1)).width
  var rng = random.new(1)
  for place in 1..=5 {
    own = match side {
      :left => cell(place, 1)
      :top => cell(1, place)
      else => cell(place, 7)
    }

    // The wobble is off the sheet, and may come level with the next cell.
    (depth, along) = (between(edit rng, -5.0, -2.0), between(edit rng, 1.0, size - 1.0))
    wobble = (depth - between(edit rng, 0.0, 15.0), along + between(edit rng, -15.0, 15.0))
    inside = (between(edit rng, 1.0, size - 1.0), along)
    path = [(depth, along), wobble, (depth, along), inside]
    press_through(tab, :hold, css("main"), path.map(((x, y)) => by_side(tab, own, side, x, y)))
    expect_only(tab, :hold, [own])
    tab.press("control+z")
  }
}

test "a near miss that slides away along the sheet's side is a tap, on its own cell alone" {
  tab = open_phone("patio-3")
  size = tab.bounding_box(cell(1, 1)).width
  miss = in_main(tab, cell(1, 1), -3.0, size / 2.0)
  (right, down) = each((0.0, 4.0 * size), (0.0, size), (-0.51 * size, 0.0))
  hold_with_wobble(tab, miss, right, down)
  expect holes(tab) == [(1, 1)] and tab.count(css(".cell.kept")) == 0
}

test "a near miss of an arrow holds, wherever on that arrow it comes to rest" {
  tab = open_phone("plaza-1")
  miss = in_main(tab, after_column(1), -3.0, 24.0)
  hold_with_wobble(tab, miss, each(4.0, 14.0, 26.0), 0.0)
  expect crosses(tab) == [after_column(1)] and folds(tab) == []
}
