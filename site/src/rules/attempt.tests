import ./helpers { cell, picture_of }
import ./old_saves

const strip = Clues { width: 7, height: 1, column_creases: 1, row_creases: 0 }

fn after(columns: Int) -> Crease { Crease { axis: :columns, after: columns } }

test "a snip stays where it was made while its twin follows the crease" {
  var attempt = Attempt(strip)
  attempt.mark(cell(1, 1), :cut)
  attempt.toggle_crease(after(2), strip)
  expect picture_of(attempt.sheet()) == ["O..O..."]
  attempt.toggle_crease(after(3), strip)
  expect picture_of(attempt.sheet()) == ["O....O."]
}

test "a kept cell that a crease lays under a snip comes back when the crease goes" {
  var attempt = Attempt(strip)
  attempt.mark(cell(1, 1), :cut)
  attempt.mark(cell(1, 4), :kept)
  attempt.toggle_crease(after(2), strip)
  expect picture_of(attempt.sheet()) == ["O..O..."]
  attempt.toggle_crease(after(2), strip)
  expect picture_of(attempt.sheet()) == ["O..#..."]
}

test "a snip can be mended from either of its holes" {
  var attempt = Attempt(strip)
  attempt.toggle_crease(after(2), strip)
  attempt.mark(cell(1, 1), :cut)
  attempt.mark(cell(1, 4), :blank)
  expect picture_of(attempt.sheet()) == ["......."]
}

test "a cross and a crease take each other's place, and no snip is forgotten" {
  var attempt = Attempt(strip)
  attempt.toggle_crease(after(2), strip)
  attempt.mark(cell(1, 1), :cut)
  attempt.toggle_cross(after(2))
  expect picture_of(attempt.sheet()) == ["O......"] and attempt.crosses == [after(2)]
  attempt.toggle_crease(after(2), strip)
  expect picture_of(attempt.sheet()) == ["O..O..."] and attempt.crosses == []
}

test "a cross is work, until a second press takes it away" {
  var attempt = Attempt(strip)
  attempt.toggle_cross(after(5))
  expect not attempt.is_untouched() and attempt.fits(strip)
  attempt.toggle_cross(after(5))
  expect attempt == Attempt(strip)
}

test "work doesn't fit if it has a cross where there's no arrow" {
  cross = each(after(0), after(7), Crease { axis: :rows, after: 1 })
  expect not Attempt { ..Attempt(strip), crosses: [cross] }.fits(strip)
}

test "work from before there were crosses is read, and a folded cross isn't" {
  text = old_saves.work_before_crosses
  expect json.try_decode<Attempt>(text).map(work => picture_of(work.sheet())) == ["O..O..."]
  folded = text.strip_suffix("}") else panic("it's an object")
  expect json.try_decode<Attempt>(folded + `,"crosses":[{"axis":"columns","after":3}]}`)?.crosses
    == [after(3)]
  expect json.try_decode<Attempt>(folded + `,"crosses":[{"axis":"columns","after":2}]}`) is none
}
