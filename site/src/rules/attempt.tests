import ./helpers { cell, picture_of }

const strip = Clues { width: 7, height: 1, column_creases: 1, row_creases: 0 }

fn after(columns: Int) -> Crease { Crease { axis: :columns, after: columns } }

test "a snip stays where it was made while its twin follows the crease" {
  var attempt = Attempt(strip)
  attempt.mark(cell(0, 0), :cut)
  attempt.toggle_crease(after(2), strip)
  expect picture_of(attempt.sheet()) == ["O..O..."]
  attempt.toggle_crease(after(3), strip)
  expect picture_of(attempt.sheet()) == ["O....O."]
}

test "a kept cell that a crease lays under a snip comes back when the crease goes" {
  var attempt = Attempt(strip)
  attempt.mark(cell(0, 0), :cut)
  attempt.mark(cell(3, 0), :kept)
  attempt.toggle_crease(after(2), strip)
  expect picture_of(attempt.sheet()) == ["O..O..."]
  attempt.toggle_crease(after(2), strip)
  expect picture_of(attempt.sheet()) == ["O..#..."]
}

test "a snip can be mended from either of its holes" {
  var attempt = Attempt(strip)
  attempt.toggle_crease(after(2), strip)
  attempt.mark(cell(0, 0), :cut)
  attempt.mark(cell(3, 0), :blank)
  expect picture_of(attempt.sheet()) == ["......."]
}
