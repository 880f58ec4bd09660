import ./grid { Line }
import ./helpers { cell, picture_of, sheet_of }

test "an odd count is made up in the single layer" {
  count = Count { line: Line { axis: :rows, place: 0 }, holes: 3 }
  sheet = sheet_of(["....."], across: (2, 0))
  expect by_counting(sheet, cell(1, 5), count)
    == Deduction { cell: cell(1, 5), mark: :cut, otherwise: :odd(count) }
  expect by_counting(sheet, cell(1, 1), count) is none
}

test "the only bridge between two kept cells is kept" {
  sheet = sheet_of(["#O#", "..."])
  clues = Clues { width: 3, height: 2, column_creases: 0, row_creases: 0 }
  expect next_deduction(sheet, clues)
    == Deduction { cell: cell(2, 1), mark: :kept, otherwise: :torn }
}

test "a cell that's walled in by holes is cut too" {
  sheet = sheet_of([".O#", "O##"])
  clues = Clues { width: 3, height: 2, column_creases: 0, row_creases: 0 }
  expect next_deduction(sheet, clues)
    == Deduction { cell: cell(1, 1), mark: :cut, otherwise: :torn }
}

test "a small banner is solved from its counts" {
  answer = sheet_of(["O##O#", "#####", "OOOOO"], across: (2, 0))
  expect picture_of(solve(answer.creases, Clues.of(answer))) == picture_of(answer)
}

test "where the counts allow two answers, the solver doesn't guess" {
  answer = sheet_of(["O##", "###", "##O"])
  expect picture_of(solve(answer.creases, Clues.of(answer))) == [".#.", "###", ".#."]
}
