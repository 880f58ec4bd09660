import ./helpers { sheet_of }

fn top_row(holes: Int) -> Count { Count { line: Line { axis: :rows, place: 0 }, holes } }

test "a line can have too many holes, or too little room for them" {
  sheet = sheet_of(["OO#.."])
  expect count_fault(sheet, top_row(1)) == :too_many(top_row(1))
  expect [2, 3, 4].all(holes => count_fault(sheet, top_row(holes)) is none)
  expect count_fault(sheet, top_row(5)) == :too_few(top_row(5))
}

test "an odd count needs a hole in the single layer" {
  expect count_fault(sheet_of(["....#"], across: (2, 0)), top_row(3)) == :odd(top_row(3))
  expect count_fault(sheet_of(["....#"], across: (2, 0)), top_row(2)) is none
  expect count_fault(sheet_of(["....O"], across: (2, 0)), top_row(2)) == :odd(top_row(2))
  expect count_fault(sheet_of(["....."], across: (2, 0)), top_row(3)) is none
}

test "a crease can't lay one count on a different one" {
  clues = Clues.of(sheet_of(["O..O.", "O..OO"], across: (2, 0)))
  expect crease_fault(sheet_of([".....", "....."], across: (2, 0)), clues) is none
  expect crease_fault(sheet_of([".....", "....."], across: (0, 1)), clues)
    is some(:unequal(Count { holes: 2, .. }, Count { holes: 1, .. }))
}

test "stranded paper is only a tear once it has to be kept" {
  expect not is_torn(sheet_of([".O.", "O.#"]))
  expect is_torn(sheet_of(["#O.", "O.#"]))
}
