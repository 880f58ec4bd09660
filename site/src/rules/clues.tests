import ./helpers { sheet_of }

const picture = [".O...", "O..OO", "....."]

test "the clues count the holes of the open sheet, in columns and then in rows" {
  clues = Clues.of(sheet_of(picture, across: (2, 0)))
  expect clues.counts.map(count => count.holes) == [1, 1, 1, 1, 1, 2, 3, 0]
  expect (clues.column_creases, clues.row_creases) == (1, 0)
  expect clues.possible_creases().size == 4
}

test "the right holes aren't enough without the crease" {
  clues = Clues.of(sheet_of(["O..O.", "....."], across: (2, 0)))
  expect clues.are_met_by(sheet_of(["O..O.", "....."], across: (2, 0)))
  expect not clues.are_met_by(sheet_of(["O..O.", "....."]))
}

test "the right counts aren't enough if the paper falls apart" {
  sheet = sheet_of(picture, across: (2, 0))
  expect not Clues.of(sheet).are_met_by(sheet)
}
