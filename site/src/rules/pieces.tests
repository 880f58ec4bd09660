import ./helpers { cell, sheet_of }

test "paper that meets only at a corner is in two pieces" {
  sheet = sheet_of([".O.", "O..", "..."])
  expect not is_one_piece(sheet)
  expect scraps(sheet) == [cell(1, 1)]
}

test "a winding strip is one piece" {
  sheet = sheet_of([".....", "OOOO.", "...O.", ".OOO.", "....."])
  expect is_one_piece(sheet) and scraps(sheet).is_empty()
}

test "a snip through a flap can strand paper at the crease" {
  sheet = sheet_of([".O...", "O....", ".O...", "....."], across: (2, 0))
  expect scraps(sheet) == [cell(1, 1), cell(2, 2), cell(2, 3)]
}

test "a sheet that's all holes isn't a piece at all" {
  sheet = sheet_of(["OO", "OO"])
  expect not is_one_piece(sheet) and scraps(sheet).is_empty()
}

test "of two pieces that are as large as each other, just one comes loose" {
  expect scraps(sheet_of([".O..O.."])) == [cell(1, 1), cell(1, 6), cell(1, 7)]
}
