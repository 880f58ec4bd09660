import ./clues { Count }
import ./grid { Line }
import ./helpers { picture_of, sheet_of }

test "clues that only one sheet explains make a puzzle" {
  answer = sheet_of(["O##O#", "#####", "OOOOO"], across: (2, 0))
  puzzle = Puzzle.of(Clues.of(answer), answer.creases) else panic("it was rejected")
  expect picture_of(puzzle.answer) == ["O##O#", "#####", "OOOOO"]
}

test "clues that two sets of creases explain are rejected" {
  left = sheet_of(["OO#OO", "#####"], across: (1, 0))
  right = sheet_of(["OO#OO", "#####"], across: (0, 1))
  clues = Clues.of(left)
  expect clues.are_met_by(left) and clues.are_met_by(right)
  expect solve(left.creases, clues).blanks().is_empty()
  expect Puzzle.of(clues, left.creases) is none
}

test "clues that two sets of cuts explain are rejected" {
  answer = sheet_of(["O##", "###", "##O"])
  expect Puzzle.of(Clues.of(answer), answer.creases) is none
}

test "clues that leave the paper in pieces are rejected" {
  answer = sheet_of(["#O#", "#O#"])
  expect Puzzle.of(Clues.of(answer), answer.creases) is none
}

test "a count for a row that the sheet doesn't have is rejected" {
  answer = sheet_of(["O##O#", "#####", "OOOOO"], across: (2, 0))
  var clues = Clues.of(answer)
  clues.counts.push(Count { line: Line { axis: :rows, place: 3 }, holes: 0 })
  expect Puzzle.of(clues, answer.creases) is none
}
