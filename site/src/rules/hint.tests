import ./grid { Axis, Place }
import ./helpers { cell, sheet_of }
import ./level { Level }
import ./setter { set_puzzle }
import ./sheet { Mark }

const puzzles: List<Puzzle> = Level.all.map(level => set_puzzle(level, 2))

type Move = mark(Cell, Mark) | crease(Axis, Place)

test "whatever a player has done, following the hints solves the puzzle" (
  level: Level,
  moves: List<Move>,
) {
  set_time_limit(120s)
  puzzle = puzzles[Int(level)]
  var attempt = Attempt(puzzle.clues)
  for move in moves {
    match move {
      :mark(at, mark) => attempt.mark(cell(at.column % level.width, at.row % level.height), mark)
      :crease(axis, after) => attempt.toggle_crease(Crease { axis, after }, puzzle.clues)
    }
  }

  // No stack needs more than two hints, which are to rub it out and to mark it.
  for _ in 0..2 * level.width * level.height {
    if puzzle.clues.are_met_by(attempt.sheet()) { break }
    expect hint(attempt.sheet(), puzzle) is not none
    follow_hint(edit attempt, puzzle)
  }

  expect attempt.creases == puzzle.answer.creases
  expect attempt.sheet().holes() == puzzle.answer.holes()
}

test "the cell that a hint calls walled off is the layer that really is" {
  puzzle = set_puzzle(:street, 1264)
  (columns, rows) = (puzzle.answer.creases.columns, puzzle.answer.creases.rows)
  sheet = sheet_of(
    [
      "OOOO##OOOO#",
      "O##OO######",
      "###########",
      "O##O.O#OO#O",
      "####O######",
      "####O######",
      "O##O.O#OO#O",
    ],
    across: (columns.near, columns.far),
    down: (rows.near, rows.far),
  )

  expect hint(sheet, puzzle)
    == :deduce([Deduction { cell: cell(4, 6), mark: :cut, otherwise: :torn }])
}
