import ./grid { Axis, Place }
import ./helpers { cell }
import ./level { Level }
import ./setter { set_puzzle }
import ./sheet { Mark }

const puzzles: List<Puzzle> = Level.all.map(level => set_puzzle(level, 2))

type Move = mark(Cell, Mark) | crease(Axis, Place) | cross(Axis, Place)

test "whatever a player has done, following the hints solves the puzzle" (
  level: Level,
  moves: List<Move>,
) {
  set_time_limit(120s)
  puzzle = puzzles[Int(level)]
  var attempt = Attempt(puzzle.clues)
  for move in moves {
    match move {
      :mark(at, mark) =>
        attempt.mark(cell(1 + at.row % level.height, 1 + at.column % level.width), mark)
      :crease(axis, after) => attempt.toggle_crease(Crease { axis, after }, puzzle.clues)
      :cross(axis, after) => if puzzle.clues.has_arrow(Crease { axis, after }) {
        attempt.toggle_cross(Crease { axis, after })
      }
    }
  }

  // No stack or arrow needs more than two hints, which are to clear it and to mark it.
  for _ in 0..2 * (level.width * level.height + puzzle.clues.arrows().size) {
    if puzzle.clues.are_met_by(attempt.sheet()) { break }
    expect hint(attempt.sheet(), attempt.crosses, puzzle) is not none
    follow_hint(edit attempt, puzzle)
  }

  expect attempt.creases == puzzle.answer.creases
  expect attempt.sheet().holes() == puzzle.answer.holes()
}
