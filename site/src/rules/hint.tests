import random
import ./crease_model
import ./grid { Axis, Place }
import ./helpers { cell, sheet_of }
import ./level { Level }
import ./setter { set_puzzle }
import ./sheet { Mark }

const puzzles: List<Puzzle> = Level.all.map(level => set_puzzle(level, 2))

type Move = mark(Cell, Mark) | crease(Axis, Place) | cross(Axis, Place)

test "whatever a player has done, following the hints solves the puzzle" (
  level: Level,
  moves: List<Move>,
) {
  set_time_limit(120s)
  puzzle = puzzles[Int(level)]
  var attempt = Attempt(puzzle.clues)
  for move in moves {
    match move {
      :mark(at, mark) =>
        attempt.mark(cell(1 + at.row % level.height, 1 + at.column % level.width), mark)
      :crease(axis, after) => attempt.toggle_crease(Crease { axis, after }, puzzle.clues)
      :cross(axis, after) => if puzzle.clues.has_arrow(Crease { axis, after }) {
        attempt.toggle_cross(Crease { axis, after })
      }
    }
  }

  // No stack or arrow needs more than two hints, which are to clear it and to mark it.
  for _ in 0..2 * (level.width * level.height + puzzle.clues.arrows().size) {
    if puzzle.clues.are_met_by(attempt.sheet()) { break }
    expect hint(attempt.sheet(), attempt.crosses, puzzle) is not none
    follow_hint(edit attempt, puzzle)
  }

  expect attempt.creases == puzzle.answer.creases
  expect attempt.sheet().holes() == puzzle.answer.holes()
}

fn in_brief(step: Hint) -> (Text, Crease?) {
  match step {
    :uncross(arrow) => ("uncross", arrow)
    :cross_out(arrow, reason) => ("cross out for reason {rank(reason)}", arrow)
    :fold(arrow) => ("fold", arrow)
    else => ("cells", none)
  }
}

test "from any creases and crosses, each hint is about the arrow that the model picks" {
  set_time_limit(120s)
  number = each(1..=10)
  puzzle = set_puzzle(each(Level.all), number)
  (clues, right) = (puzzle.clues, puzzle.answer.creases.list())
  var rng = random.new(number)
  for presses in 0..20 {
    var attempt = Attempt(clues)
    for _ in 0..presses {
      arrow = rng.choice(clues.arrows()) else panic("every size has arrows")
      if rng.below(3) == 0 {
        attempt.toggle_crease(arrow, clues)
      } else {
        attempt.toggle_cross(arrow)
      }
    }

    loop {
      expected = crease_model.advice(attempt.creases.list(), attempt.crosses, right, clues)
      expect hint(attempt.sheet(), attempt.crosses, puzzle).map(in_brief) == expected
      if attempt.creases.list() == right { break }
      follow_hint(edit attempt, puzzle)
    }
  }
}

test "the cell that a hint calls walled off is the layer that really is" {
  puzzle = set_puzzle(:street, 1264)
  (columns, rows) = (puzzle.answer.creases.columns, puzzle.answer.creases.rows)
  sheet = sheet_of(
    [
      "OOOO##OOOO#",
      "O##OO######",
      "###########",
      "O##O.O#OO#O",
      "####O######",
      "####O######",
      "O##O.O#OO#O",
    ],
    across: (columns.near, columns.far),
    down: (rows.near, rows.far),
  )

  expect hint(sheet, [], puzzle)
    == :deduce([Deduction { cell: cell(7, 5), mark: :cut, otherwise: :torn }])
}
