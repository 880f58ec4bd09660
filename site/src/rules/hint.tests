import random
import ./attempt { Attempt }
import ./crease_model
import ./follow { follow_hint }
import ./helpers { cell, sheet_of }
import ./level { Level }
import ./setter { set_puzzle }

fn in_brief(step: Hint) -> (Text, Crease?) {
  match step {
    :uncross(arrow) => ("uncross", arrow)
    :cross_out(arrow, reason) => ("cross out for reason {rank(reason)}", arrow)
    :fold(arrow) => ("fold", arrow)
    else => ("cells", none)
  }
}

test "from any creases and crosses, each hint is about the arrow that the model picks" {
  set_time_limit(120s)
  number = each(1..=10)
  puzzle = set_puzzle(each(Level.all), number)
  (clues, right) = (puzzle.clues, puzzle.answer.creases.list())
  var rng = random.new(number)
  for presses in 0..20 {
    var attempt = Attempt(clues)
    for _ in 0..presses {
      arrow = rng.choice(clues.arrows()) else panic("every size has arrows")
      if rng.below(3) == 0 {
        attempt.toggle_crease(arrow, clues)
      } else {
        attempt.toggle_cross(arrow)
      }
    }

    loop {
      expected = crease_model.advice(attempt.creases.list(), attempt.crosses, right, clues)
      expect hint(attempt.sheet(), attempt.crosses, puzzle).map(in_brief) == expected
      if attempt.creases.list() == right { break }
      follow_hint(edit attempt, puzzle)
    }
  }
}

test "the cell that a hint calls walled off is the layer that really is" {
  puzzle = set_puzzle(:street, 1264)
  (columns, rows) = (puzzle.answer.creases.columns, puzzle.answer.creases.rows)
  sheet = sheet_of(
    [
      "OOOO##OOOO#",
      "O##OO######",
      "###########",
      "O##O.O#OO#O",
      "####O######",
      "####O######",
      "O##O.O#OO#O",
    ],
    across: (columns.near, columns.far),
    down: (rows.near, rows.far),
  )

  expect hint(sheet, [], puzzle)
    == :deduce([Deduction { cell: cell(7, 5), mark: :cut, otherwise: :torn }])
}
