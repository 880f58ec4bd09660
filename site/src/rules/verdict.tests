import ./attempt { Attempt }
import ./grid { Cell }
import ./helpers { cell }
import ./level { Level }
import ./setter { set_puzzle }
import ./tally { tally }

// The claims say little about this, since no sheet with a crease missing can be finished as it is.
test "right marks are never called wrong while some of the creases are still to make" (
  level: Level,
  is_made: [Bool; 4],
  marked: List<Cell>,
) {
  set_time_limit(120s)
  puzzle = set_puzzle(level, 3)
  var attempt = Attempt(puzzle.clues)
  for index, crease in puzzle.answer.creases.list() {
    if is_made[index] { attempt.toggle_crease(crease, puzzle.clues) }
  }

  for drawn in marked {
    at = cell(1 + drawn.row % level.height, 1 + drawn.column % level.width)
    attempt.mark(at, puzzle.answer.at(at))
  }

  sheet = attempt.sheet()
  expect verdict(sheet, puzzle.clues) is not :faulty(_)
  for count in puzzle.clues.counts {
    expect tally(sheet, puzzle.clues, count.line) is not :given(_, :broken)
  }
}
