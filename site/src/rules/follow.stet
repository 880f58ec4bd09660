// Doing what a hint says, and why that always brings the banner nearer.
import ./attempt { Attempt, mark_at }
import ./clues { explains }
import ./fold { Crease }
import ./grid { Cell }
import ./hint { hint }
import ./puzzle { Puzzle }
import ./sheet { Sheet }

pub fn follow_hint(edit attempt: Attempt, puzzle: Puzzle) {
  claim if (old attempt).fits(puzzle.clues) {
    attempt.fits(puzzle.clues)
      and (is_nearer(attempt, old attempt, puzzle.answer)
        or explains(attempt.sheet(), puzzle.clues))
  }

  spec before = attempt
  sheet = attempt.sheet()
  match hint(sheet, attempt.crosses, puzzle) else return {
    :uncross(arrow) | :cross_out(arrow, _) => attempt.toggle_cross(arrow)
    :fold(arrow) => attempt.toggle_crease(arrow, puzzle.clues)
    :rub_out(cell) => {
      attempt.mark(cell, :blank)
      prove score(attempt, cell, puzzle.answer) > score(before, cell, puzzle.answer)
    }
    :deduce(deductions) => for done, each in deductions {
      invariant if before.fits(puzzle.clues) { attempt.fits(puzzle.clues) }
      invariant done == 0 or score(attempt, deductions[0].cell, puzzle.answer) == 2
      invariant every cell: Cell {
        score(attempt, cell, puzzle.answer) >= score(before, cell, puzzle.answer)
      }

      attempt.mark(each.cell, each.mark)
    }
  }
}

// Something has been put right and nothing spoiled: first among the arrows, and then among the
// cells. There are only so many of each, so that can't go on for ever.
spec fn is_nearer(now: Attempt, before: Attempt, answer: Sheet) -> Bool {
  if before.creases != answer.creases {
    return (any arrow: Crease {
      arrow_score(now, arrow, answer) > arrow_score(before, arrow, answer)
    })
      and every arrow: Crease {
        arrow_score(now, arrow, answer) >= arrow_score(before, arrow, answer)
      }
  }

  now.creases == answer.creases
    and (any cell: Cell { score(now, cell, answer) > score(before, cell, answer) })
    and every cell: Cell { score(now, cell, answer) >= score(before, cell, answer) }
}

// A wrong crease or cross scores 0, a bare arrow 1, and a right crease or cross 2.
spec fn arrow_score(attempt: Attempt, arrow: Crease, answer: Sheet) -> Int {
  is_folded = attempt.creases.has_crease(arrow)
  if not is_folded and not attempt.crosses.has(arrow) { return 1 }
  if is_folded == answer.creases.has_crease(arrow) { 2 } else { 0 }
}

// A wrong mark scores 0, a blank 1 and a right mark 2.
spec fn score(attempt: Attempt, cell: Cell, answer: Sheet) -> Int {
  mark = mark_at(attempt, cell)
  if mark is :blank { return 1 }
  if (mark is :cut) == answer.is_cut(cell) { 2 } else { 0 }
}
