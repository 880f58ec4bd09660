// Choosing the next thing to do, for a player who's stuck.
import ./clues { explains }
import ./faults { finishes, right_marks_show_no_fault }
import ./fold { Crease, Creases, creases_settle_the_folding, same_creases_fold_alike }
import ./grid { Cell, longest_side }
import ./puzzle { Puzzle, same_holes_explain }
import ./reasons {
  Reason, has_clash, has_no_partner, is_left_open, is_reason, is_unavoidable, rank, reason_against,
  unavoidable_arrows,
}
import ./sheet { Sheet }
import ./solver { Deduction, is_dead_end }
import ./step { is_true_step, next_step }

// A `deduce` has one or more cells that all take the same mark for the same reason.
pub type Hint =
  | uncross(Crease)
  | cross_out(Crease, Reason)
  | fold(Crease)
  | rub_out(Cell)
  | deduce(List<Deduction>)

// Mistakes come first, since nothing that's deduced from one could be trusted.
pub fn hint(sheet: Sheet, crosses: [Crease], puzzle: Puzzle) -> Hint? {
  // There's always a hint until the banner is finished.
  claim if result is none
      and sheet.creases.width() == puzzle.clues.width
      and sheet.creases.height() == puzzle.clues.height {
    explains(sheet, puzzle.clues)
  }

  // A hint never has the player cut or keep the wrong cell, or take back a mark that was right.
  claim if result is some(:deduce(deductions)) {
    every each in deductions { puzzle.answer.is_cut(each.cell) == (each.mark is :cut) }
  }

  claim if result is some(:rub_out(cell)) {
    sheet.at(cell) is not :blank and puzzle.answer.is_cut(cell) != sheet.is_cut(cell)
  }

  // The creases are put right before any cell is.
  claim if sheet.creases != puzzle.answer.creases {
    result == crease_hint(sheet.creases, crosses, puzzle)
  }

  claim if result is some(step) {
    (step is :uncross(_) | :cross_out(_, _) | :fold(_)) == (sheet.creases != puzzle.answer.creases)
  }

  claim if result is some(:deduce(deductions)) { is_true_step(deductions, sheet, puzzle.clues) }

  answer = puzzle.answer
  if sheet.creases != answer.creases { return crease_hint(sheet.creases, crosses, puzzle) }
  if first_mistake(sheet, answer) is some(cell) { return :rub_out(cell) }

  proof right_marks_show_no_fault(answer, sheet, puzzle.clues)
  deductions = next_step(sheet, puzzle.clues) else {
    // With no mistake and nothing to deduce, the Puzzle claims that every hole is cut.
    prove is_dead_end(sheet, puzzle.clues)
    proof same_holes_explain(puzzle, sheet)
    return none
  }

  :deduce(deductions)
}

fn crease_hint(creases: Creases, crosses: [Crease], puzzle: Puzzle) -> Hint? {
  // A hint never has the player make a wrong crease, cross out a right one, or take back a cross
  // that was right. What it says of the arrow is true.
  claim if result is some(:uncross(arrow)) {
    crosses.has(arrow) and puzzle.answer.creases.has_crease(arrow)
  }

  claim if result is some(:cross_out(arrow, reason)) {
    not puzzle.answer.creases.has_crease(arrow) and is_reason(reason, arrow, crosses, puzzle.clues)
  }

  claim if result is some(:fold(arrow)) {
    puzzle.answer.creases.has_crease(arrow)
      and not creases.has_crease(arrow)
      and is_unavoidable(arrow, crosses, puzzle.clues)
  }

  claim if result is none
      and (creases.width(), creases.height()) == (puzzle.clues.width, puzzle.clues.height) {
    creases == puzzle.answer.creases
  }

  claim result is none | some(:uncross(_) | :cross_out(_, _) | :fold(_))
  claim if result is some(:cross_out(arrow, _)) {
    creases.has_crease(arrow) or (puzzle.clues.has_arrow(arrow) and not crosses.has(arrow))
  }

  // A wrong crease goes before another is made, or a bare arrow is crossed out.
  claim if result is some(:fold(arrow) | :cross_out(arrow, _)) and not creases.has_crease(arrow) {
    every made: Crease {
      if creases.has_crease(made) { puzzle.answer.creases.has_crease(made) }
    }
  }

  // A bare arrow is only crossed out if none can be folded, and none has an earlier reason.
  claim if result is some(:cross_out(arrow, reason)) and not creases.has_crease(arrow) {
    every other: Crease {
      if puzzle.answer.creases.has_crease(other) {
        creases.has_crease(other) or not is_unavoidable(other, crosses, puzzle.clues)
      } else if puzzle.clues.has_arrow(other) and not crosses.has(other) {
        (reason is :clash(_, _) or not has_clash(other, puzzle.clues))
          and (reason is not :trial or not has_no_partner(other, crosses, puzzle.clues))
      }
    }
  }

  // No reason rests on a cross that's wrong.
  claim if result is some(:cross_out(_, _) | :fold(_)) {
    is_left_open(puzzle.answer.creases, crosses, puzzle.clues)
  }

  (made, right, clues) = (creases.list(), puzzle.answer.creases.list(), puzzle.clues)
  if right.first_where(arrow => crosses.has(arrow)) is some(arrow) { return :uncross(arrow) }
  if made.first_where(arrow => not right.has(arrow)) is some(arrow) {
    return :cross_out(arrow, reason_against(arrow, crosses, clues))
  }

  unavoidable = unavoidable_arrows(crosses, clues)
  if right.first_where(arrow => unavoidable.has(arrow) and not made.has(arrow)) is some(arrow) {
    return :fold(arrow)
  }

  wrong = clues.arrows().filter(arrow => not right.has(arrow) and not crosses.has(arrow))
  plainest = wrong.min_by(arrow => rank(reason_against(arrow, crosses, clues))) else {
    // With every wrong arrow crossed out, only the answer is left, so none of its creases is
    // missing.
    prove every folding: Creases {
      if is_left_open(folding, crosses, clues) { folding == puzzle.answer.creases }
    } by {
      creases_settle_the_folding(puzzle.answer.creases, folding)
    }

    proof same_creases_fold_alike(creases, puzzle.answer.creases)
    return none
  }

  :cross_out(plainest, reason_against(plainest, crosses, clues))
}

fn first_mistake(sheet: Sheet, answer: Sheet) -> Cell? {
  claim if result is some(cell) {
    sheet.at(cell) is not :blank and answer.is_cut(cell) != sheet.is_cut(cell)
  }

  claim if result is none and answer.creases == sheet.creases { finishes(answer, sheet) }

  // This looks past the edge of a small sheet too, since no type rules out a mark there.
  Creases.flat(longest_side, longest_side).cells().first_where(cell => {
    sheet.at(cell) is not :blank and answer.is_cut(cell) != sheet.is_cut(cell)
  })
}
