// The next thing to do, for a player who's stuck.
import ./attempt { Attempt }
import ./clues { Clues, explains }
import ./faults { finishes }
import ./fold { Crease, Creases, same_creases_fold_alike }
import ./grid { Cell, Line, longest_side }
import ./puzzle { Puzzle, same_holes_explain }
import ./sheet { Sheet }
import ./solver {
  Deduction, by_counting, cells_to_try, is_dead_end, is_forced, is_well_argued, next_deduction,
}

// A `deduce` has one or more cells that all take the same mark for the same reason.
pub type Hint = smooth_out(Crease) | fold(Crease) | rub_out(Cell) | deduce(List<Deduction>)

// Mistakes come first, since nothing that's deduced from one could be trusted.
pub fn hint(sheet: Sheet, puzzle: Puzzle) -> Hint? {
  // There's always a hint until the banner is finished.
  claim if result is none
      and sheet.creases.width() == puzzle.clues.width
      and sheet.creases.height() == puzzle.clues.height {
    explains(sheet, puzzle.clues)
  }

  // A hint never has the player cut or keep the wrong cell, or take back a mark that was right.
  claim if result is some(:deduce(deductions)) {
    every each in deductions { puzzle.answer.is_cut(each.cell) == (each.mark is :cut) }
  }

  claim if result is some(:rub_out(cell)) {
    sheet.at(cell) is not :blank and puzzle.answer.is_cut(cell) != sheet.is_cut(cell)
  }

  // Nor does it have them make a wrong crease, or smooth out a right one.
  claim if result is some(:fold(crease)) {
    puzzle.answer.creases.has_crease(crease) and not sheet.creases.has_crease(crease)
  }

  claim if result is some(:smooth_out(crease)) {
    sheet.creases.has_crease(crease) and not puzzle.answer.creases.has_crease(crease)
  }

  // The page words a hint from its first cell, so there is one, and its reason is true of them all.
  claim if result is some(:deduce(deductions)) {
    not deductions.is_empty() and every each in deductions {
      sheet.creases.has(each.cell)
        and is_well_argued(each, sheet, puzzle.clues)
        and (each.mark, each.otherwise) == (deductions[0].mark, deductions[0].otherwise)
    }
  }

  answer = puzzle.answer
  if sheet.creases != answer.creases {
    (made, right) = (sheet.creases.list(), answer.creases.list())
    if made.first_where(crease => not right.has(crease)) is some(wrong) {
      return :smooth_out(wrong)
    }

    missing = right.first_where(crease => not made.has(crease)) else {
      proof same_creases_fold_alike(sheet.creases, answer.creases)
      return none
    }

    return :fold(missing)
  }

  if first_mistake(sheet, answer) is some(cell) { return :rub_out(cell) }
  first = plain_deduction(sheet, puzzle.clues) else next_deduction(sheet, puzzle.clues) else {
    prove is_dead_end(sheet, puzzle.clues)
    proof same_holes_explain(puzzle, sheet)
    return none
  }

  :deduce(with_its_like(first, sheet, puzzle.clues))
}

// A line that's full, or that has no room to spare, is easier to see than odds and evens.
fn plain_deduction(sheet: Sheet, clues: Clues) -> Deduction? {
  claim if result is some(deduction) { is_forced(deduction, sheet, clues) }
  claim if result is some(deduction) { is_well_argued(deduction, sheet, clues) }

  for count in clues.counts {
    for cell in cells_to_try(sheet, count) {
      found = by_counting(sheet, cell, count) else continue
      if found.otherwise is not :odd(_) { return found }
    }
  }

  none
}

fn first_mistake(sheet: Sheet, answer: Sheet) -> Cell? {
  claim if result is some(cell) {
    sheet.at(cell) is not :blank and answer.is_cut(cell) != sheet.is_cut(cell)
  }

  claim if result is none and answer.creases == sheet.creases { finishes(answer, sheet) }

  // This looks past the edge of a small sheet too, since no type rules out a mark there.
  Creases.flat(longest_side, longest_side).cells().first_where(cell => {
    sheet.at(cell) is not :blank and answer.is_cut(cell) != sheet.is_cut(cell)
  })
}

// Adds the other cells of a line that its count settles in just the same way.
fn with_its_like(first: Deduction, sheet: Sheet, clues: Clues) -> List<Deduction> {
  proved require is_forced(first, sheet, clues) and is_well_argued(first, sheet, clues)
  claim result.has(first)
  claim every each in result {
    is_forced(each, sheet, clues)
      and is_well_argued(each, sheet, clues)
      and each.mark == first.mark
      and each.otherwise == first.otherwise
  }

  count = first.otherwise.count() else return [first]
  var like = List<Deduction>()
  for along in 0..sheet.length_of(count.line) {
    invariant like.has(first)
      or along <= if count.line.axis is :rows { first.cell.column } else { first.cell.row }
    invariant every each in like {
      is_forced(each, sheet, clues)
        and is_well_argued(each, sheet, clues)
        and each.mark == first.mark
        and each.otherwise == first.otherwise
    }

    cell = count.line.cell(along)
    if sheet.at(cell) is not :blank { continue }
    found = if cell == first.cell { first } else { by_counting(sheet, cell, count) else continue }
    if found.mark == first.mark and found.otherwise == first.otherwise { like.push(found) }
  }

  like
}

pub fn Hint.cells(self) -> List<Cell> {
  match self {
    :rub_out(cell) => [cell]
    :deduce(deductions) => deductions.map(each => each.cell)
    :smooth_out(_) | :fold(_) => []
  }
}

// The row or column whose count the hint relies on.
pub fn Hint.line(self) -> Line? {
  :deduce([first, ..]) = self else return none
  first.otherwise.count()?.line
}

pub fn follow(edit attempt: Attempt, hint: Hint, clues: Clues) {
  match hint {
    :smooth_out(crease) | :fold(crease) => attempt.toggle_crease(crease, clues)
    :rub_out(cell) => attempt.mark(cell, :blank)
    :deduce(deductions) => for each in deductions { attempt.mark(each.cell, each.mark) }
  }
}
