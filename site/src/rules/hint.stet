// The next thing to do, for a player who's stuck.
import ./attempt { Attempt, mark_at }
import ./clues { Clues, explains }
import ./faults { finishes, has_parted_cells, is_torn }
import ./fold { Crease, Creases, same_creases_fold_alike }
import ./grid { Cell, Line, longest_side }
import ./pieces { are_joined, piece_with }
import ./puzzle { Puzzle, same_holes_explain }
import ./sheet { Sheet }
import ./solver {
  Deduction, by_counting, cells_to_try, is_dead_end, is_forced, is_well_argued, next_deduction,
}

// A `deduce` has one or more cells that all take the same mark for the same reason.
pub type Hint = smooth_out(Crease) | fold(Crease) | rub_out(Cell) | deduce(List<Deduction>)

// Mistakes come first, since nothing that's deduced from one could be trusted.
pub fn hint(sheet: Sheet, puzzle: Puzzle) -> Hint? {
  // There's always a hint until the banner is finished.
  claim if result is none
      and sheet.creases.width() == puzzle.clues.width
      and sheet.creases.height() == puzzle.clues.height {
    explains(sheet, puzzle.clues)
  }

  // A hint never has the player cut or keep the wrong cell, or take back a mark that was right.
  claim if result is some(:deduce(deductions)) {
    every each in deductions { puzzle.answer.is_cut(each.cell) == (each.mark is :cut) }
  }

  claim if result is some(:rub_out(cell)) {
    sheet.at(cell) is not :blank and puzzle.answer.is_cut(cell) != sheet.is_cut(cell)
  }

  // Nor does it have them make a wrong crease, or smooth out a right one.
  claim if result is some(:fold(crease)) {
    puzzle.answer.creases.has_crease(crease) and not sheet.creases.has_crease(crease)
  }

  claim if result is some(:smooth_out(crease)) {
    sheet.creases.has_crease(crease) and not puzzle.answer.creases.has_crease(crease)
  }

  // The creases are put right before any cell is, and a wrong one goes before another is made.
  claim if result is some(step) {
    (step is :fold(_) | :smooth_out(_)) == (sheet.creases != puzzle.answer.creases)
  }

  claim if result is some(:fold(_)) {
    every crease: Crease {
      if sheet.creases.has_crease(crease) { puzzle.answer.creases.has_crease(crease) }
    }
  }

  // The page words a hint from its first cell, so there is one, and its reason is true of them all.
  claim if result is some(:deduce(deductions)) {
    not deductions.is_empty() and every each in deductions {
      sheet.creases.has(each.cell)
        and is_well_argued(each, sheet, puzzle.clues)
        and (each.mark, each.otherwise) == (deductions[0].mark, deductions[0].otherwise)
    }
  }

  // A cell that's to be cut because it's walled off really is, and isn't just stacked with one.
  claim if result is some(:deduce(deductions)) {
    every each in deductions {
      if each.otherwise is :torn and each.mark is :cut { is_walled_off(sheet, each.cell) }
    }
  }

  answer = puzzle.answer
  if sheet.creases != answer.creases {
    (made, right) = (sheet.creases.list(), answer.creases.list())
    if made.first_where(crease => not right.has(crease)) is some(wrong) {
      return :smooth_out(wrong)
    }

    missing = right.first_where(crease => not made.has(crease)) else {
      proof same_creases_fold_alike(sheet.creases, answer.creases)
      return none
    }

    return :fold(missing)
  }

  if first_mistake(sheet, answer) is some(cell) { return :rub_out(cell) }
  first = plain_deduction(sheet, puzzle.clues) else next_deduction(sheet, puzzle.clues) else {
    // With no mistake and nothing to deduce, the Puzzle's last claim says that every hole is cut.
    prove is_dead_end(sheet, puzzle.clues)
    proof same_holes_explain(puzzle, sheet)
    return none
  }

  if first.otherwise is :torn and first.mark is :cut {
    // No mark is wrong, so the paper that's kept so far is all joined.
    prove not is_torn(sheet)
    return :deduce([Deduction { ..first, cell: walled_off_layer(sheet, first.cell) }])
  }

  :deduce(with_its_like(first, sheet, puzzle.clues))
}

// No paper leads from this cell to any that's kept.
spec fn is_walled_off(sheet: Sheet, cell: Cell) -> Bool {
  every other: Cell {
    if sheet.creases.has(other) and sheet.at(other) is :kept { not are_joined(sheet, other, cell) }
  }
}

// The solver only tries the bottom of a stack, but the holes may have walled off any of its layers.
fn walled_off_layer(sheet: Sheet, cell: Cell) -> Cell {
  proved require sheet.creases.has(cell) and sheet.at(cell) is :blank
  proved require has_parted_cells(sheet.marked(cell, :kept)) and not has_parted_cells(sheet)
  claim sheet.creases.has(result) and sheet.creases.are_stacked(cell, result)
  claim is_walled_off(sheet, result)

  cells = sheet.creases.cells()
  kept = cells.first_where(each => sheet.at(each) is :kept) else return cell
  piece = piece_with(sheet, kept)
  cells.first_where(each => sheet.creases.are_stacked(cell, each) and not piece.at(each)) else cell
}

// A line that's full, or that has no room to spare, is easier to see than odds and evens.
fn plain_deduction(sheet: Sheet, clues: Clues) -> Deduction? {
  claim if result is some(deduction) { is_forced(deduction, sheet, clues) }
  claim if result is some(deduction) { is_well_argued(deduction, sheet, clues) }

  for count in clues.counts {
    for cell in cells_to_try(sheet, count) {
      found = by_counting(sheet, cell, count) else continue
      if found.otherwise is not :odd(_) { return found }
    }
  }

  none
}

fn first_mistake(sheet: Sheet, answer: Sheet) -> Cell? {
  claim if result is some(cell) {
    sheet.at(cell) is not :blank and answer.is_cut(cell) != sheet.is_cut(cell)
  }

  claim if result is none and answer.creases == sheet.creases { finishes(answer, sheet) }

  // This looks past the edge of a small sheet too, since no type rules out a mark there.
  Creases.flat(longest_side, longest_side).cells().first_where(cell => {
    sheet.at(cell) is not :blank and answer.is_cut(cell) != sheet.is_cut(cell)
  })
}

// Adds the other cells of a line that its count settles in just the same way.
fn with_its_like(first: Deduction, sheet: Sheet, clues: Clues) -> List<Deduction> {
  proved require is_forced(first, sheet, clues) and is_well_argued(first, sheet, clues)
  claim result.has(first)
  claim every each in result {
    is_forced(each, sheet, clues)
      and is_well_argued(each, sheet, clues)
      and each.mark == first.mark
      and each.otherwise == first.otherwise
  }

  count = first.otherwise.count() else return [first]
  var like = List<Deduction>()
  for along in 0..sheet.length_of(count.line) {
    invariant like.has(first)
      or along <= if count.line.axis is :rows { first.cell.column } else { first.cell.row }

    cell = count.line.cell(along)
    if sheet.at(cell) is not :blank { continue }
    found = if cell == first.cell { first } else { by_counting(sheet, cell, count) else continue }
    if found.mark == first.mark and found.otherwise == first.otherwise { like.push(found) }
  }

  like
}

pub fn Hint.cells(self) -> List<Cell> {
  match self {
    :rub_out(cell) => [cell]
    :deduce(deductions) => deductions.map(each => each.cell)
    :smooth_out(_) | :fold(_) => []
  }
}

// The row or column whose count the hint relies on.
pub fn Hint.line(self) -> Line? {
  :deduce([first, ..]) = self else return none
  first.otherwise.count()?.line
}

// Does what the hint says.
pub fn follow_hint(edit attempt: Attempt, puzzle: Puzzle) {
  claim if (old attempt).fits(puzzle.clues) {
    attempt.fits(puzzle.clues)
      and (is_nearer(attempt, old attempt, puzzle.answer)
        or explains(attempt.sheet(), puzzle.clues))
  }

  spec before = attempt
  sheet = attempt.sheet()
  match hint(sheet, puzzle) else return {
    :smooth_out(crease) | :fold(crease) => {
      attempt.toggle_crease(crease, puzzle.clues)
      prove if before.fits(puzzle.clues) { has_right(attempt.creases, crease, puzzle.answer) }
    }
    :rub_out(cell) => {
      attempt.mark(cell, :blank)
      prove score(attempt, cell, puzzle.answer) > score(before, cell, puzzle.answer)
    }
    :deduce(deductions) => for done, each in deductions {
      invariant attempt.creases == before.creases
      invariant if before.fits(puzzle.clues) { attempt.fits(puzzle.clues) }
      invariant done == 0 or score(attempt, deductions[0].cell, puzzle.answer) == 2
      invariant every cell: Cell {
        score(attempt, cell, puzzle.answer) >= score(before, cell, puzzle.answer)
      }

      attempt.mark(each.cell, each.mark)
    }
  }
}

// Something has been put right and nothing spoiled: first among the creases, and then among the
// cells. There are only so many of each, so that can't go on for ever.
spec fn is_nearer(now: Attempt, before: Attempt, answer: Sheet) -> Bool {
  if before.creases != answer.creases {
    return (any crease: Crease {
      has_right(now.creases, crease, answer) and not has_right(before.creases, crease, answer)
    })
      and every crease: Crease {
        has_right(now.creases, crease, answer) or not has_right(before.creases, crease, answer)
      }
  }

  now.creases == answer.creases
    and (any cell: Cell { score(now, cell, answer) > score(before, cell, answer) })
    and every cell: Cell { score(now, cell, answer) >= score(before, cell, answer) }
}

spec fn has_right(creases: Creases, crease: Crease, answer: Sheet) -> Bool {
  creases.has_crease(crease) == answer.creases.has_crease(crease)
}

// A wrong mark scores 0, a blank 1 and a right mark 2.
spec fn score(attempt: Attempt, cell: Cell, answer: Sheet) -> Int {
  mark = mark_at(attempt, cell)
  if mark is :blank { return 1 }
  if (mark is :cut) == answer.is_cut(cell) { 2 } else { 0 }
}
