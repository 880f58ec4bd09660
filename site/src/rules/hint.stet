// The next thing to do, for a player who's stuck.
import ./attempt { Attempt, mark_at }
import ./clues { Clues, explains }
import ./faults { finishes, has_parted_cells, right_marks_show_no_fault }
import ./fold { Crease, Creases, creases_settle_the_folding, same_creases_fold_alike }
import ./grid { Cell, Line, longest_side }
import ./pieces { are_joined, piece_with }
import ./puzzle { Puzzle, same_holes_explain }
import ./reasons {
  Reason, has_clash, has_no_partner, is_left_open, is_reason, is_unavoidable, rank, reason_against,
  unavoidable_arrows,
}
import ./sheet { Sheet }
import ./solver {
  Deduction, by_counting, cells_to_try, is_dead_end, is_forced, is_stuck, is_well_argued,
  next_deduction,
}

// A `deduce` has one or more cells that all take the same mark for the same reason.
pub type Hint =
  | uncross(Crease)
  | cross_out(Crease, Reason)
  | fold(Crease)
  | rub_out(Cell)
  | deduce(List<Deduction>)

// Mistakes come first, since nothing that's deduced from one could be trusted.
pub fn hint(sheet: Sheet, crosses: [Crease], puzzle: Puzzle) -> Hint? {
  // There's always a hint until the banner is finished.
  claim if result is none
      and sheet.creases.width() == puzzle.clues.width
      and sheet.creases.height() == puzzle.clues.height {
    explains(sheet, puzzle.clues)
  }

  // A hint never has the player cut or keep the wrong cell, or take back a mark that was right.
  claim if result is some(:deduce(deductions)) {
    every each in deductions { puzzle.answer.is_cut(each.cell) == (each.mark is :cut) }
  }

  claim if result is some(:rub_out(cell)) {
    sheet.at(cell) is not :blank and puzzle.answer.is_cut(cell) != sheet.is_cut(cell)
  }

  // The creases are put right before any cell is.
  claim if sheet.creases != puzzle.answer.creases {
    result == crease_hint(sheet.creases, crosses, puzzle)
  }

  claim if result is some(step) {
    (step is :uncross(_) | :cross_out(_, _) | :fold(_)) == (sheet.creases != puzzle.answer.creases)
  }

  claim if result is some(:deduce(deductions)) { is_true_step(deductions, sheet, puzzle.clues) }

  answer = puzzle.answer
  if sheet.creases != answer.creases { return crease_hint(sheet.creases, crosses, puzzle) }
  if first_mistake(sheet, answer) is some(cell) { return :rub_out(cell) }

  proof right_marks_show_no_fault(answer, sheet, puzzle.clues)
  deductions = next_step(sheet, puzzle.clues) else {
    // With no mistake and nothing to deduce, the Puzzle claims that every hole is cut.
    prove is_dead_end(sheet, puzzle.clues)
    proof same_holes_explain(puzzle, sheet)
    return none
  }

  :deduce(deductions)
}

// The page words a step from its first cell, so there is one, and its reason is true of them all. A
// cell that's to be cut because it's walled off really is, and isn't just stacked with one.
pub spec fn is_true_step(deductions: [Deduction], sheet: Sheet, clues: Clues) -> Bool {
  not deductions.is_empty() and every each in deductions {
    sheet.creases.has(each.cell)
      and is_well_argued(each, sheet, clues)
      and (each.mark, each.otherwise) == (deductions[0].mark, deductions[0].otherwise)
      and if each.otherwise is :torn and each.mark is :cut { is_walled_off(sheet, each.cell) }
  }
}

// Some cells that are forced, supposing that the sheet is right so far.
pub fn next_step(sheet: Sheet, clues: Clues) -> List<Deduction>? {
  proved require not has_parted_cells(sheet)
  proved require every count in clues.counts { sheet.creases.has(count.line.cell(0)) }
  claim if result is none { is_stuck(sheet, clues) }
  claim if result is some(deductions) { is_true_step(deductions, sheet, clues) }
  claim if result is some(deductions) {
    every each in deductions { is_forced(each, sheet, clues) }
  }

  first = plain_deduction(sheet, clues) else try next_deduction(sheet, clues)
  if first.otherwise is :torn and first.mark is :cut {
    return [Deduction { ..first, cell: walled_off_layer(sheet, first.cell) }]
  }

  with_its_like(first, sheet, clues)
}

fn crease_hint(creases: Creases, crosses: [Crease], puzzle: Puzzle) -> Hint? {
  // A hint never has the player make a wrong crease, cross out a right one, or take back a cross
  // that was right. What it says of the arrow is true.
  claim if result is some(:uncross(arrow)) {
    crosses.has(arrow) and puzzle.answer.creases.has_crease(arrow)
  }

  claim if result is some(:cross_out(arrow, reason)) {
    not puzzle.answer.creases.has_crease(arrow) and is_reason(reason, arrow, crosses, puzzle.clues)
  }

  claim if result is some(:fold(arrow)) {
    puzzle.answer.creases.has_crease(arrow)
      and not creases.has_crease(arrow)
      and is_unavoidable(arrow, crosses, puzzle.clues)
  }

  claim if result is none
      and (creases.width(), creases.height()) == (puzzle.clues.width, puzzle.clues.height) {
    creases == puzzle.answer.creases
  }

  claim result is none | some(:uncross(_) | :cross_out(_, _) | :fold(_))
  claim if result is some(:cross_out(arrow, _)) {
    creases.has_crease(arrow) or (puzzle.clues.has_arrow(arrow) and not crosses.has(arrow))
  }

  // A wrong crease goes before another is made, or a bare arrow is crossed out.
  claim if result is some(:fold(arrow) | :cross_out(arrow, _)) and not creases.has_crease(arrow) {
    every made: Crease {
      if creases.has_crease(made) { puzzle.answer.creases.has_crease(made) }
    }
  }

  // A bare arrow is only crossed out if none can be folded, and none has an earlier reason.
  claim if result is some(:cross_out(arrow, reason)) and not creases.has_crease(arrow) {
    every other: Crease {
      if puzzle.answer.creases.has_crease(other) {
        creases.has_crease(other) or not is_unavoidable(other, crosses, puzzle.clues)
      } else if puzzle.clues.has_arrow(other) and not crosses.has(other) {
        (reason is :clash(_, _) or not has_clash(other, puzzle.clues))
          and (reason is not :trial or not has_no_partner(other, crosses, puzzle.clues))
      }
    }
  }

  // No reason rests on a cross that's wrong.
  claim if result is some(:cross_out(_, _) | :fold(_)) {
    is_left_open(puzzle.answer.creases, crosses, puzzle.clues)
  }

  (made, right, clues) = (creases.list(), puzzle.answer.creases.list(), puzzle.clues)
  if right.first_where(arrow => crosses.has(arrow)) is some(arrow) { return :uncross(arrow) }
  if made.first_where(arrow => not right.has(arrow)) is some(arrow) {
    return :cross_out(arrow, reason_against(arrow, crosses, clues))
  }

  unavoidable = unavoidable_arrows(crosses, clues)
  if right.first_where(arrow => unavoidable.has(arrow) and not made.has(arrow)) is some(arrow) {
    return :fold(arrow)
  }

  wrong = clues.arrows().filter(arrow => not right.has(arrow) and not crosses.has(arrow))
  plainest = wrong.min_by(arrow => rank(reason_against(arrow, crosses, clues))) else {
    // With every wrong arrow crossed out, only the answer is left, so none of its creases is
    // missing.
    prove every folding: Creases {
      if is_left_open(folding, crosses, clues) { folding == puzzle.answer.creases }
    } by {
      creases_settle_the_folding(puzzle.answer.creases, folding)
    }

    proof same_creases_fold_alike(creases, puzzle.answer.creases)
    return none
  }

  :cross_out(plainest, reason_against(plainest, crosses, clues))
}

// No paper leads from this cell to any that's kept.
spec fn is_walled_off(sheet: Sheet, cell: Cell) -> Bool {
  every other: Cell {
    if sheet.creases.has(other) and sheet.at(other) is :kept { not are_joined(sheet, other, cell) }
  }
}

// The solver only tries the bottom of a stack, but the holes may have walled off any of its layers.
fn walled_off_layer(sheet: Sheet, cell: Cell) -> Cell {
  proved require sheet.creases.has(cell) and sheet.at(cell) is :blank
  proved require has_parted_cells(sheet.marked(cell, :kept)) and not has_parted_cells(sheet)
  claim sheet.creases.has(result) and sheet.creases.are_stacked(cell, result)
  claim is_walled_off(sheet, result)

  cells = sheet.creases.cells()
  kept = cells.first_where(each => sheet.at(each) is :kept) else return cell
  piece = piece_with(sheet, kept)
  cells.first_where(each => sheet.creases.are_stacked(cell, each) and not piece.at(each)) else cell
}

// A line that's full, or that has no room to spare, is easier to see than odds and evens.
fn plain_deduction(sheet: Sheet, clues: Clues) -> Deduction? {
  claim if result is some(deduction) { is_forced(deduction, sheet, clues) }
  claim if result is some(deduction) { is_well_argued(deduction, sheet, clues) }

  for count in clues.counts {
    for cell in cells_to_try(sheet, count) {
      found = by_counting(sheet, cell, count) else continue
      if found.otherwise is not :odd(_) { return found }
    }
  }

  none
}

fn first_mistake(sheet: Sheet, answer: Sheet) -> Cell? {
  claim if result is some(cell) {
    sheet.at(cell) is not :blank and answer.is_cut(cell) != sheet.is_cut(cell)
  }

  claim if result is none and answer.creases == sheet.creases { finishes(answer, sheet) }

  // This looks past the edge of a small sheet too, since no type rules out a mark there.
  Creases.flat(longest_side, longest_side).cells().first_where(cell => {
    sheet.at(cell) is not :blank and answer.is_cut(cell) != sheet.is_cut(cell)
  })
}

// Adds the other cells of a line that its count settles in just the same way.
fn with_its_like(first: Deduction, sheet: Sheet, clues: Clues) -> List<Deduction> {
  proved require is_forced(first, sheet, clues) and is_well_argued(first, sheet, clues)
  claim result.has(first)
  claim every each in result {
    is_forced(each, sheet, clues)
      and is_well_argued(each, sheet, clues)
      and each.mark == first.mark
      and each.otherwise == first.otherwise
  }

  count = first.otherwise.count() else return [first]
  var like = List<Deduction>()
  for along in 0..sheet.length_of(count.line) {
    invariant like.has(first)
      or along <= if count.line.axis is :rows { first.cell.column } else { first.cell.row }

    cell = count.line.cell(along)
    if sheet.at(cell) is not :blank { continue }
    found = if cell == first.cell { first } else { by_counting(sheet, cell, count) else continue }
    if found.mark == first.mark and found.otherwise == first.otherwise { like.push(found) }
  }

  like
}

pub fn Hint.cells(self) -> List<Cell> {
  match self {
    :rub_out(cell) => [cell]
    :deduce(deductions) => deductions.map(each => each.cell)
    :uncross(_) | :cross_out(_, _) | :fold(_) => []
  }
}

pub fn Hint.arrow(self) -> Crease? {
  match self {
    :uncross(arrow) | :cross_out(arrow, _) | :fold(arrow) => arrow
    :rub_out(_) | :deduce(_) => none
  }
}

// The arrows that would fit opposite the hint's own, if its reason is that none of them will do.
pub fn Hint.partners(self) -> List<Crease> {
  if self is :cross_out(_, :no_partner(opposite)) { opposite } else { [] }
}

// The rows or columns whose counts the hint relies on.
pub fn Hint.lines(self) -> List<Line> {
  match self {
    :cross_out(_, :clash(one, other)) => [one.line, other.line]
    :deduce([first, ..]) => first.otherwise.lines()
    else => []
  }
}

// Does what the hint says.
pub fn follow_hint(edit attempt: Attempt, puzzle: Puzzle) {
  claim if (old attempt).fits(puzzle.clues) {
    attempt.fits(puzzle.clues)
      and (is_nearer(attempt, old attempt, puzzle.answer)
        or explains(attempt.sheet(), puzzle.clues))
  }

  spec before = attempt
  sheet = attempt.sheet()
  match hint(sheet, attempt.crosses, puzzle) else return {
    :uncross(arrow) | :cross_out(arrow, _) => attempt.toggle_cross(arrow)
    :fold(arrow) => attempt.toggle_crease(arrow, puzzle.clues)
    :rub_out(cell) => {
      attempt.mark(cell, :blank)
      prove score(attempt, cell, puzzle.answer) > score(before, cell, puzzle.answer)
    }
    :deduce(deductions) => for done, each in deductions {
      invariant if before.fits(puzzle.clues) { attempt.fits(puzzle.clues) }
      invariant done == 0 or score(attempt, deductions[0].cell, puzzle.answer) == 2
      invariant every cell: Cell {
        score(attempt, cell, puzzle.answer) >= score(before, cell, puzzle.answer)
      }

      attempt.mark(each.cell, each.mark)
    }
  }
}

// Something has been put right and nothing spoiled: first among the arrows, and then among the
// cells. There are only so many of each, so that can't go on for ever.
spec fn is_nearer(now: Attempt, before: Attempt, answer: Sheet) -> Bool {
  if before.creases != answer.creases {
    return (any arrow: Crease {
      arrow_score(now, arrow, answer) > arrow_score(before, arrow, answer)
    })
      and every arrow: Crease {
        arrow_score(now, arrow, answer) >= arrow_score(before, arrow, answer)
      }
  }

  now.creases == answer.creases
    and (any cell: Cell { score(now, cell, answer) > score(before, cell, answer) })
    and every cell: Cell { score(now, cell, answer) >= score(before, cell, answer) }
}

// A wrong crease or cross scores 0, a bare arrow 1, and a right crease or cross 2.
spec fn arrow_score(attempt: Attempt, arrow: Crease, answer: Sheet) -> Int {
  is_folded = attempt.creases.has_crease(arrow)
  if not is_folded and not attempt.crosses.has(arrow) { return 1 }
  if is_folded == answer.creases.has_crease(arrow) { 2 } else { 0 }
}

// A wrong mark scores 0, a blank 1 and a right mark 2.
spec fn score(attempt: Attempt, cell: Cell, answer: Sheet) -> Int {
  mark = mark_at(attempt, cell)
  if mark is :blank { return 1 }
  if (mark is :cut) == answer.is_cut(cell) { 2 } else { 0 }
}
