// A puzzle that has exactly one answer.
import ./clues { Clues, explains }
import ./faults { crease_fault, first_fault }
import ./fold { Creases }
import ./grid { Cell, Grid }
import ./pieces { holds_together, lifts_away }
import ./sheet { Sheet }
import ./solver { is_dead_end, solve }

pub spec fn have_same_holes(one: Sheet, other: Sheet) -> Bool {
  every cell: Cell {
    if one.creases.has(cell) { one.is_cut(cell) == other.is_cut(cell) }
  }
}

// Only `Puzzle.of` can make one, so the page can't show a puzzle that breaks these claims.
pub type Puzzle { pub readonly clues: Clues, pub readonly answer: Sheet }
  claim explains(@answer, @clues)
  claim every count in @clues.counts { @answer.creases.has(count.line.cell(0)) }
  // No other set of creases explains the clues, however the sheet is cut.
  claim every other: Sheet {
    if explains(other, @clues) { other.creases == @answer.creases }
  }
  // Nor do any other cuts.
  claim every other: Sheet {
    if explains(other, @clues) { have_same_holes(@answer, other) }
  }
  // A player who makes no mistake never has to guess a cell.
  claim every played: Sheet {
    if played.creases == @answer.creases and is_dead_end(played, @clues) {
      have_same_holes(@answer, played)
    }
  }
  // With any other creases, reasoning alone comes to a fault, in whatever order it's done.
  claim every played: Sheet {
    if @clues.allow(played.creases) and is_dead_end(played, @clues) {
      played.creases == @answer.creases
    }
  }

// Rejects the clues unless reasoning alone fills in the sheet with these creases, and rules out
// every other way to fold it.
pub fn Puzzle.of(clues: Clues, creases: Creases) -> Puzzle? {
  claim if result is some(puzzle) { puzzle.clues == clues and puzzle.answer.creases == creases }

  if not clues.counts.all(count => creases.has(count.line.cell(0))) { return none }
  answer = solve(creases, clues)
  if not answer.blanks().is_empty() or not clues.are_met_by(answer) { return none }
  for rival in clues.possible_creases() {
    if rival != creases and not is_ruled_out(rival, clues) { return none }
  }

  Puzzle { clues, answer }
}

fn is_ruled_out(creases: Creases, clues: Clues) -> Bool {
  claim if result {
    every sheet: Sheet {
      if sheet.creases == creases { not explains(sheet, clues) and not is_dead_end(sheet, clues) }
    }
  }

  // Most creases fail at a glance, which saves solving for them.
  crease_fault(Sheet(creases), clues) is not none
    or first_fault(solve(creases, clues), clues) is not none
}

// How many wrong ways to fold the sheet look right until someone starts cutting.
pub fn Puzzle.decoys(self) -> Int {
  @clues.possible_creases().count(creases => {
    creases != @answer.creases and crease_fault(Sheet(creases), @clues) is none
  })
}

// Cutting the answer's holes, with its creases in place, always finishes the banner.
pub proof fn same_holes_explain(puzzle: Puzzle, sheet: Sheet) {
  require sheet.creases == puzzle.answer.creases, have_same_holes(puzzle.answer, sheet)
  claim explains(sheet, puzzle.clues)

  spec answer = puzzle.answer
  prove every count in puzzle.clues.counts {
    sheet.count(count.line, :cut) == answer.count(count.line, :cut)
  } by {
    prove every along in 0..sheet.length_of(count.line) {
      sheet.is_cut(count.line.cell(along)) == answer.is_cut(count.line.cell(along))
    } by {
      same_hole(answer, sheet, count.line.cell(along))
    }
  }

  prove every cell: Cell { sheet.is_paper(cell) == answer.is_paper(cell) }
  prove every part: Grid<Bool> { lifts_away(sheet, part) == lifts_away(answer, part) }
  prove holds_together(sheet)
}

proof fn same_hole(one: Sheet, other: Sheet, cell: Cell) {
  require have_same_holes(one, other), one.creases.has(cell)
  claim one.is_cut(cell) == other.is_cut(cell)
}
