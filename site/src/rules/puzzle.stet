// A puzzle that has exactly one answer.
import ./clues { Clues, explains }
import ./faults { crease_fault, first_fault }
import ./fold { Creases }
import ./grid { Cell }
import ./sheet { Sheet }
import ./solver { solve }

pub spec fn have_same_holes(one: Sheet, other: Sheet) -> Bool {
  every cell: Cell {
    if one.creases.has(cell) { one.is_cut(cell) == other.is_cut(cell) }
  }
}

// Only `Puzzle.of` can make one, so the page can't show a puzzle that breaks these claims.
pub type Puzzle { pub readonly clues: Clues, pub readonly answer: Sheet }
  claim explains(@answer, @clues)
  claim every count in @clues.counts { @answer.creases.has(count.line.cell(0)) }
  // No other set of creases explains the clues, however the sheet is cut.
  claim every other: Sheet {
    if explains(other, @clues) { other.creases == @answer.creases }
  }
  // Nor do any other cuts.
  claim every other: Sheet {
    if explains(other, @clues) { have_same_holes(@answer, other) }
  }

// Rejects the clues unless reasoning alone fills in the sheet with these creases, and rules out
// every other way to fold it.
pub fn Puzzle.of(clues: Clues, creases: Creases) -> Puzzle? {
  claim if result is some(puzzle) { puzzle.clues == clues and puzzle.answer.creases == creases }

  if not clues.counts.all(count => creases.has(count.line.cell(0))) { return none }
  answer = solve(creases, clues)
  if not answer.blanks().is_empty() or not clues.are_met_by(answer) { return none }
  for rival in clues.possible_creases() {
    if rival != creases and not is_ruled_out(rival, clues) { return none }
  }

  Puzzle { clues, answer }
}

fn is_ruled_out(creases: Creases, clues: Clues) -> Bool {
  claim if result {
    every sheet: Sheet {
      if sheet.creases == creases { not explains(sheet, clues) }
    }
  }

  // Most creases fail at a glance, which saves solving for them.
  crease_fault(Sheet(creases), clues) is not none
    or first_fault(solve(creases, clues), clues) is not none
}

// How many wrong ways to fold the sheet look right until someone starts cutting.
pub fn Puzzle.decoys(self) -> Int {
  @clues.possible_creases().count(creases => {
    creases != @answer.creases and crease_fault(Sheet(creases), @clues) is none
  })
}
