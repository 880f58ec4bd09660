// Solves a puzzle as a person would, without guessing. A cell is only marked when the opposite mark
// would be a fault that's there to see.
import ./clues { Clues, Count, explains }
import ./faults {
  Fault, adds_to, count_fault, equally_thick_cells_are_alike, faults_stay, finishes,
  has_parted_cells, is_within_reach, is_shown_by, is_torn, shows_no_fault,
}
import ./fold { Creases }
import ./grid { Cell, Line, Place }
import ./sheet { Mark, Sheet }

part proofs/solver

// `otherwise` is what would go wrong if the cell had the opposite mark.
pub data Deduction { cell: Cell, mark: Mark, otherwise: Fault }

// Every answer that finishes the sheet agrees with the deduction.
pub spec fn is_forced(deduction: Deduction, sheet: Sheet, clues: Clues) -> Bool {
  every answer: Sheet {
    if finishes(answer, sheet) and explains(answer, clues) {
      answer.is_cut(deduction.cell) == (deduction.mark is :cut)
    }
  }
}

// The cell is still blank, and the opposite mark really would show the fault that's named.
pub spec fn is_well_argued(deduction: Deduction, sheet: Sheet, clues: Clues) -> Bool {
  Deduction { cell, mark, otherwise } = deduction
  sheet.at(cell) is :blank
    and mark is not :blank
    and is_shown_by(otherwise, sheet.marked(cell, if mark is :cut { :kept } else { :cut }))
    and if otherwise.count() is some(count) {
      clues.counts.has(count) and is_in_line(sheet, cell, count.line)
    } else {
      otherwise is :torn and sheet.creases.has(cell)
    }
}

pub spec fn is_in_line(sheet: Sheet, cell: Cell, line: Line) -> Bool {
  match line.axis {
    :columns => cell.column == line.place and cell.row < sheet.creases.height()
    :rows => cell.row == line.place and cell.column < sheet.creases.width()
  }
}

// No mark on any one blank cell would show a fault, so the player could only guess.
pub spec fn is_stuck(sheet: Sheet, clues: Clues) -> Bool {
  (every count in clues.counts { says_nothing(sheet, count) }) and every cell: Cell {
    if sheet.creases.has(cell) and sheet.at(cell) is :blank { holds_either_way(sheet, cell) }
  }
}

spec fn says_nothing(sheet: Sheet, count: Count) -> Bool {
  every cell: Cell {
    if is_in_line(sheet, cell, count.line) and sheet.at(cell) is :blank {
      fits_either_way(sheet, cell, count)
    }
  }
}

spec fn fits_either_way(sheet: Sheet, cell: Cell, count: Count) -> Bool {
  opaque

  is_within_reach(sheet.marked(cell, :cut), count.line, count.holes)
    and is_within_reach(sheet.marked(cell, :kept), count.line, count.holes)
}

spec fn holds_either_way(sheet: Sheet, cell: Cell) -> Bool {
  opaque

  not has_parted_cells(sheet.marked(cell, :cut)) and not has_parted_cells(sheet.marked(cell, :kept))
}

// What one count says about one cell.
pub fn by_counting(sheet: Sheet, cell: Cell, count: Count) -> Deduction? {
  claim (result is none) == fits_either_way(sheet, cell, count)
  claim if result is some(deduction) {
    every clues: Clues {
      if clues.counts.has(count) { is_forced(deduction, sheet, clues) }
    }
  }

  claim if result is some(deduction) {
    deduction.cell == cell and deduction.otherwise.count() == count and every clues: Clues {
      if clues.counts.has(count)
          and sheet.at(cell) is :blank
          and is_in_line(sheet, cell, count.line) {
        is_well_argued(deduction, sheet, clues)
      }
    }
  }

  if count_fault(sheet.marked(cell, :cut), count) is some(otherwise) {
    return Deduction { cell, mark: :kept, otherwise }
  }

  Deduction { cell, mark: :cut, otherwise: try count_fault(sheet.marked(cell, :kept), count) }
}

// What the need for one piece of paper says about one cell.
fn by_holding_together(sheet: Sheet, cell: Cell) -> Deduction? {
  claim (result is none) == holds_either_way(sheet, cell)
  claim if result is some(deduction) {
    every clues: Clues { is_forced(deduction, sheet, clues) }
  }

  claim if result is some(deduction) and sheet.at(cell) is :blank and sheet.creases.has(cell) {
    every clues: Clues { is_well_argued(deduction, sheet, clues) }
  }

  if is_torn(sheet.marked(cell, :cut)) { return Deduction { cell, mark: :kept, otherwise: :torn } }
  if is_torn(sheet.marked(cell, :kept)) { return Deduction { cell, mark: :cut, otherwise: :torn } }
  none
}

// A count can't tell apart blank cells that are equally thick, so one of each will do.
pub fn cells_to_try(sheet: Sheet, count: Count) -> List<Cell> {
  claim has_each_thickness(result, sheet, count.line, sheet.length_of(count.line))
  claim every cell in result {
    sheet.at(cell) is :blank and is_in_line(sheet, cell, count.line)
  }

  var cells = List<Cell>()
  for along in 0..sheet.length_of(count.line) {
    cell = count.line.cell(along)
    if sheet.at(cell) is not :blank { continue }
    layers = sheet.creases.layers(cell)
    if not cells.any(other => sheet.creases.layers(other) == layers) { cells.push(cell) }
  }

  cells
}

// Counting comes first, since it's easier to follow than a tear.
pub fn next_deduction(sheet: Sheet, clues: Clues) -> Deduction? {
  claim if result is some(deduction) { is_forced(deduction, sheet, clues) }
  claim if result is some(deduction) { is_well_argued(deduction, sheet, clues) }
  claim if result is none { is_stuck(sheet, clues) }

  for count in clues.counts {
    cells = cells_to_try(sheet, count)
    for cell in cells {
      if by_counting(sheet, cell, count) is some(deduction) { return deduction }
    }

    proof one_of_each_will_do(cells, sheet, count)
  }

  packet = sheet.creases.packet()
  for done, cell in packet {
    invariant every tried in packet[..done] {
      sheet.at(tried) is not :blank or holds_either_way(sheet, tried)
    }

    if sheet.at(cell) is not :blank { continue }
    if by_holding_together(sheet, cell) is some(deduction) { return deduction }
  }

  prove every cell: Cell {
    if sheet.creases.has(cell) and sheet.at(cell) is :blank { holds_either_way(sheet, cell) }
  } by {
    stacks_hold_alike(sheet, cell)
    prove packet.has(sheet.creases.landing(cell))
  }

  none
}

// The player can see no mistake, and has nothing left to deduce.
pub spec fn is_dead_end(sheet: Sheet, clues: Clues) -> Bool {
  is_stuck(sheet, clues) and shows_no_fault(sheet, clues)
}

// Marks all that can be deduced, supposing that these are the creases.
pub fn solve(creases: Creases, clues: Clues) -> Sheet {
  claim result.creases == creases
  claim every answer: Sheet {
    if answer.creases == creases and explains(answer, clues) { finishes(answer, result) }
  }

  // A player who makes no mistake gets at least this far, whatever order they work in.
  claim every played: Sheet {
    if played.creases == creases and is_dead_end(played, clues) { adds_to(played, result) }
  }

  var sheet = Sheet(creases)
  while next_deduction(sheet, clues) is some(deduction) {
    // No mark so far has ruled out an answer, or gone further than a careful player would.
    invariant every answer: Sheet {
      if answer.creases == creases and explains(answer, clues) { finishes(answer, sheet) }
    }

    invariant every played: Sheet {
      if played.creases == creases and is_dead_end(played, clues) { adds_to(played, sheet) }
    }

    prove every played: Sheet {
      if played.creases == creases and is_dead_end(played, clues) {
        played.at(deduction.cell) == deduction.mark
      }
    } by {
      deductions_keep(played, sheet, deduction, clues)
    }

    sheet.mark(deduction.cell, deduction.mark)
  }

  sheet
}
