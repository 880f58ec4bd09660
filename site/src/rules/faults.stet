// The ways in which a sheet that's partly marked can be seen to be beyond saving.
import ./clues { Clues, Count, explains }
import ./fold { Creases, twin }
import ./grid { Cell, Grid, Line, Place }
import ./pieces { are_joined, holds_together, lifts_away, piece_with }
import ./sheet { Mark, Sheet }

part proofs/faults

// `unequal` has two lines that lie on top of one another. With `odd`, a line needs an odd number
// of further holes, but could only get them in pairs.
pub type Fault = unequal(Count, Count) | too_many(Count) | too_few(Count) | odd(Count) | torn

// The count that can't be met, if the fault is with just one.
pub fn Fault.count(self) -> Count? {
  match self {
    :too_many(count) | :too_few(count) | :odd(count) => count
    :unequal(_, _) | :torn => none
  }
}

// The rows or columns that the fault is in.
pub fn Fault.lines(self) -> List<Line> {
  match self {
    :unequal(one, other) => [one.line, other.line]
    :too_many(count) | :too_few(count) | :odd(count) => [count.line]
    :torn => []
  }
}

// `answer` is one of the ways to finish what's marked on `sheet`.
pub spec fn finishes(answer: Sheet, sheet: Sheet) -> Bool {
  answer.creases == sheet.creases and every cell: Cell {
    sheet.at(cell) is :blank or answer.is_cut(cell) == sheet.is_cut(cell)
  }
}

// `later` has every mark that's on `sheet`, and maybe more.
pub spec fn adds_to(later: Sheet, sheet: Sheet) -> Bool {
  later.creases == sheet.creases
    and every cell: Cell { sheet.at(cell) is :blank or later.at(cell) == sheet.at(cell) }
}

pub spec fn is_hopeless(sheet: Sheet, clues: Clues) -> Bool {
  every answer: Sheet { not (finishes(answer, sheet) and explains(answer, clues)) }
}

// What the page says of a fault is true of the sheet.
pub spec fn is_shown_by(fault: Fault, sheet: Sheet) -> Bool {
  match fault {
    :unequal(one, other) =>
      one.holes != other.holes and sheet.creases.are_lines_stacked(one.line, other.line)
    :too_many(count) => sheet.count(count.line, :cut) > count.holes
    :too_few(count) => sheet.count(count.line, :cut) + sheet.count(count.line, :blank) < count.holes
    :odd(count) => has_only_pairs_left(sheet, count.line)
      and sheet.count(count.line, :cut) % 2 != count.holes % 2
    :torn => has_parted_cells(sheet)
  }
}

// Any count that a fault names is one of the clues.
pub spec fn is_about(fault: Fault, clues: Clues) -> Bool {
  match fault {
    :unequal(one, other) => clues.counts.has(one) and clues.counts.has(other)
    :too_many(count) | :too_few(count) | :odd(count) => clues.counts.has(count)
    :torn => true
  }
}

pub spec fn has_parted_cells(sheet: Sheet) -> Bool {
  any one: Cell {
    any other: Cell {
      is_kept(sheet, one) and is_kept(sheet, other) and not are_joined(sheet, one, other)
    }
  }
}

spec fn is_kept(sheet: Sheet, cell: Cell) -> Bool {
  sheet.creases.has(cell) and sheet.at(cell) is :kept
}

// There's no fault to see yet, though the sheet may be hopeless all the same.
pub spec fn shows_no_fault(sheet: Sheet, clues: Clues) -> Bool {
  mirrors_its_counts(sheet.creases, clues)
    and (every count in clues.counts { is_within_reach(sheet, count.line, count.holes) })
    and not has_parted_cells(sheet)
}

spec fn mirrors_its_counts(creases: Creases, clues: Clues) -> Bool {
  every one in clues.counts {
    every other in clues.counts {
      one.holes == other.holes or not creases.are_lines_stacked(one.line, other.line)
    }
  }
}

// Whether two counts that lie on top of one another differ.
pub fn crease_fault(sheet: Sheet, clues: Clues) -> Fault? {
  claim if result is some(fault) { is_shown_by(fault, sheet) and is_about(fault, clues) }
  claim if result is not none { is_hopeless(sheet, clues) }
  claim (result is none) == mirrors_its_counts(sheet.creases, clues)

  for one in clues.counts {
    for other in clues.counts {
      if one.holes != other.holes and sheet.creases.are_lines_stacked(one.line, other.line) {
        prove every answer: Sheet {
          if finishes(answer, sheet) {
            answer.count(one.line, :cut) == answer.count(other.line, :cut)
          }
        } by {
          stacked_lines_match(answer, one.line, other.line)
        }

        return :unequal(one, other)
      }
    }
  }

  none
}

// A line has no more holes than this and has room for the rest, which isn't an odd number if they
// could only come in pairs.
pub spec fn is_within_reach(sheet: Sheet, line: Line, holes: Int) -> Bool {
  sheet.count(line, :cut) <= holes <= sheet.count(line, :cut) + sheet.count(line, :blank)
    and if has_only_pairs_left(sheet, line) { holes % 2 == sheet.count(line, :cut) % 2 }
}

// Why a line can no longer get its count, if it can't.
pub fn count_fault(sheet: Sheet, count: Count) -> Fault? {
  claim (result is none) == is_within_reach(sheet, count.line, count.holes)
  claim if result is some(fault) { fault.count() == count and is_shown_by(fault, sheet) }
  claim if result is not none {
    every answer: Sheet {
      if finishes(answer, sheet) { answer.count(count.line, :cut) != count.holes }
    }
  }

  prove every answer: Sheet {
    if finishes(answer, sheet) {
      is_within_reach(sheet, count.line, answer.count(count.line, :cut))
    }
  } by {
    finishing_stays_within_reach(answer, sheet, count.line)
  }

  holes = sheet.count(count.line, :cut)
  if holes > count.holes { return :too_many(count) }
  if holes + sheet.count(count.line, :blank) < count.holes { return :too_few(count) }
  if holes % 2 != count.holes % 2 and has_only_pairs_left(sheet, count.line) { return :odd(count) }
  none
}

// Whether each blank cell of a line lies on another cell of that line.
fn has_only_pairs_left(sheet: Sheet, line: Line) -> Bool {
  claim result == every along in 0..sheet.length_of(line) {
    sheet.creases.of(line.axis.other()).is_doubled(along)
      or sheet.at(line.cell(along)) is not :blank
  }

  fold = sheet.creases.of(line.axis.other())
  for along in 0..fold.length {
    if not fold.is_doubled(along) and sheet.at(line.cell(along)) is :blank { return false }
  }

  true
}

// Whether the holes have parted two cells that are both to be kept.
pub fn is_torn(sheet: Sheet) -> Bool {
  claim result == has_parted_cells(sheet)
  claim if result {
    every answer: Sheet {
      if finishes(answer, sheet) { not holds_together(answer) }
    }
  }

  kept = sheet.creases.cells().filter(cell => sheet.at(cell) is :kept)
  first = kept.first() else return false
  piece = piece_with(sheet, first)
  stray = kept.first_where(cell => not piece.at(cell)) else return false
  prove every answer: Sheet {
    if finishes(answer, sheet) {
      lifts_away(answer, piece) and not are_joined(answer, first, stray)
    }
  }

  true
}

pub fn first_fault(sheet: Sheet, clues: Clues) -> Fault? {
  claim if result is some(fault) { is_shown_by(fault, sheet) and is_about(fault, clues) }
  claim if result is not none { is_hopeless(sheet, clues) }
  claim if result is none { shows_no_fault(sheet, clues) }
  claim if result is not none {
    every later: Sheet {
      if adds_to(later, sheet) { not shows_no_fault(later, clues) }
    }
  }

  prove every fault: Fault {
    every later: Sheet {
      if adds_to(later, sheet) and is_shown_by(fault, sheet) and is_about(fault, clues) {
        not shows_no_fault(later, clues)
      }
    }
  } by {
    a_fault_still_shows(later, sheet, fault, clues)
  }

  if crease_fault(sheet, clues) is some(fault) { return fault }
  for count in clues.counts {
    if count_fault(sheet, count) is some(fault) { return fault }
  }

  if is_torn(sheet) { :torn } else { none }
}
