// The next step of reasoning about cells, which hints and trials both take.
import ./clues { Clues }
import ./faults { has_parted_cells }
import ./grid { Cell }
import ./pieces { are_joined, piece_with }
import ./sheet { Sheet }
import ./solver {
  Deduction, by_counting, cells_to_try, is_forced, is_stuck, is_well_argued, next_deduction,
}

// The page words a step from its first cell, so there is one, and its reason is true of them all. A
// cell that's to be cut because it's walled off really is, and isn't just stacked with one.
pub spec fn is_true_step(deductions: [Deduction], sheet: Sheet, clues: Clues) -> Bool {
  not deductions.is_empty() and every each in deductions {
    sheet.creases.has(each.cell)
      and is_well_argued(each, sheet, clues)
      and (each.mark, each.otherwise) == (deductions[0].mark, deductions[0].otherwise)
      and if each.otherwise is :torn and each.mark is :cut { is_walled_off(sheet, each.cell) }
  }
}

// No paper leads from this cell to any that's kept.
spec fn is_walled_off(sheet: Sheet, cell: Cell) -> Bool {
  every other: Cell {
    if sheet.creases.has(other) and sheet.at(other) is :kept { not are_joined(sheet, other, cell) }
  }
}

// Some cells that are forced, supposing that the sheet is right so far.
pub fn next_step(sheet: Sheet, clues: Clues) -> List<Deduction>? {
  proved require not has_parted_cells(sheet)
  proved require every count in clues.counts { sheet.creases.has(count.line.cell(0)) }
  claim if result is none { is_stuck(sheet, clues) }
  claim if result is some(deductions) { is_true_step(deductions, sheet, clues) }
  claim if result is some(deductions) {
    every each in deductions { is_forced(each, sheet, clues) }
  }

  first = plain_deduction(sheet, clues) else try next_deduction(sheet, clues)
  if first.otherwise is :torn and first.mark is :cut {
    return [Deduction { ..first, cell: walled_off_layer(sheet, first.cell) }]
  }

  with_its_like(first, sheet, clues)
}

// A line that's full, or that has no room to spare, is easier to see than odds and evens.
fn plain_deduction(sheet: Sheet, clues: Clues) -> Deduction? {
  claim if result is some(deduction) { is_forced(deduction, sheet, clues) }
  claim if result is some(deduction) { is_well_argued(deduction, sheet, clues) }

  for count in clues.counts {
    for cell in cells_to_try(sheet, count) {
      found = by_counting(sheet, cell, count) else continue
      if found.otherwise is not :odd(_) { return found }
    }
  }

  none
}

// The solver only tries the bottom of a stack, but the holes may have walled off any of its layers.
fn walled_off_layer(sheet: Sheet, cell: Cell) -> Cell {
  proved require sheet.creases.has(cell) and sheet.at(cell) is :blank
  proved require has_parted_cells(sheet.marked(cell, :kept)) and not has_parted_cells(sheet)
  claim sheet.creases.has(result) and sheet.creases.are_stacked(cell, result)
  claim is_walled_off(sheet, result)

  cells = sheet.creases.cells()
  kept = cells.first_where(each => sheet.at(each) is :kept) else return cell
  piece = piece_with(sheet, kept)
  cells.first_where(each => sheet.creases.are_stacked(cell, each) and not piece.at(each)) else cell
}

// Adds the other cells of a line that its count settles in just the same way.
fn with_its_like(first: Deduction, sheet: Sheet, clues: Clues) -> List<Deduction> {
  proved require is_forced(first, sheet, clues) and is_well_argued(first, sheet, clues)
  claim result.has(first)
  claim every each in result {
    is_forced(each, sheet, clues)
      and is_well_argued(each, sheet, clues)
      and each.mark == first.mark
      and each.otherwise == first.otherwise
  }

  count = first.otherwise.count() else return [first]
  var like = List<Deduction>()
  for along in 0..sheet.length_of(count.line) {
    invariant like.has(first)
      or along <= if count.line.axis is :rows { first.cell.column } else { first.cell.row }

    cell = count.line.cell(along)
    if sheet.at(cell) is not :blank { continue }
    found = if cell == first.cell { first } else { by_counting(sheet, cell, count) else continue }
    if found.mark == first.mark and found.otherwise == first.otherwise { like.push(found) }
  }

  like
}
