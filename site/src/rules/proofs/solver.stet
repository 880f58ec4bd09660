// The lemmas which show that the solver misses no deduction.
part of solver

// `cells` has one that's as thick as each blank cell among the first `end` of a line.
spec fn has_each_thickness(cells: [Cell], sheet: Sheet, line: Line, end: Int) -> Bool {
  every cell: Cell {
    if is_in_line(sheet, cell, line)
        and place_along(line, cell) < end
        and sheet.at(cell) is :blank {
      any tried in cells { sheet.creases.layers(tried) == sheet.creases.layers(cell) }
    }
  }
}

spec fn place_along(line: Line, cell: Cell) -> Place {
  if line.axis is :rows { cell.column } else { cell.row }
}

proof fn one_of_each_will_do(cells: [Cell], sheet: Sheet, count: Count) {
  require has_each_thickness(cells, sheet, count.line, sheet.length_of(count.line))
  require every cell in cells {
    sheet.at(cell) is :blank
      and is_in_line(sheet, cell, count.line)
      and fits_either_way(sheet, cell, count)
  }

  claim says_nothing(sheet, count)

  prove every cell: Cell {
    if is_in_line(sheet, cell, count.line) and sheet.at(cell) is :blank {
      fits_either_way(sheet, cell, count)
    }
  } by {
    if cells.first_where(other => sheet.creases.layers(other) == sheet.creases.layers(cell))
        is some(tried) {
      fit_alike(sheet, count, cell, tried)
    }
  }
}

proof fn fit_alike(sheet: Sheet, count: Count, one: Cell, other: Cell) {
  require is_in_line(sheet, one, count.line), is_in_line(sheet, other, count.line)
  require sheet.at(one) is :blank, sheet.at(other) is :blank
  require sheet.creases.layers(one) == sheet.creases.layers(other)
  claim fits_either_way(sheet, one, count) == fits_either_way(sheet, other, count)

  spec first = place_along(count.line, one)
  spec second = place_along(count.line, other)
  equally_thick_cells_are_alike(sheet, count, first, second, :cut)
  equally_thick_cells_are_alike(sheet, count, first, second, :kept)
}

// Trying the cell at the bottom of a stack tries them all.
proof fn stacks_hold_alike(sheet: Sheet, cell: Cell) {
  require sheet.creases.has(cell)

  spec bottom = sheet.creases.landing(cell)
  claim sheet.creases.has(bottom) and sheet.creases.landing(bottom) == bottom
  claim holds_either_way(sheet, cell) == holds_either_way(sheet, bottom)
}

// What can be deduced from some marks can still be deduced from more. So a player who has those
// marks, and has nothing left to deduce, has made this deduction too.
proof fn deductions_keep(played: Sheet, sheet: Sheet, deduction: Deduction, clues: Clues) {
  require adds_to(played, sheet), is_dead_end(played, clues)
  require is_well_argued(deduction, sheet, clues)
  claim played.at(deduction.cell) == deduction.mark

  spec cell = deduction.cell
  spec opposite = if deduction.mark is :cut { Mark.kept } else { Mark.cut }
  if played.at(cell) is :blank {
    faults_stay(played.marked(cell, opposite), sheet.marked(cell, opposite), deduction.otherwise)
    if deduction.otherwise.count() is some(count) {
      prove says_nothing(played, count)
    } else {
      // A tear is ruled out in the same way as a count's fault.
      prove holds_either_way(played, cell)
    }
  } else if played.at(cell) == opposite {
    faults_stay(played, sheet.marked(cell, opposite), deduction.otherwise)
  }
}
