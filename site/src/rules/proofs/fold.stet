// The lemmas that fold.stet relies on.
part of fold

// The row or column that lies against this one, or else this one itself.
pub spec fn twin(fold: Fold, place: Place) -> Place {
  require place < fold.length

  if place < 2 * fold.near { return 2 * fold.near - 1 - place }
  if place >= fold.length - 2 * fold.far { return 2 * (fold.length - fold.far) - 1 - place }
  place
}

// A stack is a cell and its mirror images, so a list has as many of one as of the other.
proof fn stack_within(creases: Creases, cell: Cell, cells: [Cell]) {
  require creases.has(cell), cells.all_distinct(each => each)
  require every each in cells { creases.has(each) }

  spec column = twin(creases.columns, cell.column)
  spec row = twin(creases.rows, cell.row)
  claim cells.count(other => creases.are_stacked(cell, other))
    == Int(cells.has(cell))
      + Int(column != cell.column and cells.has(Cell { ..cell, column }))
      + Int(row != cell.row and cells.has(Cell { ..cell, row }))
      + Int(column != cell.column and row != cell.row and cells.has(Cell { column, row }))

  if cells.last() is some(last) {
    stack_within(creases, cell, cells[..cells.size - 1])
    prove not cells[..cells.size - 1].has(last)
  }
}

proof fn flaps_follow_creases(made: Creases, wanted: Creases, axis: Axis) {
  spec fold = wanted.of(axis)

  require made.of(axis).length == fold.length
  require every crease: Crease {
    if wanted.has_crease(crease) { made.has_crease(crease) }
  }

  claim if fold.near > 0 { made.of(axis).near == fold.near }
  claim if fold.far > 0 { made.of(axis).far == fold.far }

  if fold.near > 0 {
    crease_is_made(made, wanted, Crease { axis, after: fold.near })
  }

  if fold.far > 0 {
    crease_is_made(made, wanted, Crease { axis, after: fold.length - fold.far })
  }
}

proof fn crease_is_made(made: Creases, wanted: Creases, one: Crease) {
  require every crease: Crease {
    if wanted.has_crease(crease) { made.has_crease(crease) }
  }

  claim if wanted.has_crease(one) { made.has_crease(one) }
}
