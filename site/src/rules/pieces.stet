// Whether the paper that's left holds together.
import ./grid { Cell, Grid }
import ./sheet { Sheet }

// The cells in `part` can be lifted away from the rest without tearing any paper.
pub spec fn lifts_away(sheet: Sheet, part: Grid<Bool>) -> Bool {
  every one: Cell {
    every other: Cell {
      if sheet.is_paper(one) and sheet.is_paper(other) and one.touches(other) {
        part.at(one) == part.at(other)
      }
    }
  }
}

// Whatever lifts away takes both of these cells or neither.
pub spec fn are_joined(sheet: Sheet, one: Cell, other: Cell) -> Bool {
  every part: Grid<Bool> {
    if lifts_away(sheet, part) { part.at(one) == part.at(other) }
  }
}

pub spec fn holds_together(sheet: Sheet) -> Bool {
  (any cell: Cell { sheet.is_paper(cell) }) and every one: Cell {
    every other: Cell {
      if sheet.is_paper(one) and sheet.is_paper(other) { are_joined(sheet, one, other) }
    }
  }
}

// The piece of paper that a cell belongs to.
pub fn piece_with(sheet: Sheet, start: Cell) -> Grid<Bool> {
  proved require sheet.is_paper(start)
  claim result.at(start) and lifts_away(sheet, result)
  claim every cell: Cell {
    if result.at(cell) { are_joined(sheet, start, cell) }
  }

  var piece = Grid.filled(false), pending: List<Cell> = [start]
  piece.set(start, true)
  while pending.pop() is some(cell) {
    invariant piece.at(start) and every each in pending { piece.at(each) }
    invariant every each: Cell {
      if piece.at(each) { sheet.is_paper(each) and are_joined(sheet, start, each) }
    }

    invariant every each: Cell {
      if piece.at(each) and not pending.has(each) { has_paper_round(sheet, piece, each) }
    }

    spread(sheet, cell, edit piece, edit pending)
  }

  piece
}

spec fn has_paper_round(sheet: Sheet, piece: Grid<Bool>, cell: Cell) -> Bool {
  every next: Cell {
    if cell.touches(next) and sheet.is_paper(next) { piece.at(next) }
  }
}

// Adds the paper round a cell to the piece, and leaves what's new in `pending`.
fn spread(sheet: Sheet, cell: Cell, edit piece: Grid<Bool>, edit pending: List<Cell>) {
  claim every next: Cell {
    piece.at(next) == ((old piece).at(next) or (cell.touches(next) and sheet.is_paper(next)))
  }

  claim every next: Cell {
    pending.has(next) == ((old pending).has(next) or (piece.at(next) and not (old piece).at(next)))
  }

  neighbors = cell.neighbors()
  for done, next in neighbors {
    invariant every each: Cell {
      piece.at(each)
        == ((old piece).at(each) or (neighbors[..done].has(each) and sheet.is_paper(each)))
    }

    if sheet.is_paper(next) and not piece.at(next) {
      piece.set(next, true)
      pending.push(next)
    }
  }
}

pub fn is_one_piece(sheet: Sheet) -> Bool {
  claim result == holds_together(sheet)

  cells = sheet.creases.cells()
  start = cells.first_where(cell => sheet.is_paper(cell)) else return false
  piece = piece_with(sheet, start)
  cells.all(cell => piece.at(cell) or sheet.is_cut(cell))
}

// The paper that would fall away from the largest piece.
pub fn scraps(sheet: Sheet) -> List<Cell> {
  paper = sheet.creases.cells().filter(cell => sheet.is_paper(cell))
  var largest = List<Cell>(), unseen = copy paper
  while unseen.first_where(cell => sheet.is_paper(cell)) is some(start) {
    piece = piece_with(sheet, start)
    cells = unseen.filter(cell => piece.at(cell))
    if cells.size > largest.size { largest = cells }
    unseen.retain(cell => not piece.at(cell))
  }

  paper.filter(cell => not largest.has(cell))
}
