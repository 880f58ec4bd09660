// Whether the paper that's left holds together.
import ./grid { Cell, Grid }
import ./sheet { Sheet }

// The cells in `part` can be lifted away from the rest without tearing any paper.
pub spec fn lifts_away(sheet: Sheet, part: Grid<Bool>) -> Bool {
  every one: Cell {
    every other: Cell {
      if sheet.is_paper(one) and sheet.is_paper(other) and one.touches(other) {
        part.at(one) == part.at(other)
      }
    }
  }
}

// Whatever lifts away takes both of these cells or neither.
pub spec fn are_joined(sheet: Sheet, one: Cell, other: Cell) -> Bool {
  every part: Grid<Bool> {
    if lifts_away(sheet, part) { part.at(one) == part.at(other) }
  }
}

pub spec fn holds_together(sheet: Sheet) -> Bool {
  (any cell: Cell { sheet.is_paper(cell) }) and every one: Cell {
    every other: Cell {
      if sheet.is_paper(one) and sheet.is_paper(other) { are_joined(sheet, one, other) }
    }
  }
}

// The piece of paper that a cell belongs to.
pub fn piece_with(sheet: Sheet, start: Cell) -> Grid<Bool> {
  proved require sheet.is_paper(start)
  claim result.at(start) and lifts_away(sheet, result)
  claim every cell: Cell {
    if result.at(cell) { are_joined(sheet, start, cell) }
  }

  var piece = Grid.filled(false), pending: List<Cell> = [start]
  piece.set(start, true)
  while pending.pop() is some(cell) {
    invariant piece.at(start) and every each in pending { piece.at(each) }
    invariant every each: Cell {
      if piece.at(each) { sheet.is_paper(each) and are_joined(sheet, start, each) }
    }

    invariant every each: Cell {
      if piece.at(each) and not pending.has(each) { has_paper_round(sheet, piece, each) }
    }

    spread(sheet, cell, edit piece, edit pending)
  }

  piece
}

spec fn has_paper_round(sheet: Sheet, piece: Grid<Bool>, cell: Cell) -> Bool {
  every next: Cell {
    if cell.touches(next) and sheet.is_paper(next) { piece.at(next) }
  }
}

// Adds the paper round a cell to the piece, and leaves what's new in `pending`.
fn spread(sheet: Sheet, cell: Cell, edit piece: Grid<Bool>, edit pending: List<Cell>) {
  claim every next: Cell {
    piece.at(next) == ((old piece).at(next) or (cell.touches(next) and sheet.is_paper(next)))
  }

  claim every next: Cell {
    pending.has(next) == ((old pending).has(next) or (piece.at(next) and not (old piece).at(next)))
  }

  neighbors = cell.neighbors()
  for done, next in neighbors {
    invariant every each: Cell {
      piece.at(each)
        == ((old piece).at(each) or (neighbors[..done].has(each) and sheet.is_paper(each)))
    }

    if sheet.is_paper(next) and not piece.at(next) {
      piece.set(next, true)
      pending.push(next)
    }
  }
}

pub fn is_one_piece(sheet: Sheet) -> Bool {
  claim result == holds_together(sheet)

  cells = sheet.creases.cells()
  start = cells.first_where(cell => sheet.is_paper(cell)) else return false
  piece = piece_with(sheet, start)
  cells.all(cell => piece.at(cell) or sheet.is_cut(cell))
}

spec fn piece_size(sheet: Sheet, start: Cell) -> Int {
  sheet.creases.cells()
    .filter(cell => sheet.is_paper(cell))
    .count(cell => are_joined(sheet, start, cell))
}

// The paper that would fall away from the largest piece.
pub fn scraps(sheet: Sheet) -> List<Cell> {
  claim every cell in result { sheet.is_paper(cell) }
  claim result.is_empty()
    == (holds_together(sheet) or every cell: Cell { not sheet.is_paper(cell) })

  // What's left is one whole piece, and no piece is larger.
  claim every stays: Cell {
    if sheet.is_paper(stays) and not result.has(stays) {
      every other: Cell {
        if sheet.is_paper(other) {
          result.has(other) != are_joined(sheet, stays, other)
            and piece_size(sheet, other) <= piece_size(sheet, stays)
        }
      }
    }
  }

  claim if not result.is_empty() {
    any cell: Cell { sheet.is_paper(cell) and not result.has(cell) }
  }

  paper = sheet.creases.cells().filter(cell => sheet.is_paper(cell))
  var largest = List<Cell>(), unseen = copy paper
  while unseen.first_where(cell => sheet.is_paper(cell)) is some(start) {
    invariant every cell in unseen { sheet.is_paper(cell) }
    invariant every cell in paper { unseen.has(cell) or piece_size(sheet, cell) <= largest.size }
    invariant if largest.is_empty() {
      every cell in paper { unseen.has(cell) }
    }

    invariant every cell in largest {
      sheet.is_paper(cell) and piece_size(sheet, cell) == largest.size
    }

    invariant every one in largest {
      every other in paper { largest.has(other) == are_joined(sheet, one, other) }
    }

    piece = piece_with(sheet, start)
    cells = paper.filter(cell => piece.at(cell))
    prove every one in cells {
      every other in paper { piece.at(other) == are_joined(sheet, one, other) }
    }

    prove every one in cells { piece_size(sheet, one) == cells.size } by {
      count_same(paper, cell => piece.at(cell), cell => are_joined(sheet, one, cell))
    }

    if cells.size > largest.size { largest = cells }
    unseen.retain(cell => not piece.at(cell))
  }

  prove every cell: Cell { paper.has(cell) == sheet.is_paper(cell) }
  prove every cell: Cell { not unseen.has(cell) }
  loose = paper.filter(cell => not largest.has(cell))
  prove every cell: Cell {
    loose.has(cell) == (sheet.is_paper(cell) and not largest.has(cell))
  }

  prove if not loose.is_empty() {
    largest.has(largest[0]) and loose.has(loose[0]) and not are_joined(sheet, largest[0], loose[0])
  }

  loose
}
