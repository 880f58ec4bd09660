// SVG path data for cut paper. It's filled by the even-odd rule, so the holes really are holes.
import ../rules/grid { Cell, Length }
import ../rules/sheet { Sheet }
import ./motif { Motif, cell_size }

// A finished banner is given a hem for the string, a margin and a scalloped fringe.
const hem = 24
const margin = cell_size / 2
const fringe = 24

const eyelet = "m-3 0a3 3 0 1 0 6 0a3 3 0 1 0-6 0z"
const pinhole = "m0-2.2l2.2 2.2l-2.2 2.2l-2.2-2.2z"
const notch = "m-5-3h10l-5 7z"

fn hole(sheet: Sheet, cell: Cell) -> Text {
  x = cell.column * cell_size + cell_size / 2
  y = cell.row * cell_size + cell_size / 2
  "M{x} {y}{Motif.at(sheet.creases, cell).outline}"
}

fn holes(sheet: Sheet) -> Text { sheet.holes().map(cell => hole(sheet, cell)).join("") }

pub fn open_sheet(sheet: Sheet) -> Text {
  "M0 0H{sheet.creases.width() * cell_size}V{sheet.creases.height() * cell_size}H0z" + holes(sheet)
}

// A row of one shape, with one on each line between the cells and at both ends.
fn punched_row(shape: Str, width: Length, y: Int) -> Text {
  List.filled_by(width + 1, line => "M{line * cell_size} {y}{shape}").join("")
}

// Pricks each corner where four whole cells meet, so that no stretch of the banner is plain.
fn pinholes(sheet: Sheet) -> Text {
  var path = ""
  for cell in sheet.creases.cells() {
    if cell.column == 0 or cell.row == 0 { continue }
    left = Cell { ..cell, column: cell.column - 1 }
    round = [cell, left, Cell { ..cell, row: cell.row - 1 }, Cell { ..left, row: cell.row - 1 }]
    if round.all(each => sheet.is_paper(each)) {
      path.add("M{cell.column * cell_size} {cell.row * cell_size}{pinhole}")
    }
  }

  path
}

// A banner with its trimmings, but no pattern.
pub fn plain_banner(width: Length, height: Length) -> Text {
  scallop_top = height * cell_size + fringe - margin
  scallops = "a{margin} {margin} 0 0 1-{cell_size} 0".repeat(width + 1)
  "M-{margin}-{hem}H{width * cell_size + margin}V{scallop_top}{scallops}z"
    + punched_row(notch, width, -10)
    + punched_row(eyelet, width, scallop_top)
}

pub fn banner(sheet: Sheet) -> Text {
  plain_banner(sheet.creases.width(), sheet.creases.height()) + holes(sheet) + pinholes(sheet)
}

pub fn banner_box(width: Length, height: Length) -> Text {
  "-{margin} -{hem} {width * cell_size + 2 * margin} {height * cell_size + hem + fringe}"
}
