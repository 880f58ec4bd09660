// SVG path data for cut paper. It's filled by the even-odd rule, so the holes really are holes.
import ../rules/grid { Cell, Length }
import ../rules/sheet { Sheet }
import ./motif { Motif, cell_size }

// A finished banner is given a hem for the string, a margin and a scalloped fringe.
const hem = 24
const margin = cell_size / 2
const fringe = 24

const eyelet = "m-3 0a3 3 0 1 0 6 0a3 3 0 1 0-6 0z"
const pinhole = "m0-1.8l1.8 1.8l-1.8 1.8l-1.8-1.8z"

const sprig = "m1 1q3.6 1.4 5 5q-3.6-1.4-5-5zm-2 0q-3.6 1.4-5 5q3.6-1.4 5-5z"
  + "m0-2q-3.6-1.4-5-5q3.6 1.4 5 5zm2 0q3.6-1.4 5-5q-3.6 1.4-5 5z"

const notch = "m-5-3h10l-5 7z"

fn middle_of(cell: Cell) -> Text {
  "M{cell.column * cell_size + cell_size / 2} {cell.row * cell_size + cell_size / 2}"
}

fn holes(sheet: Sheet) -> Text {
  sheet.holes().map(cell => middle_of(cell) + Motif.at(sheet.creases, cell).outline).join("")
}

pub fn open_sheet(sheet: Sheet) -> Text {
  "M0 0H{sheet.creases.width() * cell_size}V{sheet.creases.height() * cell_size}H0z" + holes(sheet)
}

// A row of one shape, with one on each line between the cells and at both ends.
fn punched_row(shape: Str, width: Length, y: Int) -> Text {
  List.filled_by(width + 1, line => "M{line * cell_size} {y}{shape}").join("")
}

// A pinhole at every corner and a faint sprig in each whole cell turn the plain paper into lace.
fn filigree(sheet: Sheet) -> Text {
  var path = ""
  for line in 0..=sheet.creases.height() {
    path.add(punched_row(pinhole, sheet.creases.width(), line * cell_size))
  }

  for cell in sheet.creases.cells() {
    if sheet.is_paper(cell) { path.add(middle_of(cell) + sprig) }
  }

  path
}

// A banner with its trimmings, but no pattern.
pub fn plain_banner(width: Length, height: Length) -> Text {
  scallop_top = height * cell_size + fringe - margin
  scallops = "a{margin} {margin} 0 0 1-{cell_size} 0".repeat(width + 1)
  "M-{margin}-{hem}H{width * cell_size + margin}V{scallop_top}{scallops}z"
    + punched_row(notch, width, -12)
    + punched_row(eyelet, width, scallop_top)
}

pub fn banner(sheet: Sheet) -> Text {
  plain_banner(sheet.creases.width(), sheet.creases.height()) + holes(sheet) + filigree(sheet)
}

pub fn banner_box(width: Length, height: Length) -> Text {
  "-{margin} -{hem} {width * cell_size + 2 * margin} {height * cell_size + hem + fringe}"
}
