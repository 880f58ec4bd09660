import ./fold { Creases, Fold }
import ./grid { Cell, Length, Place }
import ./sheet { Mark, Sheet }

// Rows and columns are counted from 1, as they are on the page and in its tests.
pub fn cell(row: Int, column: Int) -> Cell {
  Cell { column: Place(column - 1), row: Place(row - 1) }
}

// Reads a picture of an open sheet, in which O is a hole, # is kept and a dot is blank. `across`
// and `down` are the widths of its flaps.
pub fn sheet_of(picture: [Str], across: (Int, Int) = (0, 0), down: (Int, Int) = (0, 0)) -> Sheet {
  columns = Fold { length: Length(picture[0].size), near: Place(across.0), far: Place(across.1) }
  rows = Fold { length: Length(picture.size), near: Place(down.0), far: Place(down.1) }
  var sheet = Sheet(Creases { columns, rows })
  for each in sheet.creases.cells() {
    match picture[each.row][each.column] {
      'O' => sheet.mark(each, :cut)
      '#' => sheet.mark(each, :kept)
      else => {}
    }
  }

  sheet
}

table symbol(mark: Mark) -> Str {
  :blank => "."
  :kept  => "#"
  :cut   => "O"
}

pub fn picture_of(sheet: Sheet) -> List<Text> {
  List.filled_by(sheet.creases.height(), row => {
    List
      .filled_by(sheet.creases.width(), column => symbol(sheet.at(cell(row + 1, column + 1))))
      .join("")
  })
}
