// What a press on the paper marks, as it lands and as it's dragged on.
import ./attempt { Attempt }
import ./clues { Clues }
import ./press { CellPress, Point, Square }
import ./sheet { Mark, Sheet }
import ./tool { Tool }

// A drag does to each cell what it did to the first, but only if it finds the same mark there.
pub data Drag { press: CellPress, from: Mark, to: Mark }

pub fn Drag.new(landing: Point, sheet: Sheet, tool: Tool) -> Drag {
  press = CellPress(landing, sheet.creases)
  from = sheet.at(press.cell)
  Drag { press, from, to: tool.mark_over(from) }
}

pub fn Drag.mark_first(self, edit work: Attempt) { work.mark(@press.cell, @to) }

// It stops at the mark that solves the sheet.
pub fn Drag.mark_along(self, edit work: Attempt, passed: [Square], clues: Clues) {
  var sheet = work.sheet()
  for square in passed {
    cell = square.cell_of(sheet.creases) else continue
    if sheet.at(cell) != @from { continue }
    if clues.are_met_by(sheet) { return }
    sheet.mark(cell, @to)
    work.mark(cell, @to)
  }
}
