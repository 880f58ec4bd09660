// What to show beside each row and column.
import ./clues { Clues }
import ./faults { count_fault }
import ./grid { Line }
import ./sheet { Sheet }

pub type Standing = open | met | broken

// An `echo` is a count that isn't given, but that the player's creases lay a given one on.
pub type Tally = hidden | echo(holes: Int) | given(holes: Int, standing: Standing)

pub fn tally(sheet: Sheet, clues: Clues, line: Line) -> Tally {
  stacked = clues.counts.filter(count => sheet.creases.are_lines_stacked(count.line, line))
  own = stacked.first_where(count => count.line == line) else {
    twin = stacked.first() else return :hidden
    return :echo(twin.holes)
  }

  if stacked.any(twin => twin.holes != own.holes) or count_fault(sheet, own) is not none {
    return :given(own.holes, :broken)
  }

  :given(own.holes, if sheet.count(line, :cut) == own.holes { :met } else { :open })
}
