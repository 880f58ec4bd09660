// What to show beside each row and column.
import ./clues { Clues, Count, explains }
import ./faults { count_fault, finishes, is_hopeless, is_within_reach, stacked_lines_match }
import ./grid { Line }
import ./sheet { Sheet }

pub type Standing = open | met | broken

// An `echo` is a count that isn't given, but that the player's creases lay a given one on.
pub type Tally = hidden | echo(holes: Int) | given(holes: Int, standing: Standing)

pub fn tally(sheet: Sheet, clues: Clues, line: Line) -> Tally {
  spec on_top = clues.counts.filter(count => sheet.creases.are_lines_stacked(count.line, line))

  // Every count that's given is shown, and no other number is passed off as one.
  claim (result is :given(_, _)) == any count in clues.counts { count.line == line }
  claim (result is :hidden) == on_top.is_empty()
  claim if result is :given(holes, standing) {
    clues.counts.has(Count { line, holes })
      and (standing is :broken)
        == (not is_within_reach(sheet, line, holes) or any twin in on_top { twin.holes != holes })
      and (standing is :met) == (standing is not :broken and sheet.count(line, :cut) == holes)
  }

  // A count isn't shown as broken while the marks can still lead to the answer, and an echo is
  // right if the creases are.
  claim if result is :given(_, :broken) { is_hopeless(sheet, clues) }
  claim if result is :given(_, standing) and explains(sheet, clues) { standing is :met }
  claim if result is :echo(holes) {
    every answer: Sheet {
      if answer.creases == sheet.creases and explains(answer, clues) {
        answer.count(line, :cut) == holes
      }
    }
  }

  prove every answer: Sheet {
    every count in on_top {
      if answer.creases == sheet.creases {
        answer.count(count.line, :cut) == answer.count(line, :cut)
      }
    }
  } by {
    stacked_lines_match(answer, count.line, line)
  }

  stacked = clues.counts.filter(count => sheet.creases.are_lines_stacked(count.line, line))
  own = stacked.first_where(count => count.line == line) else {
    twin = stacked.first() else return :hidden
    return :echo(twin.holes)
  }

  if stacked.any(twin => twin.holes != own.holes) or count_fault(sheet, own) is not none {
    return :given(own.holes, :broken)
  }

  :given(own.holes, if sheet.count(line, :cut) == own.holes { :met } else { :open })
}
