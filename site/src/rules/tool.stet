// The two tools, and what holding a finger down does with either in hand.
import ./attempt { Attempt, mark_at }
import ./fold { Crease }
import ./grid { Cell }
import ./sheet { Mark }

pub table Tool | mark: Mark {
  scissors     | :cut
  pencil       | :kept
}

pub fn Tool.other(self) -> Tool {
  if self is :scissors { :pencil } else { :scissors }
}

// A tool takes away its own mark, and replaces any other.
pub fn Tool.mark_over(self, found: Mark) -> Mark {
  if found == @mark { :blank } else { @mark }
}

pub type Target = cell(Cell) | arrow(Crease)

spec fn mark_after_hold(in_hand: Tool, found: Mark) -> Mark {
  match in_hand {
    :scissors => if found is :kept { :blank } else { :kept }
    :pencil => if found is :cut { :blank } else { :cut }
  }
}

// The work that a hold makes of `before`, which is the work that the finger landed on.
pub fn after_hold(before: Attempt, target: Target, in_hand: Tool) -> Attempt {
  claim if target is :cell(held) {
    result.creases == before.creases and result.crosses == before.crosses and every cell: Cell {
      mark_at(result, cell)
        == if before.creases.are_stacked(held, cell) {
          mark_after_hold(in_hand, mark_at(before, held))
        } else {
          mark_at(before, cell)
        }
    }
  }

  claim if target is :arrow(held) {
    result.cuts == before.cuts and result.keeps == before.keeps and every arrow: Crease {
      result.crosses.has(arrow) == (before.crosses.has(arrow) != (arrow == held))
        and result.creases.has_crease(arrow) == (arrow != held and before.creases.has_crease(arrow))
    }
  }

  // It never folds, nor leaves a cell as a tap would, and it always makes a step to undo.
  claim every arrow: Crease {
    if result.creases.has_crease(arrow) { before.creases.has_crease(arrow) }
  }

  claim if target is :cell(held) {
    mark_at(result, held) != in_hand.mark_over(mark_at(before, held))
  }

  claim result != before

  var work = copy before
  match target {
    :cell(cell) => work.mark(cell, in_hand.other().mark_over(before.sheet().at(cell)))
    :arrow(arrow) => work.toggle_cross(arrow)
  }

  work
}
