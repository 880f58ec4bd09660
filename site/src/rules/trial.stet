// Showing that a crease is wrong, by cutting a spare sheet until something fails.
import ./clues { Clues }
import ./faults { Fault, first_fault, is_about, is_shown_by }
import ./fold { Crease, Creases }
import ./hint { is_true_step, next_step }
import ./puzzle { Puzzle }
import ./reasons { clash_at, foldings_left, has_clash, is_left_open }
import ./sheet { Sheet }
import ./solver { Deduction, is_forced }

// A step has the sheet as it leaves it.
pub data Step { deductions: List<Deduction>, sheet: Sheet }

// One folding, from a blank sheet to its first fault.
pub data Trial { creases: Creases, steps: List<Step>, fault: Fault }

pub fn Trial.sheet_after(self, steps: Int) -> Sheet { sheet_after(@creases, @steps[..steps]) }

fn sheet_after(creases: Creases, steps: [Step]) -> Sheet { steps.last()?.sheet else Sheet(creases) }

// The foldings come in the order of their arrows.
pub fn foldings_to_try(crease: Crease, crosses: [Crease], clues: Clues) -> List<Creases> {
  claim every creases: Creases {
    result.has(creases)
      == (is_left_open(creases, crosses, clues)
        and creases.has_crease(crease)
        and every other: Crease { not (creases.has_crease(other) and has_clash(other, clues)) })
  }

  clashing = clues.arrows().filter(arrow => clash_at(arrow, clues) is not none)
  foldings_left(clashing + crosses, clues)
    .filter(creases => creases.list().has(crease))
    .sorted_by(creases => creases.list().map(each => each.after))
}

pub fn try_folding(creases: Creases, puzzle: Puzzle) -> Trial {
  require puzzle.clues.allow(creases), creases != puzzle.answer.creases

  var sheet = Sheet(creases), steps = List<Step>()
  loop {
    if first_fault(sheet, puzzle.clues) is some(fault) { return Trial { creases, steps, fault } }
    deductions =
      next_step(sheet, puzzle.clues) else panic("reasoning rules out every wrong folding")
    for each in deductions { sheet.mark(each.cell, each.mark) }
    steps.push(Step { deductions, sheet })
  }
}
