// Showing that a crease is wrong, by cutting a spare sheet until something fails.
import ./clues { Clues }
import ./faults { Fault, first_fault, is_about, is_shown_by, shows_no_fault }
import ./fold { Crease, Creases }
import ./grid { Cell }
import ./puzzle { Puzzle }
import ./reasons { clash_at, foldings_left, is_worth_trying }
import ./sheet { Sheet }
import ./solver { Deduction }
import ./step { is_true_step, next_step }

// A step has the sheet as it leaves it.
pub data Step { deductions: List<Deduction>, sheet: Sheet }

// One folding, from a blank sheet to its first fault.
pub data Trial { creases: Creases, steps: List<Step>, fault: Fault }

pub fn Trial.sheet_after(self, steps: Int) -> Sheet { sheet_after(@creases, @steps, steps) }

fn sheet_after(creases: Creases, steps: [Step], done: Int) -> Sheet {
  if done == 0 { Sheet(creases) } else { steps[done - 1].sheet }
}

// The foldings come in the order of their arrows.
pub fn foldings_to_try(crease: Crease, crosses: [Crease], clues: Clues) -> List<Creases> {
  claim every creases: Creases {
    result.has(creases) == is_worth_trying(creases, crease, crosses, clues)
  }

  clashing = clues.arrows().filter(arrow => clash_at(arrow, clues) is not none)
  foldings_left(clashing + crosses, clues)
    .filter(creases => creases.list().has(crease))
    .sorted_by(creases => creases.list().map(each => each.after))
}

// The sheet had no fault before this step, which marks what's forced and nothing else.
spec fn follows_from(step: Step, before: Sheet, clues: Clues) -> Bool {
  shows_no_fault(before, clues)
    and is_true_step(step.deductions, before, clues)
    and is_marked_with(step.sheet, before, step.deductions)
}

pub fn try_folding(creases: Creases, puzzle: Puzzle) -> Trial {
  require puzzle.clues.allow(creases), creases != puzzle.answer.creases
  claim result.creases == creases
  claim every done in 0..result.steps.size {
    follows_from(result.steps[done], result.sheet_after(done), puzzle.clues)
  }

  claim is_shown_by(result.fault, result.sheet_after(result.steps.size))
  claim is_about(result.fault, puzzle.clues)

  var sheet = Sheet(creases), steps = List<Step>()
  loop {
    invariant sheet.creases == creases and sheet == sheet_after(creases, steps, steps.size)
    invariant every done in 0..steps.size {
      follows_from(steps[done], sheet_after(creases, steps, done), puzzle.clues)
    }

    if first_fault(sheet, puzzle.clues) is some(fault) { return Trial { creases, steps, fault } }
    deductions = next_step(sheet, puzzle.clues) else {
      // This is never reached, by the Puzzle's last claim.
      prove false
      panic("reasoning rules out every wrong folding")
    }

    sheet = marked_with(sheet, deductions)
    steps.push(Step { deductions, sheet })
  }
}

spec fn is_marked_with(after: Sheet, before: Sheet, deductions: [Deduction]) -> Bool {
  after.creases == before.creases and every cell: Cell {
    (any each in deductions {
      before.creases.are_stacked(each.cell, cell) and after.at(cell) == each.mark
    })
      or (after.at(cell) == before.at(cell)
        and every each in deductions { not before.creases.are_stacked(each.cell, cell) })
  }
}

fn marked_with(before: Sheet, deductions: [Deduction]) -> Sheet {
  claim is_marked_with(result, before, deductions)

  var sheet = copy before
  for each in deductions { sheet.mark(each.cell, each.mark) }

  sheet
}
