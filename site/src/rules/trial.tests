import random
import ./crease_model
import ./level { Level }
import ./setter { set_puzzle }

test "with any crosses, an arrow is tried in the model's foldings, in the order of their arrows" {
  set_time_limit(120s)
  number = each(1..=10)
  clues = set_puzzle(each(Level.all), number).clues
  var rng = random.new(number)
  for tenths in 0..4 {
    crosses = clues.arrows().filter(_ => rng.below(10) < tenths)
    for arrow in clues.arrows() {
      expect foldings_to_try(arrow, crosses, clues).map(creases => creases.list())
        == crease_model.trial(arrow, crosses, clues)
    }
  }
}

test "every wrong folding ends at its first fault, and each step on the way marks its own cells" {
  set_time_limit(120s)
  puzzle = set_puzzle(each(Level.street, Level.plaza), each(1..=20))
  for arrow in puzzle.clues.arrows().filter(arrow => not puzzle.answer.creases.list().has(arrow)) {
    for creases in foldings_to_try(arrow, [], puzzle.clues) {
      trial = try_folding(creases, puzzle)
      expect trial.sheet_after(0).blanks() == creases.cells()
      for done, step in trial.steps {
        before = trial.sheet_after(done)
        expect first_fault(before, puzzle.clues) is none
        for cell in creases.cells() {
          deduced = step.deductions.first_where(each => creases.are_stacked(each.cell, cell))
          expect step.sheet.at(cell) == (deduced?.mark else before.at(cell))
          expect deduced is none or before.at(cell) is :blank
        }
      }

      expect first_fault(trial.sheet_after(trial.steps.size), puzzle.clues) == trial.fault
    }
  }
}
