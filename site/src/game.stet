// The puzzle that's open, and the player's work on it.
import ./rules/attempt { Attempt }
import ./rules/fold { Crease }
import ./rules/grid { Cell }
import ./rules/level { PuzzleId }
import ./rules/setter { set_puzzle }
import ./rules/sheet { Mark }

pub var id = PuzzleId { level: :doorway, number: 1 }
pub live puzzle = set_puzzle(@id.level, @id.number)
pub live clues = @puzzle.clues

var attempt = Attempt(@clues)
pub live sheet = @attempt.sheet()

pub fn toggle_crease(crease: Crease) { @attempt.toggle_crease(crease, @clues) }

pub fn toggle_mark(cell: Cell, mark: Mark) {
  @attempt.mark(cell, if @sheet.at(cell) == mark { :blank } else { mark })
}
