// The hint that's on show, and what it lights.
import ./game
import ./rules/attempt { Attempt }
import ./rules/fold { Crease }
import ./rules/follow { follow_hint }
import ./rules/grid { Cell, Line }
import ./rules/hint { hint }
import ./rules/level { PuzzleId }

// A hint shows for only as long as the sheet is as it was when the player asked.
var asked_about: (PuzzleId, Attempt)? = none

pub live shown = if @asked_about == (game.id, game.attempt) {
  hint(game.sheet, game.attempt.crosses, game.puzzle)
} else {
  none
}

pub live cells: List<Cell> = match @shown {
  some(:rub_out(cell)) => [cell]
  some(:deduce(deductions)) => deductions.map(each => each.cell)
  else => []
}

pub live arrow: Crease? = match @shown {
  some(:uncross(named) | :cross_out(named, _) | :fold(named)) => named
  else => none
}

// The arrows that would fit opposite the hint's own, if its reason is that none of them will do.
pub live partners: List<Crease> = match @shown {
  some(:cross_out(_, :no_partner(opposite))) => opposite
  else => []
}

// The rows or columns whose counts the hint relies on.
pub live lines: List<Line> = match @shown {
  some(:cross_out(_, :clash(one, other))) => [one.line, other.line]
  some(:deduce([first, ..])) => first.otherwise.lines()
  else => []
}

// The first press explains a step, and the second takes it.
pub fn press() {
  if game.is_solved { return }
  if @shown is none {
    @asked_about = (game.id, game.attempt)
    return
  }

  @asked_about = none
  puzzle = game.puzzle
  game.take_step(it => follow_hint(edit it, puzzle))
}
