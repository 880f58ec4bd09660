// The hint that's on show.
import ./game
import ./rules/attempt { Attempt }
import ./rules/hint { follow_hint, hint }
import ./rules/level { PuzzleId }

// A hint shows for only as long as the sheet is as it was when the player asked.
var asked_about: (PuzzleId, Attempt)? = none

pub live shown = if @asked_about == (game.id, game.attempt) {
  hint(game.sheet, game.attempt.crosses, game.puzzle)
} else {
  none
}

pub live cells = @shown?.cells() else []
pub live lines = @shown?.lines() else []
pub live partners = @shown?.partners() else []

// The first press explains a step, and the second takes it.
pub fn press() {
  if game.is_solved { return }
  if @shown is none {
    @asked_about = (game.id, game.attempt)
    return
  }

  @asked_about = none
  puzzle = game.puzzle
  game.take_step(it => follow_hint(edit it, puzzle))
}
