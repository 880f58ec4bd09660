// The trial that's on show. It only reads the player's work.
import ./game
import ./hints
import ./rules/fold { Crease, Creases }
import ./rules/trial { Trial, foldings_to_try, try_folding }

// Step 0 is a folding's blank sheet, and the one after its last is its fault.
pub data Showing { crease: Crease, trials: List<Trial>, folding: Int = 0, step: Int = 0 }

pub fn Showing.trial(self) -> read Trial { @trials[@folding] }

fn Showing.fault_step(self) -> Int { @trial().steps.size + 1 }

pub fn Showing.is_at_fault(self) -> Bool { @step == @fault_step() }

pub fn Showing.is_at_start(self) -> Bool { @folding == 0 and @step == 0 }

pub fn Showing.is_at_end(self) -> Bool { @is_at_fault() and @folding == @trials.size - 1 }

pub var shown: Showing? = none

// The crease that the hint on show could try.
pub live on_offer = if hints.shown is some(:cross_out(crease, :trial)) {
  some(crease)
} else {
  none
}

pub fn open() {
  crease = @on_offer else return
  puzzle = game.puzzle
  foldings = foldings_to_try(crease, game.attempt.crosses, puzzle.clues)
  @shown = Showing { crease, trials: foldings.map(creases => try_folding(creases, puzzle)) }
}

pub fn close() { @shown = none }

// Only another tab can change the sheet while a trial is open.
task close_when_stale {
  restart on game.id, game.attempt

  close()
}

pub fn step_on() {
  if edit @shown is some(showing) and not showing.is_at_end() {
    if showing.is_at_fault() {
      showing.folding += 1
      showing.step = 0
    } else {
      showing.step += 1
    }
  }
}

pub fn step_back() {
  if edit @shown is some(showing) and not showing.is_at_start() {
    if showing.step == 0 {
      showing.folding -= 1
      showing.step = showing.fault_step()
    } else {
      showing.step -= 1
    }
  }
}

pub fn skip_to_fault() {
  if edit @shown is some(showing) { showing.step = showing.fault_step() }
}
