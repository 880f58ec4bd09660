// What the browser keeps from one visit to the next.
import json { Json }
import storage
import ./rules/attempt { Attempt }
import ./rules/clues { Clues }
import ./rules/level { PuzzleId }

data Progress is Json {
  last_played: PuzzleId = PuzzleId { level: :doorway, number: 1 },
  unfinished: Map<PuzzleId, Attempt> = Map(),
}

live progress = storage.slot("progress", Progress {})

pub live last_played = @progress.value.last_played

pub fn set_last_played(id: PuzzleId) { @progress.change(it => it.last_played = id) }

pub fn attempt_at(id: PuzzleId, clues: Clues) -> Attempt {
  if @progress.value.unfinished.get(id) is some(found) and found.fits(clues) { return found }
  Attempt(clues)
}

pub fn keep_attempt(id: PuzzleId, attempt: Attempt) {
  @progress.change(it => {
    it.last_played = id
    if attempt.is_untouched() {
      _ = it.unfinished.swap_remove(id)
    } else {
      it.unfinished[id] = attempt
    }
  })
}
