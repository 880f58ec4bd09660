// Sets every puzzle that the page offers, since nothing proves that the setter always finds one,
// and checks that each number still stands for the same puzzle. It runs every trial too, since
// nothing proves that one ends. Run it by slow/every_puzzle.sh.
import /site/src/rules/faults { crease_fault }
import /site/src/rules/level { Level, last_number }
import /site/src/rules/puzzle { Puzzle }
import /site/src/rules/setter { set_puzzle }
import /site/src/rules/sheet { Sheet }
import /site/src/rules/trial { try_folding }
import ./fingerprint { fingerprint }

// People hold links to these puzzles, and work on them. If one of these differs, mend the code.
table published(level: Level) -> Str {
  :doorway => "6f6be12e80150bd9"
  :patio   => "08a859accd99f2d6"
  :street  => "62adfed236c026c5"
  :plaza   => "6f6c1277b583be03"
}

// The number of steps in the trial of each wrong folding that has no clash.
fn trial_lengths(puzzle: Puzzle) -> List<Int> {
  puzzle.clues.possible_creases()
    .filter(creases => creases != puzzle.answer.creases)
    .filter(creases => crease_fault(Sheet(creases), puzzle.clues) is none)
    .map(creases => try_folding(creases, puzzle).steps.size)
}

fn main() -> u8 {
  var has_changed = false
  for level in Level.all {
    var puzzles = List<Puzzle>(), slowest = 0s
    for number in 1..=last_number {
      started = Clock.monotonic()
      puzzles.push(set_puzzle(level, number))
      slowest = max(slowest, Clock.monotonic() - started)
    }

    Console.print("{level.label}: all {last_number} were set, and the slowest took {slowest}.")
    lengths = puzzles.flat_map(trial_lengths)
    Console.print(
      "{level.label}: {lengths.size} trials ended, in at most {lengths.max() else 0} steps."
    )
    found = fingerprint(puzzles)
    if found != published(level) {
      Console.print("{level.label}: some have changed, since the fingerprint is now {found}.")
      has_changed = true
    }
  }

  if has_changed { 1 } else { 0 }
}
