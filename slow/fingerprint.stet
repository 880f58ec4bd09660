// A short digest of some puzzles, which changes if any clue or any answer does.
import codec
import sha256
import /site/src/rules/puzzle { Puzzle }

pub fn fingerprint(puzzles: [Puzzle]) -> Text {
  codec.hex(sha256.sha256(puzzles.map(describe).join("\n"))[..8])
}

// This spells out what a player would see, so that it outlasts a change to the types.
fn describe(puzzle: Puzzle) -> Text {
  (clues, answer) = (puzzle.clues, puzzle.answer)
  counts = clues.counts.map(count => "{count.line.axis.name} {count.line.place}: {count.holes}")
  creases = answer.creases.list().map(crease => "{crease.axis.name} {crease.after}")
  holes = answer.holes().map(cell => "{cell.column} {cell.row}")
  "{clues.width} by {clues.height}; {counts.sorted().join(", ")}; {creases.join(", ")}; "
    + holes.join(", ")
}
