// The lemmas that reasons.stet relies on.
part of reasons

proof fn the_answer_has_no_clash(puzzle: Puzzle, crease: Crease) {
  require puzzle.answer.creases.has_crease(crease)
  claim not has_clash(crease, puzzle.clues)

  // The two lines would be stacked, and so have the same number of holes.
  prove every one in puzzle.clues.counts {
    every other in puzzle.clues.counts { not is_clash(crease, one, other) }
  } by {
    if is_clash(crease, one, other) {
      a_clash_is_stacked(puzzle.answer.creases, crease, one, other)
      stacked_lines_match(puzzle.answer, one.line, other.line)
    }
  }
}

// One side, folded at two arrows that fit opposite, or at one that's given twice.
spec fn fold_at(one: Crease, other: Crease, clues: Clues) -> Fold {
  require clues.has_arrow(one),
    clues.has_arrow(other),
    one == other or fits_opposite(one, other, clues)

  length = clues.length(one.axis)
  (first, last) = (min(one.after, other.after), max(one.after, other.after))
  Fold {
    length,
    near: if 2 * first < length { first } else { 0 },
    far: if 2 * last > length { length - last } else { 0 },
  }
}

// Such a side goes with the answer's other side to make a whole folding.
proof fn refolding_is_worth_trying(puzzle: Puzzle, one: Crease, other: Crease, crosses: [Crease]) {
  spec clues = puzzle.clues
  spec right = puzzle.answer.creases

  require is_left_open(right, crosses, clues), clues.has_arrow(one), clues.has_arrow(other)
  require if clues.crease_count(one.axis) == 1 {
    one == other
  } else {
    fits_opposite(one, other, clues)
  }

  require not crosses.has(one), not has_clash(one, clues)
  require not crosses.has(other), not has_clash(other, clues)

  claim any creases: Creases { is_worth_trying(creases, one, crosses, clues) }

  spec fold = fold_at(one, other, clues)
  spec refolded = if one.axis is :columns {
    Creases { ..right, columns: fold }
  } else {
    Creases { ..right, rows: fold }
  }

  prove every crease: Crease {
    if right.has_crease(crease) { not has_clash(crease, clues) }
  } by {
    the_answer_has_no_clash(puzzle, crease)
  }

  prove is_worth_trying(refolded, one, crosses, clues)
}
