// Why a crease is wrong, from the counts and the arrows that the player has crossed out.
import ./clues { Clues, Count }
import ./faults { stacked_lines_match }
import ./fold { Crease, Creases, Fold }
import ./puzzle { Puzzle }

part proofs/reasons

// A `clash` has two counts that the flap lays on one another, and `no_partner` has every arrow
// whose flap would fit opposite. With `trial`, only cutting can show that the crease is wrong.
pub type Reason = clash(Count, Count) | no_partner(List<Crease>) | trial

// The plainer the reason, the sooner it's given.
pub table rank(reason: Reason) -> Int {
  :clash(_, _)   => 1
  :no_partner(_) => 2
  :trial         => 3
}

// Two counts differ, though their lines are mirror images in the crease.
pub fn is_clash(crease: Crease, one: Count, other: Count) -> Bool {
  one.holes != other.holes
    and one.line.axis == crease.axis
    and other.line.axis == crease.axis
    and one.line.place < crease.after
    and one.line.place + other.line.place + 1 == 2 * crease.after
}

pub spec fn has_clash(crease: Crease, clues: Clues) -> Bool {
  any one in clues.counts {
    any other in clues.counts { is_clash(crease, one, other) }
  }
}

// The pair that's nearest the crease is the easiest to see.
pub fn clash_at(crease: Crease, clues: Clues) -> (Count, Count)? {
  claim (result is not none) == has_clash(crease, clues)
  claim if result is some((one, other)) {
    clues.counts.has(one) and clues.counts.has(other) and is_clash(crease, one, other)
  }

  clashing = clues.counts.filter(one => clues.counts.any(other => is_clash(crease, one, other)))
  one = try clashing.max_by(count => count.line.place)
  (one, try clues.counts.first_where(other => is_clash(crease, one, other)))
}

// Whether the flaps of two creases leave some paper showing between them.
pub fn fits_opposite(one: Crease, other: Crease, clues: Clues) -> Bool {
  length = clues.length(one.axis)
  one.axis == other.axis and 2 * (length - (one.after - other.after).abs()) < length
}

pub spec fn has_no_partner(crease: Crease, crosses: [Crease], clues: Clues) -> Bool {
  clues.crease_count(crease.axis) == 2 and every other: Crease {
    if clues.has_arrow(other) and fits_opposite(crease, other, clues) {
      crosses.has(other) or has_clash(other, clues)
    }
  }
}

// What a hint says of a reason is true, and no earlier reason is.
pub spec fn is_reason(reason: Reason, crease: Crease, crosses: [Crease], clues: Clues) -> Bool {
  match reason {
    :clash(one, other) =>
      clues.counts.has(one) and clues.counts.has(other) and is_clash(crease, one, other)
    :no_partner(opposite) => not has_clash(crease, clues)
      and has_no_partner(crease, crosses, clues)
      and every other: Crease {
        opposite.has(other) == (clues.has_arrow(other) and fits_opposite(crease, other, clues))
      }
    :trial => not has_clash(crease, clues) and not has_no_partner(crease, crosses, clues)
  }
}

pub fn reason_against(crease: Crease, crosses: [Crease], clues: Clues) -> Reason {
  claim is_reason(result, crease, crosses, clues)

  if clash_at(crease, clues) is some((one, other)) { return :clash(one, other) }
  if clues.crease_count(crease.axis) != 2 { return :trial }
  opposite = clues.arrows().filter(other => fits_opposite(crease, other, clues))
  if opposite.all(other => crosses.has(other) or clash_at(other, clues) is not none) {
    :no_partner(opposite)
  } else {
    :trial
  }
}

// A whole folding, none of whose arrows is crossed out.
pub spec fn is_left_open(creases: Creases, crosses: [Crease], clues: Clues) -> Bool {
  clues.allow(creases) and every cross in crosses { not creases.has_crease(cross) }
}

pub fn foldings_left(crosses: [Crease], clues: Clues) -> List<Creases> {
  claim every creases: Creases { result.has(creases) == is_left_open(creases, crosses, clues) }

  clues.possible_creases().filter(creases => not creases.list().any(crease => crosses.has(crease)))
}

// The arrows that aren't crossed out allow no folding without this one.
pub spec fn is_unavoidable(arrow: Crease, crosses: [Crease], clues: Clues) -> Bool {
  every folding: Creases {
    if is_left_open(folding, crosses, clues) { folding.has_crease(arrow) }
  }
}

pub fn unavoidable_arrows(crosses: [Crease], clues: Clues) -> List<Crease> {
  claim every arrow: Crease {
    result.has(arrow) == (clues.has_arrow(arrow) and is_unavoidable(arrow, crosses, clues))
  }

  var arrows = clues.arrows()
  left = foldings_left(crosses, clues)
  for done, folding in left {
    invariant every arrow: Crease {
      arrows.has(arrow)
        == (clues.has_arrow(arrow) and every seen in left[..done] { seen.has_crease(arrow) })
    }

    creases = folding.list()
    arrows.retain(arrow => creases.has(arrow))
  }

  arrows
}

// A flap really does lay the two lines of a clash on one another, however the rest is folded.
pub proof fn a_clash_is_stacked(creases: Creases, crease: Crease, one: Count, other: Count) {
  require creases.has_crease(crease), is_clash(crease, one, other), creases.has(other.line.cell(0))
  claim creases.are_lines_stacked(one.line, other.line)
}

// Two arrows fit opposite just when one sheet can be folded at both.
pub proof fn fitting_is_folding(one: Crease, other: Crease, clues: Clues) {
  require clues.has_arrow(one), clues.has_arrow(other), one.axis == other.axis
  claim fits_opposite(one, other, clues)
    == (one != other and any fold: Fold {
      fold.length == clues.length(one.axis)
        and fold.has_crease(one.after)
        and fold.has_crease(other.after)
    })

  if fits_opposite(one, other, clues) { prove fold_at(one, other, clues).has_crease(one.after) }
}

// While no cross is wrong, neither a clash nor the lack of a partner ever tells against a right
// crease.
pub proof fn plain_reasons_spare_the_answer(puzzle: Puzzle, crease: Crease, crosses: [Crease]) {
  require puzzle.answer.creases.has_crease(crease)
  require is_left_open(puzzle.answer.creases, crosses, puzzle.clues)
  claim not has_clash(crease, puzzle.clues) and not has_no_partner(crease, crosses, puzzle.clues)

  the_answer_has_no_clash(puzzle, crease)
  if puzzle.clues.crease_count(crease.axis) == 2 {
    spec fold = puzzle.answer.creases.of(crease.axis)
    spec other = Crease {
      ..crease,
      after: if crease.after == fold.near { fold.length - fold.far } else { fold.near },
    }

    the_answer_has_no_clash(puzzle, other)
    prove puzzle.clues.has_arrow(other)
      and fits_opposite(crease, other, puzzle.clues)
      and not crosses.has(other)
  }
}

// What a trial goes through: a whole folding that has this crease, no clash and no cross.
pub spec fn is_worth_trying(
  creases: Creases,
  crease: Crease,
  crosses: [Crease],
  clues: Clues,
) -> Bool {
  is_left_open(creases, crosses, clues)
    and creases.has_crease(crease)
    and every other: Crease { not (creases.has_crease(other) and has_clash(other, clues)) }
}

// A hint never offers a trial that has nothing to show.
pub proof fn a_trial_has_a_folding(puzzle: Puzzle, crease: Crease, crosses: [Crease]) {
  require is_left_open(puzzle.answer.creases, crosses, puzzle.clues)
  require puzzle.clues.has_arrow(crease), not crosses.has(crease)
  require is_reason(:trial, crease, crosses, puzzle.clues)
  claim any creases: Creases { is_worth_trying(creases, crease, crosses, puzzle.clues) }

  spec clues = puzzle.clues
  if clues.crease_count(crease.axis) == 1 {
    refolding_is_worth_trying(puzzle, crease, crease, crosses)
  } else {
    prove every other: Crease {
      if clues.has_arrow(other)
          and fits_opposite(crease, other, clues)
          and not crosses.has(other)
          and not has_clash(other, clues) {
        any creases: Creases { is_worth_trying(creases, crease, crosses, clues) }
      }
    } by {
      refolding_is_worth_trying(puzzle, crease, other, crosses)
    }
  }
}
