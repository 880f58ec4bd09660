// Why a crease is wrong, from the counts and the arrows that the player has crossed out.
import ./clues { Clues, Count, explains }
import ./fold { Crease, Creases }
import ./sheet { Sheet }

// A `clash` has two counts that the flap lays on one another, and `no_partner` has every arrow
// whose flap would fit opposite. With `trial`, only cutting can show that the crease is wrong.
pub type Reason = clash(Count, Count) | no_partner(List<Crease>) | trial

// The plainer the reason, the sooner it's given.
pub table rank(reason: Reason) -> Int {
  :clash(_, _)   => 1
  :no_partner(_) => 2
  :trial         => 3
}

// Two counts differ, though their lines are mirror images in the crease.
pub fn is_clash(crease: Crease, one: Count, other: Count) -> Bool {
  one.holes != other.holes
    and one.line.axis == crease.axis
    and other.line.axis == crease.axis
    and one.line.place < crease.after
    and one.line.place + other.line.place + 1 == 2 * crease.after
}

pub spec fn has_clash(crease: Crease, clues: Clues) -> Bool {
  any one in clues.counts {
    any other in clues.counts { is_clash(crease, one, other) }
  }
}

// The pair that's nearest the crease is the easiest to see.
pub fn clash_at(crease: Crease, clues: Clues) -> (Count, Count)? {
  claim (result is not none) == has_clash(crease, clues)
  claim if result is some((one, other)) {
    clues.counts.has(one) and clues.counts.has(other) and is_clash(crease, one, other)
  }

  clashing = clues.counts.filter(one => clues.counts.any(other => is_clash(crease, one, other)))
  one = try clashing.max_by(count => count.line.place)
  (one, try clues.counts.first_where(other => is_clash(crease, one, other)))
}

// Whether the flaps of two creases leave some paper showing between them.
pub fn fits_opposite(one: Crease, other: Crease, clues: Clues) -> Bool {
  length = clues.length(one.axis)
  one.axis == other.axis and 2 * (length - (one.after - other.after).abs()) < length
}

pub spec fn has_no_partner(crease: Crease, crosses: [Crease], clues: Clues) -> Bool {
  clues.crease_count(crease.axis) == 2 and every other: Crease {
    if clues.has_arrow(other) and fits_opposite(crease, other, clues) {
      crosses.has(other) or has_clash(other, clues)
    }
  }
}

// What a hint says of a reason is true, and no earlier reason is.
pub spec fn is_reason(reason: Reason, crease: Crease, crosses: [Crease], clues: Clues) -> Bool {
  match reason {
    :clash(one, other) =>
      clues.counts.has(one) and clues.counts.has(other) and is_clash(crease, one, other)
    :no_partner(opposite) => not has_clash(crease, clues)
      and has_no_partner(crease, crosses, clues)
      and every other: Crease {
        opposite.has(other) == (clues.has_arrow(other) and fits_opposite(crease, other, clues))
      }
    :trial => not has_clash(crease, clues) and not has_no_partner(crease, crosses, clues)
  }
}

pub fn reason_against(crease: Crease, crosses: [Crease], clues: Clues) -> Reason {
  claim is_reason(result, crease, crosses, clues)

  if clash_at(crease, clues) is some((one, other)) { return :clash(one, other) }
  if clues.crease_count(crease.axis) != 2 { return :trial }
  opposite = clues.arrows().filter(other => fits_opposite(crease, other, clues))
  if opposite.all(other => crosses.has(other) or clash_at(other, clues) is not none) {
    :no_partner(opposite)
  } else {
    :trial
  }
}

// A whole folding, none of whose arrows is crossed out.
pub spec fn is_left_open(creases: Creases, crosses: [Crease], clues: Clues) -> Bool {
  clues.allow(creases) and every cross in crosses { not creases.has_crease(cross) }
}

pub fn foldings_left(crosses: [Crease], clues: Clues) -> List<Creases> {
  claim every creases: Creases { result.has(creases) == is_left_open(creases, crosses, clues) }

  clues.possible_creases().filter(creases => not creases.list().any(crease => crosses.has(crease)))
}

// The arrows that aren't crossed out allow no folding without this one.
pub spec fn is_unavoidable(arrow: Crease, crosses: [Crease], clues: Clues) -> Bool {
  every folding: Creases {
    if is_left_open(folding, crosses, clues) { folding.has_crease(arrow) }
  }
}

pub fn unavoidable_arrows(crosses: [Crease], clues: Clues) -> List<Crease> {
  claim every arrow: Crease {
    result.has(arrow) == (clues.has_arrow(arrow) and is_unavoidable(arrow, crosses, clues))
  }

  var arrows = clues.arrows()
  left = foldings_left(crosses, clues)
  for done, folding in left {
    invariant every arrow: Crease {
      arrows.has(arrow)
        == (clues.has_arrow(arrow) and every seen in left[..done] { seen.has_crease(arrow) })
    }

    creases = folding.list()
    arrows.retain(arrow => creases.has(arrow))
  }

  arrows
}
