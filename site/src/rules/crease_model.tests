// A plain model of what's said about creases. It's written from README.md's rules about hints and
// trials, and must share no code with the rules that it checks.
import ./clues { Clues }
import ./fold { Crease }
import ./grid { Axis, Place }

fn side(axis: Axis, clues: Clues) -> Int {
  if axis is :columns { clues.width } else { clues.height }
}

fn needed(axis: Axis, clues: Clues) -> Int {
  if axis is :columns { clues.column_creases } else { clues.row_creases }
}

// Every size has sides of odd length, so no arrow is in the middle.
pub fn arrows_along(axis: Axis, clues: Clues) -> List<Crease> {
  if needed(axis, clues) == 0 { return [] }
  List.filled_by(side(axis, clues) - 1, at => Crease { axis, after: Place(at + 1) })
}

pub fn all_arrows(clues: Clues) -> List<Crease> {
  arrows_along(:columns, clues) + arrows_along(:rows, clues)
}

// The lines that the flap lays on one another, from the crease outwards.
fn laid_together(arrow: Crease, clues: Clues) -> List<(Int, Int)> {
  width = min(arrow.after, side(arrow.axis, clues) - arrow.after)
  List.filled_by(width, out => (arrow.after - 1 - out, arrow.after + out))
}

fn given(axis: Axis, place: Int, clues: Clues) -> Int? {
  clues.counts.first_where(count => count.line.axis == axis and count.line.place == place)?.holes
}

pub fn clashes(arrow: Crease, clues: Clues) -> List<(Int, Int)> {
  laid_together(arrow, clues).filter(((one, other)) => {
    (given(arrow.axis, one, clues), given(arrow.axis, other, clues)) is (some(a), some(b))
      and a != b
  })
}

// Two flaps fit if they share no line, and leave one over.
pub fn partners(arrow: Crease, clues: Clues) -> List<Crease> {
  arrows_along(arrow.axis, clues).filter(other => {
    pairs = laid_together(arrow, clues) + laid_together(other, clues)
    covered = Set.of(pairs.map(pair => pair.0) + pairs.map(pair => pair.1))
    covered.size == 2 * pairs.size and covered.size < side(arrow.axis, clues)
  })
}

// 1 is a clash, 2 is no partner and 3 is a trial.
pub fn reason_number(arrow: Crease, crosses: [Crease], clues: Clues) -> Int {
  if not clashes(arrow, clues).is_empty() { return 1 }
  usable = partners(arrow, clues)
    .filter(other => { not crosses.has(other) and clashes(other, clues).is_empty() })

  if needed(arrow.axis, clues) == 2 and usable.is_empty() { 2 } else { 3 }
}

fn ways_along(axis: Axis, clues: Clues) -> List<List<Crease>> {
  if needed(axis, clues) == 0 { return [[]] }
  var ways = List<List<Crease>>()
  for arrow in arrows_along(axis, clues) {
    if needed(axis, clues) == 1 { ways.push([arrow]) }
    for other in partners(arrow, clues) {
      if needed(axis, clues) == 2 and other.after > arrow.after { ways.push([arrow, other]) }
    }
  }

  ways
}

// Each whole folding that has no crossed-out arrow, as a list of its arrows.
pub fn foldings(crosses: [Crease], clues: Clues) -> List<List<Crease>> {
  down = ways_along(:rows, clues)
  ways_along(:columns, clues)
    .flat_map(columns => down.map(rows => columns + rows))
    .filter(folding => not folding.any(arrow => crosses.has(arrow)))
}

// What a hint does next, and to which arrow.
pub fn advice(made: [Crease], crosses: [Crease], right: [Crease], clues: Clues) -> (Text, Crease?) {
  arrows = all_arrows(clues)
  if arrows.all(arrow => made.has(arrow) == right.has(arrow)) { return ("cells", none) }
  for arrow in arrows {
    if right.has(arrow) and crosses.has(arrow) { return ("uncross", arrow) }
  }

  for arrow in arrows {
    if made.has(arrow) and not right.has(arrow) {
      return ("cross out for reason {reason_number(arrow, crosses, clues)}", arrow)
    }
  }

  left = foldings(crosses, clues)
  for arrow in arrows {
    if not made.has(arrow) and left.all(folding => folding.has(arrow)) { return ("fold", arrow) }
  }

  for number in 1..=3 {
    for arrow in arrows {
      if right.has(arrow) or crosses.has(arrow) { continue }
      if reason_number(arrow, crosses, clues) == number {
        return ("cross out for reason {number}", arrow)
      }
    }
  }

  panic("once every wrong arrow is crossed out, only one folding is left")
}

pub fn trial(arrow: Crease, crosses: [Crease], clues: Clues) -> List<List<Crease>> {
  foldings(crosses, clues).filter(folding => {
    folding.has(arrow) and folding.all(crease => clashes(crease, clues).is_empty())
  })
}
