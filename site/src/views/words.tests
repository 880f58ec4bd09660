import ../rules/attempt { Attempt }
import ../rules/brute_force { Answer, every_answer }
import ../rules/clues { Count }
import ../rules/follow { follow_hint }
import ../rules/helpers { sheet_of }
import ../rules/hint as hints
import ../rules/level { Level }
import ../rules/reasons { reason_against }
import ../rules/setter { set_puzzle }

const five_in_row_2 = Count { line: Line { axis: :rows, place: 1 }, holes: 5 }

fn advice(mark: Mark, otherwise: Fault) -> Text {
  hint(:deduce([Deduction { cell: Cell { column: 3, row: 1 }, mark, otherwise }]))
    .replace(" the ringed cell (row 2, column 4), since", ":")
}

test "a hint's words give its own reason" {
  expect advice(:kept, :too_many(five_in_row_2))
    == "Keep: a snip there would give row 2 too many holes."
  expect advice(:cut, :too_few(five_in_row_2)) == "Cut: row 2 can't reach 5 holes any other way."
  expect advice(:cut, :odd(five_in_row_2))
    == "Cut: the rest of row 2 is cut in pairs, which can't bring it to 5."
  expect advice(:kept, :odd(five_in_row_2))
    == "Keep: a snip there would leave row 2 an odd number short, with only pairs to cut."
  expect advice(:cut, :torn) == "Cut: holes have walled it off from the paper that you're keeping."
  expect advice(:kept, :torn) == "Keep: a snip there would part the paper that you're keeping."
}

test "a crease's hint doesn't blame the counts, when a sheet that falls apart can meet them" {
  in_pieces = sheet_of(
    [
      "####O########",
      "###OOOOOOOOOO",
      "###OOOOOOOOOO",
      "####O########",
      "OOOO###OO##OO",
      "#########OO##",
      "###OO#OOOOOOO",
      "###OO#OOOOOOO",
      "#########OO##",
    ],
    across: (1, 3),
    down: (2, 2),
  )

  clues = set_puzzle(:plaza, 1).clues
  expect clues.allow(in_pieces.creases)
  expect clues.counts.all(count => in_pieces.count(count.line, :cut) == count.holes)
  wrong = Crease { axis: :columns, after: 1 }
  expect hint(:cross_out(wrong, reason_against(wrong, [], clues)))
    .ends_with("Only cutting shows why.")
}

fn has(answer: Answer, arrow: Crease) -> Bool {
  (if arrow.axis is :columns { answer.across } else { answer.down }).has(arrow.after)
}

// The model is only held to the rules that the hint's words give as its reason. A sheet that falls
// apart is ruled out by cutting, or by a cross that cutting has earned.
test "the reason that's given for making or crossing out any crease is true" {
  set_time_limit(120s)
  puzzle = set_puzzle(each(Level.all), each(1..=10))
  whole = every_answer(puzzle.clues)
  in_any_state = every_answer(puzzle.clues, must_hold: false)
  for named in puzzle.clues.arrows() {
    // With this crease made, the first hint is about it, if it's wrong.
    var attempt = Attempt(puzzle.clues)
    attempt.toggle_crease(named, puzzle.clues)
    while attempt.creases != puzzle.answer.creases {
      next = hints.hint(attempt.sheet(), attempt.crosses, puzzle) else panic("it isn't finished")
      arrow = match next {
        :uncross(about) | :cross_out(about, _) | :fold(about) => about
        else => panic("the creases come first")
      }

      said = hint(next)
      uncrossed =
        in_any_state.filter(answer => not attempt.crosses.any(cross => has(answer, cross)))
      for answer in if said.contains("cutting") {
        whole
      } else if said.contains("crossed out") {
        uncrossed
      } else {
        in_any_state
      } {
        expect has(answer, arrow) == said.starts_with("There's a crease {crease(arrow)}.")
      }

      follow_hint(edit attempt, puzzle)
    }
  }
}

test "a crease's hint names its counts, or the one arrow that would fit opposite" {
  (row_8, top) =
    (Count { line: Line { axis: :rows, place: 7 }, holes: 0 }, Crease { axis: :rows, after: 1 })
  expect hint(
    :cross_out(
      Crease { axis: :rows, after: 6 },
      :clash(Count { line: Line { axis: :rows, place: 4 }, holes: 10 }, row_8),
    )
  )
    == "There's no crease between rows 6 and 7. It would lay together rows 5 and 8, whose counts are 10 and 0."
  expect hint(:cross_out(Crease { axis: :rows, after: 6 }, :no_partner([top]))).ends_with(
    "It has no partner: the one arrow that fits opposite (after row 1) clashes or is crossed out."
  )
}
