import ../rules/brute_force { every_answer }
import ../rules/clues { Count }
import ../rules/helpers { sheet_of }
import ../rules/level { Level }
import ../rules/setter { set_puzzle }

const five_in_row_2 = Count { line: Line { axis: :rows, place: 1 }, holes: 5 }

fn advice(mark: Mark, otherwise: Fault) -> Text {
  hint(:deduce([Deduction { cell: Cell { column: 3, row: 1 }, mark, otherwise }]))
    .replace(" the ringed cell (row 2, column 4), since", ":")
}

test "a hint's words give its own reason" {
  expect advice(:kept, :too_many(five_in_row_2))
    == "Keep: a snip there would give row 2 too many holes."
  expect advice(:cut, :too_few(five_in_row_2)) == "Cut: row 2 can't reach 5 holes any other way."
  expect advice(:cut, :odd(five_in_row_2))
    == "Cut: the rest of row 2 is cut in pairs, which can't bring it to 5."
  expect advice(:kept, :odd(five_in_row_2))
    == "Keep: a snip there would leave row 2 an odd number short, with only pairs to cut."
  expect advice(:cut, :torn) == "Cut: holes have walled it off from the paper that you're keeping."
  expect advice(:kept, :torn) == "Keep: a snip there would part the paper that you're keeping."
}

test "a crease's hint doesn't blame the counts, when a sheet that falls apart can meet them" {
  in_pieces = sheet_of(
    [
      "####O########",
      "###OOOOOOOOOO",
      "###OOOOOOOOOO",
      "####O########",
      "OOOO###OO##OO",
      "#########OO##",
      "###OO#OOOOOOO",
      "###OO#OOOOOOO",
      "#########OO##",
    ],
    across: (1, 3),
    down: (2, 2),
  )

  clues = set_puzzle(:plaza, 1).clues
  expect clues.allow(in_pieces.creases)
  expect clues.counts.all(count => in_pieces.count(count.line, :cut) == count.holes)
  expect hint(:fold(Crease { axis: :columns, after: 2 })).contains("one piece")
  expect hint(:smooth_out(Crease { axis: :columns, after: 1 })).contains("one piece")
}

// The model is only held to the rules that the hint's words give as its reason.
test "the reason that's given for making or smoothing out any crease is true" {
  set_time_limit(120s)
  puzzle = set_puzzle(each(Level.all), each(1..=10))
  whole = every_answer(puzzle.clues)
  in_any_state = every_answer(puzzle.clues, must_hold: false)
  for axis in Axis.all {
    for after in 1..puzzle.answer.creases.of(axis).length {
      named = Crease { axis, after }
      is_right = puzzle.answer.creases.list().has(named)
      said = hint(if is_right { :fold(named) } else { :smooth_out(named) })
      for answer in if said.contains("one piece") { whole } else { in_any_state } {
        expect (if axis is :columns { answer.across } else { answer.down }).has(after) == is_right
      }
    }
  }
}
