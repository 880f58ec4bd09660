import ./helpers { sheet_of }

fn column(place: Int) -> Line { Line { axis: :columns, place } }

// The crease lays the first column on the fourth, and the second on the third.
fn tallies(picture: [Str], counts: [(Int, Int)]) -> List<Tally> {
  clues = Clues {
    width: 5,
    height: 2,
    column_creases: 1,
    row_creases: 0,
    counts: counts.map(((place, holes)) => Count { line: column(place), holes }),
  }

  List.filled_by(5, place => tally(sheet_of(picture, across: (2, 0)), clues, column(place)))
}

test "a count is echoed across a crease, and is met by a snip on either side" {
  expect tallies(["...O.", "....."], [(0, 1), (4, 2)])
    == [:given(1, :met), :hidden, :hidden, :echo(1), :given(2, :open)]
}

test "a count that's met is still broken if the crease lays it on a different one" {
  expect tallies(["O...#", "....."], [(0, 1), (3, 2), (4, 2)])
    == [:given(1, :broken), :hidden, :hidden, :given(2, :broken), :given(2, :broken)]
}
