import /slow/fingerprint { fingerprint }
import ./clues { Count }
import ./helpers { picture_of }

test "a number always gives the same puzzle, and the next gives another" {
  expect set_puzzle(:patio, 7) == set_puzzle(:patio, 7)
  expect set_puzzle(:patio, 7).clues != set_puzzle(:patio, 8).clues
}

// People hold links to these puzzles, and work on them. So if one of these tests fails, mend the
// code and not the test. slow/every_puzzle.sh does the same for every number.
test "the largest size begins with the puzzle that it always has" {
  puzzle = set_puzzle(:plaza, 1)
  expect puzzle.answer.creases.columns.creases() == [2, 10]
  expect puzzle.answer.creases.rows.creases() == [2, 7]
  expect picture_of(puzzle.answer) == [
    "####O########",
    "O##OO#OOOOOOO",
    "O##OO#OOOOOOO",
    "####O########",
    "#OO#####O##O#",
    "#########OO##",
    "O##OOOO#OOOO#",
    "O##OOOO#OOOO#",
    "#########OO##",
  ]
}

table published(level: Level) -> Str {
  :doorway => "9dae6ddad84effac"
  :patio   => "712787f9860a28ae"
  :street  => "7b47a3d603171e0c"
  :plaza   => "34caacbb1640af3f"
}

test "in every size, a number stands for the puzzle that it always has" {
  set_time_limit(120s)
  level = each(Level.all)
  numbers = List.filled_by(50, before => before + 1) + [5000, 9999]
  expect fingerprint(numbers.map(number => set_puzzle(level, number))) == published(level)
}

test "every level gets a lacy banner of its size, with some counts hidden" {
  set_time_limit(120s)
  for level in Level.all {
    for number in 1..=3 {
      puzzle = set_puzzle(level, number)
      clues = puzzle.clues
      expect (clues.width, clues.height) == (level.width, level.height)
      expect (clues.column_creases, clues.row_creases) == (level.column_creases, level.row_creases)
      expect clues.counts.size < level.width + level.height
      expect 34
        <= picture_of(puzzle.answer).join("").bytes.count(c => c == 'O') * 100
          / (level.width * level.height)
        <= 46
    }
  }
}

// The rest of this file is a slow model of the rules, which shares no code with them. It's for the
// smallest level, whose one crease runs down the sheet, and brute_force.tests has another for every
// level. A row is a string such as "O##O#".
fn rows_that_fold_at(crease: Int) -> List<Text> {
  var rows = List<Text>()
  for bits in 0..128 {
    row = List.filled_by(7, x => if (bits >> x) % 2 == 1 { "O" } else { "#" }).join("")
    var matches = true
    for x in 0..7 {
      mirror = 2 * crease - 1 - x
      if 0 <= mirror < 7 and row[x] != row[mirror] { matches = false }
    }

    if matches { rows.push(row) }
  }

  rows
}

fn holes_in(rows: [Text], count: Count) -> Int {
  match count.line.axis {
    :rows => (rows.get(count.line.place) else "").bytes.count(c => c == 'O')
    :columns => rows.count(row => row[count.line.place] == 'O')
  }
}

fn is_connected(rows: [Text]) -> Bool {
  paper = List.filled_by(35, i => (Int(i % 7), Int(i / 7))).filter(((x, y)) => rows[y][x] == '#')
  var reached: List<(Int, Int)> = [paper.first() else return false]
  loop {
    reached.push(
      paper.first_where(((x, y)) => {
        not reached.has((x, y)) and reached.any(((a, b)) => (a - x).abs() + (b - y).abs() == 1)
      }) else return reached.size == paper.size
    )
  }
}

// Every picture that begins with `rows`, goes on with some of `choices`, and explains the counts.
fn answers(rows: [Text], choices: [Text], counts: [Count]) -> List<List<Text>> {
  for count in counts {
    is_complete = rows.size == 5 or (count.line.axis is :rows and count.line.place < rows.size)
    holes = holes_in(rows, count)
    if holes > count.holes or (is_complete and holes != count.holes) { return [] }
  }

  if rows.size == 5 {
    return if is_connected(rows) { [rows] } else { [] }
  }

  choices.flat_map(row => answers(rows + [row], choices, counts))
}

test "trying every crease and every cut finds the setter's answer and no other" {
  set_time_limit(120s)
  for number in 1..=12 {
    puzzle = set_puzzle(:doorway, number)
    for crease in 1..7 {
      found = answers([], rows_that_fold_at(crease), puzzle.clues.counts)
      is_right = puzzle.answer.creases.columns.creases() == [crease]
      expect found == if is_right { [picture_of(puzzle.answer)] } else { [] }
    }
  }
}
