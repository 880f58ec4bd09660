// A slow model of the rules, which tries every way to fold a sheet and to cut it. It's written from
// the brief, and must share no code with the rules that it checks.
import ./clues { Clues, Count }
import ./helpers { picture_of, sheet_of }
import ./level { Level }
import ./puzzle { Puzzle }
import ./setter { set_puzzle }
import ./sheet { Sheet }

// Each crease is the number of cells before it. In the picture, O is a hole and # is paper.
pub data Answer { across: List<Int>, down: List<Int>, picture: List<Text> }

// A sheet that's being filled in, in reading order. A cell that's not yet decided is a ?.
data Draft {
  width: Int,
  height: Int,
  across: List<Int>,
  down: List<Int>,
  cells: List<u8>,
  must_hold: Bool,
}

// No fold is in half, and two flaps leave some paper showing between them.
fn crease_choices(length: Int, count: Int) -> List<List<Int>> {
  if count == 0 { return [[]] }
  var choices = List<List<Int>>()
  for first in 1..length {
    if count == 1 and 2 * first != length { choices.push([first]) }
    for second in first + 1..length {
      if count == 2 and 2 * first + 2 * (length - second) < length { choices.push([first, second]) }
    }
  }

  choices
}

fn with_mirror_images(place: Int, creases: [Int], length: Int) -> List<Int> {
  [place] + creases.map(crease => 2 * crease - 1 - place).filter(image => 0 <= image < length)
}

fn Draft.decide(edit self, cell: Int, symbol: u8) {
  for x in with_mirror_images(cell % @width, @across, @width) {
    for y in with_mirror_images(cell / @width, @down, @height) { @cells[y * @width + x] = symbol }
  }
}

fn Draft.counted_by(self, count: Count) -> List<Int> {
  match count.line.axis {
    :rows => List.filled_by(@width, x => count.line.place * @width + x)
    :columns => List.filled_by(@height, y => y * @width + count.line.place)
  }
}

// Whether all the paper can be reached from its first cell, without crossing a hole.
fn Draft.may_hold(self) -> Bool {
  first = @cells.find('#') else return @cells.has('?')
  var unreached = copy @cells, pending: List<Int> = [first]
  while pending.pop() is some(cell) {
    if unreached[cell] == 'O' { continue }
    unreached[cell] = 'O'
    if cell % @width > 0 { pending.push(cell - 1) }
    if cell % @width < @width - 1 { pending.push(cell + 1) }
    if cell >= @width { pending.push(cell - @width) }
    if cell + @width < @cells.size { pending.push(cell + @width) }
  }

  not unreached.has('#')
}

// Tries a cell both ways. It's one from the counted line that has the least choice, which only
// makes a dead end show sooner.
fn search(draft: Draft, counts: [Count], most: Int, edit found: List<Answer>) {
  if found.size >= most { return }
  var next = draft.cells.find('?'), least_choice = Int.max_value()
  for count in counts {
    line = draft.counted_by(count)
    open = line.filter(cell => draft.cells[cell] == '?')
    missing = count.holes - line.count(cell => draft.cells[cell] == 'O')
    if missing < 0 or missing > open.size { return }
    choice = min(missing, open.size - missing) * open.size
    if not open.is_empty() and choice < least_choice { (next, least_choice) = (open[0], choice) }
  }

  if draft.must_hold and not draft.may_hold() { return }
  cell = next else {
    picture = draft.cells.chunks(draft.width).map(row => row.utf8_lossy())
    return found.push(Answer { across: draft.across, down: draft.down, picture })
  }

  for symbol in "O#".bytes {
    var decided = copy draft
    decided.decide(cell, symbol)
    search(decided, counts, most, edit found)
  }
}

// Without `must_hold` the paper may fall apart, and one answer is given for each folding that has
// any.
pub fn every_answer(clues: Clues, must_hold: Bool = true) -> List<Answer> {
  var found = List<Answer>()
  (width, height) = (clues.width, clues.height)
  for across in crease_choices(width, clues.column_creases) {
    for down in crease_choices(height, clues.row_creases) {
      cells = List.filled(width * height, u8('?'))
      most = if must_hold { Int.max_value() } else { found.size + 1 }
      search(
        Draft { width, height, across, down, cells, must_hold },
        clues.counts,
        most,
        edit found,
      )
    }
  }

  found
}

fn as_answer(sheet: Sheet) -> Answer {
  Answer {
    across: sheet.creases.columns.creases(),
    down: sheet.creases.rows.creases(),
    picture: picture_of(sheet),
  }
}

test "in every size, trying every folding and every cut finds the setter's answer and no other" {
  set_time_limit(120s)
  puzzle = set_puzzle(each(Level.all), each(1..=25))
  expect every_answer(puzzle.clues) == [as_answer(puzzle.answer)]
}

// Unlike the setter's puzzles, most of these are torn or have several answers.
test "the model agrees about every way to cut a small sheet that's folded both ways" {
  set_time_limit(120s)
  (width, column_creases) = each((5, 1), (5, 2), (6, 2))
  var accepted = 0
  for creases in Clues { width, height: 3, column_creases, row_creases: 1 }.possible_creases() {
    packet = creases.packet()
    for snips in 0..1 << packet.size {
      var sheet = Sheet(creases)
      for bit, cell in packet {
        sheet.mark(cell, if (snips >> bit) % 2 == 1 { :cut } else { :kept })
      }

      clues = Clues.of(sheet)
      answers = every_answer(clues)
      expect clues.are_met_by(sheet) == answers.has(as_answer(sheet))
      puzzle = Puzzle.of(clues, creases) else continue
      expect answers == [as_answer(puzzle.answer)]
      accepted += 1
    }
  }

  expect accepted > 0
}

test "the model finds a second set of creases, or of cuts, where there is one" {
  expect every_answer(Clues.of(sheet_of(["OO#OO", "#####"], across: (1, 0))))
      .map(answer => answer.across)
    == [[1], [4]]
  expect every_answer(Clues.of(sheet_of(["O##", "###", "##O"]))).map(answer => answer.picture)
    == [["O##", "###", "##O"], ["##O", "###", "O##"]]
}
