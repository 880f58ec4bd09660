// Invents puzzles. Nothing here has to be right for a puzzle to be sound, since `Puzzle.of` has the
// last word. This only tries to propose ones that will pass, and that will look like lace.
import random { Rng }
import ./clues { Clues }
import ./fold { Creases, Fold }
import ./grid { Cell, Length }
import ./level { Level }
import ./pieces { is_one_piece }
import ./puzzle { Puzzle }
import ./sheet { Sheet }
import ./solver { solve }

const least_percent_cut = 34
const most_percent_cut = 46
const moves_before_starting_over = 150

// The same level and number always give the same puzzle.
pub fn set_puzzle(level: Level, number: Int) -> Puzzle {
  claim level.suits(result.clues)

  (clues, creases) = invent(level, number)
  Puzzle.of(clues, creases) else panic("the setter only proposes clues that it has seen accepted")
}

// This runs as Wasm, which a Puzzle can't leave, so it returns what's needed to make one.
export fn invent(level: Level, number: Int) -> (Clues, Creases) {
  var rng = random.stream(number, Int(level))
  loop {
    creases = Creases {
      columns: pick_fold(edit rng, level.width, level.column_creases),
      rows: pick_fold(edit rng, level.height, level.row_creases),
    }

    sheet = make_solvable(edit rng, snip_at_random(edit rng, creases)) else continue
    puzzle = fair_puzzle(level, Clues.of(sheet), creases) else continue
    return (hide_counts(edit rng, level, puzzle).clues, creases)
  }
}

// Narrow flaps make little symmetry, so the flaps and what they cover are over half of the side.
fn pick_fold(edit rng: Rng, length: Length, crease_count: Int) -> Fold {
  folds = Fold.every_way(length, crease_count).filter(fold => {
    crease_count == 0 or (fold.near != 1 and fold.far != 1 and 4 * (fold.near + fold.far) > length)
  })

  rng.choice(folds) else panic("every level has room for its flaps")
}

fn percent_cut(sheet: Sheet) -> Int {
  100 * sheet.holes().size / (sheet.creases.width() * sheet.creases.height())
}

// Whether four holes of the packet make a square, which would look like a gash.
fn has_gash(sheet: Sheet) -> Bool {
  holes = sheet.creases.packet().filter(cell => sheet.is_cut(cell))
  holes.any(corner => {
    holes.count(cell => 0 <= cell.column - corner.column <= 1 and 0 <= cell.row - corner.row <= 1)
      == 4
  })
}

fn is_sturdy(sheet: Sheet) -> Bool {
  lines = sheet.creases.lines(:columns) + sheet.creases.lines(:rows)
  lines.all(line => sheet.count(line, :cut) < sheet.length_of(line))
    and not has_gash(sheet)
    and is_one_piece(sheet)
}

fn is_lacy(sheet: Sheet) -> Bool {
  least_percent_cut <= percent_cut(sheet) <= most_percent_cut
    and Clues.of(sheet).counts.count(count => count.holes == 0) <= 1
    and is_sturdy(sheet)
}

fn snip_at_random(edit rng: Rng, creases: Creases) -> Sheet {
  var sheet = Sheet(creases), cells = creases.packet()
  rng.shuffle(edit cells)
  for cell in cells {
    if 2 * percent_cut(sheet) >= least_percent_cut + most_percent_cut { break }
    snipped = sheet.marked(cell, :cut)
    if is_sturdy(snipped) { sheet = snipped }
  }

  sheet
}

// Moves one snip at a time, and keeps each move that leaves the solver no more in doubt than
// before.
fn make_solvable(edit rng: Rng, take start: Sheet) -> Sheet? {
  var sheet = start, doubts = doubts_about(sheet)
  for _ in 0..moves_before_starting_over {
    if doubts == 0 and is_lacy(sheet) { return sheet }
    packet = sheet.creases.packet()
    from = try rng.choice(packet.filter(cell => sheet.is_cut(cell)))
    to = try rng.choice(packet.filter(cell => not sheet.is_cut(cell)))
    moved = sheet.marked(from, :blank).marked(to, :cut)
    if not is_lacy(moved) { continue }
    new_doubts = doubts_about(moved)
    if new_doubts <= doubts { (sheet, doubts) = (moved, new_doubts) }
  }

  none
}

fn doubts_about(sheet: Sheet) -> Int { solve(sheet.creases, Clues.of(sheet)).blanks().size }

// The pairs of given counts that lie on top of one another.
fn mirrored_pairs(clues: Clues, creases: Creases) -> Int {
  clues.counts.count(one => {
    clues.counts.any(
      other => one.line.place < other.line.place and creases.are_lines_stacked(one.line, other.line)
    )
  })
}

fn fair_puzzle(level: Level, clues: Clues, creases: Creases) -> Puzzle? {
  if mirrored_pairs(clues, creases) < level.least_pairs { return none }
  puzzle = try Puzzle.of(clues, creases)
  if puzzle.decoys() <= level.most_decoys { puzzle } else { none }
}

// Takes away every count that the puzzle can do without.
fn hide_counts(edit rng: Rng, level: Level, take start: Puzzle) -> Puzzle {
  var puzzle = start, counts = copy puzzle.clues.counts
  rng.shuffle(edit counts)
  for hidden in counts {
    fewer = Clues { ..puzzle.clues, counts: puzzle.clues.counts.filter(count => count != hidden) }
    if fair_puzzle(level, fewer, puzzle.answer.creases) is some(harder) { puzzle = harder }
  }

  puzzle
}
