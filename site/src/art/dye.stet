// The colors of tissue paper.
import ../rules/level { PuzzleId }

pub table Dye | color: Literal {
  rosa        | "#ff4f9e"
  marigold    | "#ff9626"
  turquoise   | "#22c9cc"
  lemon       | "#ffd43b"
  violet      | "#b583ff"
  lime        | "#8bd94a"
}

pub fn Dye.nth(index: Int) -> Dye { Dye.all[index.floor_mod(Dye.all.size)] }

// Neighboring puzzles differ in color, so a string of them is a rainbow.
pub fn Dye.of(id: PuzzleId) -> Dye { Dye.nth(id.number - 1 + 2 * Int(id.level)) }
