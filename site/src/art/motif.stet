// The shapes of the holes. A hole's shape tells how many layers its snip went through.
import ../rules/fold { Creases }
import ../rules/grid { Cell }

// The side of a cell, in the units of every drawing.
pub const cell_size = 20

// Each outline is SVG path data, relative to the middle of its cell.
pub table Motif  | outline: Str {
  diamond        | "m0-8.8q3.6 5.2 8.8 8.8q-5.2 3.6-8.8 8.8q-3.6-5.2-8.8-8.8q5.2-3.6 8.8-8.8z"
  heart          | "m0 8.2c-3-3-8.4-6-8.4-11c0-5.6 6.8-6.6 8.4-1.6c1.6-5 8.4-4 8.4 1.6c0 5-5.4 8-8.4 11z"
  upturned_heart | "m0-8.2c-3 3-8.4 6-8.4 11c0 5.6 6.8 6.6 8.4 1.6c1.6 5 8.4 4 8.4-1.6c0-5-5.4-8-8.4-11z"
  flower         | "m0-5a2.9 2.9 0 1 1 4.3 2.5a2.9 2.9 0 1 1 0 5a2.9 2.9 0 1 1-4.3 2.5a2.9 2.9 0 1 1-4.3-2.5a2.9 2.9 0 1 1 0-5a2.9 2.9 0 1 1 4.3-2.5z"
}

// A flap at the top or the bottom opens out upside down, and so do the hearts in it.
pub fn Motif.at(creases: Creases, cell: Cell) -> Motif {
  match creases.layers(cell) {
    1 => :diamond
    2 => if creases.landing(cell).row == cell.row { :heart } else { :upturned_heart }
    else => :flower
  }
}
