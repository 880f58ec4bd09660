// Which cell a press belongs to, and when a press has left its cell or its arrow.
import ./fold { Crease, Creases }
import ./grid { Cell, Place }

// A cell's side, in the units of a Point.
pub const grain = 1000

// Where a pointer is, from the sheet's corner. It may be off the sheet, on any side.
pub data Point { x: Int, y: Int }

// A square of the sheet's grid, which runs on past its edges. One that's on the sheet is a cell.
pub data Square { column: Int, row: Int }

pub fn Point.square(self) -> Square {
  Square { column: @x.floor_div(grain), row: @y.floor_div(grain) }
}

pub fn Square.cell_of(self, creases: Creases) -> Cell? {
  // A mark off the sheet would have the work thrown away at the next visit.
  claim (result is not none) == (0 <= @column < creases.width() and 0 <= @row < creases.height())
  claim if result is some(cell) { cell.column == @column and cell.row == @row }

  cell = Cell { column: try Place.of(@column), row: try Place.of(@row) }
  if creases.has(cell) { cell } else { none }
}

// The squares on the straight way from this one to `end`, which leave out this one.
fn Square.way_to(self, end: Square) -> List<Square> {
  steps = max((end.column - @column).abs(), (end.row - @row).abs())
  List.filled_by(steps, done => Square {
    column: part_way(@column, end.column, done + 1, steps),
    row: part_way(@row, end.row, done + 1, steps),
  })
}

fn part_way(start: Int, end: Int, step: Int, steps: Int) -> Int {
  (start * (steps - step) + end * step + steps / 2).floor_div(steps)
}

// A pointer that's down on the paper. One that landed off the sheet is a near miss, which the
// browser let count.
pub type CellPress {
  pub readonly cell: Cell,
  pub readonly has_left: Bool = false,
  landing: Point,
  last: Square,
}

spec fn is_in(point: Point, cell: Cell) -> Bool {
  0 <= point.x - cell.column * grain < grain and 0 <= point.y - cell.row * grain < grain
}

spec fn is_on(point: Point, creases: Creases) -> Bool {
  0 <= point.x < creases.width() * grain and 0 <= point.y < creases.height() * grain
}

pub fn CellPress.new(landing: Point, creases: Creases) -> CellPress {
  claim creases.has(result.cell) and result.landing == landing and not result.has_left

  // It's the cell under the pointer, or else the one at the edge that's level with it.
  claim is_in(
    Point {
      x: landing.x.clamp(0, creases.width() * grain - 1),
      y: landing.y.clamp(0, creases.height() * grain - 1),
    },
    result.cell,
  )

  last = landing.square()
  column = Place(last.column.clamp(0, creases.width() - 1))
  row = Place(last.row.clamp(0, creases.height() - 1))
  CellPress { cell: Cell { column, row }, landing, last }
}

// Returns the squares that the pointer has crossed into since its last move.
pub fn CellPress.move_to(edit self, point: Point, creases: Creases) -> List<Square> {
  require creases.has(@cell)
  claim @cell == old @cell and @landing == old @landing
  claim if old @has_left { @has_left }
  claim if not @has_left { result.is_empty() }

  // A press leaves just by going outside its cell, but a near miss may wobble off the sheet too.
  claim if not old @has_left and (is_on(@landing, creases) or is_on(point, creases)) {
    @has_left == not is_in(point, @cell)
  }

  claim if not old @has_left and not is_on(@landing, creases) and not is_on(point, creases) {
    if 2 * (point.x - @landing.x).abs() <= grain and 2 * (point.y - @landing.y).abs() <= grain {
      not @has_left
    }
  }

  from = replace(edit @last, point.square())
  if not @is_with_cell(point, creases) { @has_left = true }
  if @has_left { from.way_to(@last) } else { [] }
}

fn CellPress.is_with_cell(self, point: Point, creases: Creases) -> Bool {
  if point.square().cell_of(creases) is some(under) { return under == @cell }
  @landing.square().cell_of(creases) is none
    and is_wobble(point.x, @landing.x, @cell.column)
    and is_wobble(point.y, @landing.y, @cell.row)
}

// Each way, a near miss has half a cell from where it landed, and all that's level with its cell.
// That's more than an arrow's Room gives.
fn is_wobble(now: Int, landed: Int, place: Place) -> Bool {
  min(landed - grain / 2, place * grain) <= now <= max(landed + grain / 2, (place + 1) * grain)
}

// The pixels that a finger on an arrow may wobble in, across the screen or down it.
pub type Room { low: F64, high: F64 }

// The finger landed `offset` into an arrow of this length. Unlike a cell's near miss, an arrow's
// only gets its half an arrow along the axis that it missed on.
pub fn Room.new(landed: F64, offset: F64, length: F64) -> Room {
  slack = if 0.0 <= offset <= length { 0.0 } else { length / 2.0 }
  Room { low: landed - max(offset, slack), high: landed + max(length - offset, slack) }
}

fn Room.has(self, pixel: F64) -> Bool { @low <= pixel <= @high }

// A finger that's down on an arrow, or that the browser gave to it as the nearest button.
pub data ArrowPress { arrow: Crease, across: Room, down: Room, has_left: Bool = false }

pub fn ArrowPress.move_to(edit self, x: F64, y: F64) {
  if not (@across.has(x) and @down.has(y)) { @has_left = true }
}
