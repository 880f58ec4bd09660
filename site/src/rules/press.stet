// Which cell a press belongs to, and when it has left that cell.
import ./fold { Creases }
import ./grid { Cell, Place, Spot }

// A cell's side, in the units of a Point.
pub const grain = 1000

// Where a pointer is, from the sheet's corner. It may be off the sheet, on any side.
pub data Point { x: Int, y: Int }

pub fn Point.spot(self) -> Spot {
  Spot { column: @x.floor_div(grain), row: @y.floor_div(grain) }
}

// A pointer that's down. One that landed off the sheet is a near miss, which the browser let count.
pub type Press {
  pub readonly cell: Cell,
  pub readonly has_left: Bool = false,
  landing: Point,
  last: Spot,
}

spec fn is_in(point: Point, cell: Cell) -> Bool {
  0 <= point.x - cell.column * grain < grain and 0 <= point.y - cell.row * grain < grain
}

spec fn is_on(point: Point, creases: Creases) -> Bool {
  0 <= point.x < creases.width() * grain and 0 <= point.y < creases.height() * grain
}

pub fn Press.new(landing: Point, creases: Creases) -> Press {
  claim creases.has(result.cell) and result.landing == landing and not result.has_left

  // It's the cell under the pointer, or else the one at the edge that's level with it.
  claim is_in(
    Point {
      x: landing.x.clamp(0, creases.width() * grain - 1),
      y: landing.y.clamp(0, creases.height() * grain - 1),
    },
    result.cell,
  )

  last = landing.spot()
  column = Place(last.column.clamp(0, creases.width() - 1))
  row = Place(last.row.clamp(0, creases.height() - 1))
  Press { cell: Cell { column, row }, landing, last }
}

// Returns the spots that the pointer has crossed into since its last move.
pub fn Press.move_to(edit self, point: Point, creases: Creases) -> List<Spot> {
  require creases.has(@cell)
  claim @cell == old @cell and @landing == old @landing
  claim if old @has_left { @has_left }
  claim if not @has_left { result.is_empty() }

  // A press leaves just by going outside its cell, but a near miss may wobble off the sheet too.
  claim if not old @has_left and (is_on(@landing, creases) or is_on(point, creases)) {
    @has_left == not is_in(point, @cell)
  }

  claim if not old @has_left and not is_on(@landing, creases) and not is_on(point, creases) {
    if 2 * (point.x - @landing.x).abs() <= grain and 2 * (point.y - @landing.y).abs() <= grain {
      not @has_left
    }
  }

  from = replace(edit @last, point.spot())
  if not @is_with_cell(point, creases) { @has_left = true }
  if @has_left { from.way_to(@last) } else { [] }
}

fn Press.is_with_cell(self, point: Point, creases: Creases) -> Bool {
  if creases.cell_at(point.spot()) is some(under) { return under == @cell }
  creases.cell_at(@landing.spot()) is none
    and is_wobble(point.x, @landing.x, @cell.column)
    and is_wobble(point.y, @landing.y, @cell.row)
}

// Each way, a near miss has half a cell from where it landed, and all that's level with its cell.
fn is_wobble(now: Int, landed: Int, place: Place) -> Bool {
  min(landed - grain / 2, place * grain) <= now <= max(landed + grain / 2, (place + 1) * grain)
}
