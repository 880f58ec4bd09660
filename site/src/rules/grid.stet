// The cells of a sheet, its rows and columns, and a value for each cell.
import json { Json }

pub const longest_side = 13

// The number of cells along one side of a sheet.
pub type Length = Int where 1 <= it <= longest_side

// The number of a row or a column, from 0.
pub type Place = Int where 0 <= it < longest_side

pub data Cell is Json { column: Place, row: Place }

// Whether two cells share a side. Meeting at a corner isn't enough to hold paper together.
pub fn Cell.touches(self, other: Cell) -> Bool {
  (@column - other.column).abs() + (@row - other.row).abs() == 1
}

pub fn Cell.neighbors(self) -> List<Cell> {
  claim every other: Cell { result.has(other) == @touches(other) }

  var cells = List<Cell>()
  if @column > 0 { cells.push(Cell { column: @column - 1, row: @row }) }
  if @row > 0 { cells.push(Cell { column: @column, row: @row - 1 }) }
  if @column + 1 < longest_side { cells.push(Cell { column: @column + 1, row: @row }) }
  if @row + 1 < longest_side { cells.push(Cell { column: @column, row: @row + 1 }) }
  cells
}

pub type Axis = columns | rows
pub Axis is Json

pub fn Axis.other(self) -> Axis {
  if self is :columns { :rows } else { :columns }
}

// One column, or one row.
pub data Line is Json { axis: Axis, place: Place }

// The cell that's so far along this line, from the top or from the left.
pub fn Line.cell(self, along: Place) -> Cell {
  match @axis {
    :columns => Cell { column: @place, row: along }
    :rows => Cell { column: along, row: @place }
  }
}

// Every grid has room for the largest sheet, so no cell is ever out of its range.
pub type Grid<T> { values: [T; longest_side * longest_side] }

pub fn Grid.filled<T: Copy>(value: T) -> Grid<T> {
  Grid { values: [value; longest_side * longest_side] }
}

pub fn Grid.at<T: Copy>(self, cell: Cell) -> T { @values[cell.row * longest_side + cell.column] }

pub fn Grid.set(edit self, cell: Cell, take value: T) {
  @values[cell.row * longest_side + cell.column] = value
}
