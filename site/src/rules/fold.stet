// How a sheet is folded. Any of its four edges may be turned in as a flap, and opposite flaps never
// meet. So no fold is in half, and the paper is always one, two or four layers thick.
import json { Json }
import ./grid { Axis, Cell, Length, Line, Place }

part proofs/fold

// The folds in one direction. `near` is the width of the flap at the left or the top, and `far` of
// the one at the right or the bottom. A width of 0 means that the edge isn't folded.
pub data Fold is Json { length: Length, near: Place = 0, far: Place = 0 }
  where 2 * (near + far) < length

// Each crease is given as the number of cells before it.
pub fn Fold.creases(self) -> List<Int> {
  claim every after: Int { result.has(after) == @has_crease(after) }
  claim result.size == @crease_count()

  [@near, @length - @far].filter(crease => 0 < crease < @length)
}

pub fn Fold.has_crease(self, after: Int) -> Bool {
  (@near > 0 and after == @near) or (@far > 0 and after == @length - @far)
}

pub fn Fold.crease_count(self) -> Int { Int(@near > 0) + Int(@far > 0) }

// Where a row or a column lies once the flaps are turned in.
pub fn Fold.landing(self, place: Place) -> Place {
  // Nothing sticks out past a crease.
  claim if place < @length { @near <= result < @length - @far }

  if place < @near { return 2 * @near - 1 - place }
  if @length - @far <= place < @length { return 2 * (@length - @far) - 1 - place }
  place
}

// Whether a row or a column is in a flap, or under one.
pub fn Fold.is_doubled(self, place: Place) -> Bool {
  place < 2 * @near or place >= @length - 2 * @far
}

// Smooths out the crease after so many cells, or else makes one there. A new crease takes the place
// of any that would overlap it, or that would make more than `most`.
pub fn Fold.toggled(self, after: Place, most: Int) -> Fold {
  claim result.length == @length
  claim if @crease_count() <= most { result.crease_count() <= most }

  // It works anywhere but at an edge or in the middle, and never makes a crease somewhere else.
  claim if most >= 1 and 0 < after < @length and 2 * after != @length {
    result.has_crease(after) != @has_crease(after)
  } else {
    result == self
  }

  claim every other: Int {
    if other != after and result.has_crease(other) { @has_crease(other) }
  }

  // Another crease only goes if it can't stay beside a new one.
  claim every other: Int {
    if other != after and @has_crease(other) and not result.has_crease(other) {
      not @has_crease(after) and every fold: Fold {
        not (fold.length == @length
          and fold.crease_count() <= most
          and fold.has_crease(after)
          and fold.has_crease(other))
      }
    }
  }

  if most < 1 or after == 0 or after >= @length or 2 * after == @length { return self }
  if after == @near { return Fold { ..self, near: 0 } }
  if after == @length - @far { return Fold { ..self, far: 0 } }

  is_near = 2 * after < @length
  flap = if is_near { after } else { @length - after }
  opposite = if is_near { @far } else { @near }
  kept = if most >= 2 and 2 * (flap + opposite) < @length { opposite } else { 0 }
  if is_near {
    Fold { ..self, near: flap, far: kept }
  } else {
    Fold { ..self, near: kept, far: flap }
  }
}

// Every way to fold a side that has this many creases.
pub fn Fold.every_way(length: Length, crease_count: Int) -> List<Fold> {
  claim every fold: Fold {
    result.has(fold) == (fold.length == length and fold.crease_count() == crease_count)
  }

  var folds = List<Fold>()
  for near in 0..length {
    for far in 0..length {
      if 2 * (near + far) >= length { continue }
      fold = Fold { length, near, far }
      if fold.crease_count() == crease_count { folds.push(fold) }
    }
  }

  folds
}

// One crease, with `after` columns or rows before it.
pub data Crease is Json { axis: Axis, after: Place }

// All the creases of one sheet. The creases in `columns` run down it, between its columns.
pub data Creases is Json { columns: Fold, rows: Fold }

pub fn Creases.flat(width: Length, height: Length) -> Creases {
  Creases { columns: Fold { length: width }, rows: Fold { length: height } }
}

pub fn Creases.of(self, axis: Axis) -> Fold {
  if axis is :columns { @columns } else { @rows }
}

pub fn Creases.has_crease(self, crease: Crease) -> Bool {
  @of(crease.axis).has_crease(crease.after)
}

pub fn Creases.list(self) -> List<Crease> {
  claim every crease: Crease { result.has(crease) == @has_crease(crease) }

  @columns.creases().map(after => Crease { axis: :columns, after: Place(after) })
    + @rows.creases().map(after => Crease { axis: :rows, after: Place(after) })
}

pub fn Creases.without(self, crease: Crease) -> Creases {
  if not @list().has(crease) { return self }
  fold = @of(crease.axis).toggled(crease.after, 2)
  if crease.axis is :columns {
    Creases { ..self, columns: fold }
  } else {
    Creases { ..self, rows: fold }
  }
}

pub fn Creases.width(self) -> Length { @columns.length }

pub fn Creases.height(self) -> Length { @rows.length }

pub fn Creases.has(self, cell: Cell) -> Bool { cell.column < @width() and cell.row < @height() }

// The sheet's cells, in reading order.
pub fn Creases.cells(self) -> List<Cell> {
  claim every cell: Cell { result.has(cell) == @has(cell) }
  claim result.all_distinct(cell => cell)

  var cells = List<Cell>()
  for row in 0..@height() {
    for column in 0..@width() {
      invariant every cell: Cell {
        cells.has(cell)
          == (cell.column < @width()
            and (cell.row < row or (cell.row == row and cell.column < column)))
      }

      cells.push(Cell { column, row })
    }
  }

  cells
}

pub fn Creases.lines(self, axis: Axis) -> List<Line> {
  List.filled_by(@of(axis).length, place => Line { axis, place })
}

// Where a cell lies in the folded packet. Cells that land in one place are on top of one another.
pub fn Creases.landing(self, cell: Cell) -> Cell {
  Cell { column: @columns.landing(cell.column), row: @rows.landing(cell.row) }
}

// The cells that stay where they are, one at the bottom of each stack.
pub fn Creases.packet(self) -> List<Cell> { @cells().filter(cell => @landing(cell) == cell) }

pub fn Creases.are_stacked(self, one: Cell, other: Cell) -> Bool {
  @landing(one) == @landing(other)
}

pub fn Creases.are_lines_stacked(self, one: Line, other: Line) -> Bool {
  fold = @of(one.axis)
  one.axis == other.axis and fold.landing(one.place) == fold.landing(other.place)
}

// How many holes a snip through this cell makes.
pub fn Creases.layers(self, cell: Cell) -> Int {
  claim result is 1 | 2 | 4

  across = if @columns.is_doubled(cell.column) { 2 } else { 1 }
  down = if @rows.is_doubled(cell.row) { 2 } else { 1 }
  across * down
}

// Two rows or columns are one and the same, or are mirror images in a crease.
spec fn are_twins(fold: Fold, one: Place, other: Place) -> Bool {
  one == other
    or one + other + 1 == 2 * fold.near
    or one + other + 1 == 2 * (fold.length - fold.far)
}

pub proof fn stacking_is_mirroring(creases: Creases, one: Cell, other: Cell) {
  require creases.has(one), creases.has(other)
  claim creases.are_stacked(one, other)
    == (are_twins(creases.columns, one.column, other.column)
      and are_twins(creases.rows, one.row, other.row))
}

pub proof fn layers_count_the_stack(creases: Creases, cell: Cell) {
  require creases.has(cell)
  claim creases.cells().count(other => creases.are_stacked(cell, other)) == creases.layers(cell)

  stack_within(creases, cell, creases.cells())
}

// A sheet that has all the creases of another, and no more, is folded in the same way.
pub proof fn creases_settle_the_folding(made: Creases, wanted: Creases) {
  require made.width() == wanted.width(), made.height() == wanted.height()
  require made.columns.crease_count() <= wanted.columns.crease_count()
  require made.rows.crease_count() <= wanted.rows.crease_count()
  require every crease: Crease {
    if wanted.has_crease(crease) { made.has_crease(crease) }
  }

  claim made == wanted

  flaps_follow_creases(made, wanted, :columns)
  flaps_follow_creases(made, wanted, :rows)
}

pub proof fn same_creases_fold_alike(one: Creases, other: Creases) {
  require every crease: Crease { one.has_crease(crease) == other.has_crease(crease) }
  claim if one.width() == other.width() and one.height() == other.height() { one == other }

  if one.width() == other.width() and one.height() == other.height() {
    flaps_follow_creases(one, other, :columns)
    flaps_follow_creases(one, other, :rows)
    flaps_follow_creases(other, one, :columns)
    flaps_follow_creases(other, one, :rows)
  }
}
