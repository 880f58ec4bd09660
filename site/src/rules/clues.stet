// What the player is told, and what it takes to explain it.
import json { Json }
import ./fold { Crease, Creases, Fold }
import ./grid { Axis, Length, Line }
import ./pieces { holds_together, is_one_piece }
import ./sheet { Sheet }

// The number of holes in one row or column of the open sheet.
pub data Count is Json { line: Line, holes: Int }

// The player has to be told how many creases there are. Otherwise the same holes, cut one by one
// in a sheet that was never folded, would explain any counts.
pub data Clues is Json {
  width: Length,
  height: Length,
  column_creases: Int,
  row_creases: Int,
  counts: List<Count> = [],
}

// All that there is to tell of a sheet, with a count for every row and column.
pub fn Clues.of(sheet: Sheet) -> Clues {
  creases = sheet.creases
  Clues {
    width: creases.width(),
    height: creases.height(),
    column_creases: creases.columns.crease_count(),
    row_creases: creases.rows.crease_count(),
    counts: (creases.lines(:columns) + creases.lines(:rows)).map(line => Count {
      line,
      holes: sheet.count(line, :cut),
    }),
  }
}

pub fn Clues.crease_count(self, axis: Axis) -> Int {
  if axis is :columns { @column_creases } else { @row_creases }
}

pub fn Clues.length(self, axis: Axis) -> Length {
  if axis is :columns { @width } else { @height }
}

// There's an arrow wherever the sheet could be folded, which is never in half.
pub fn Clues.has_arrow(self, crease: Crease) -> Bool {
  length = @length(crease.axis)
  @crease_count(crease.axis) > 0 and 0 < crease.after < length and 2 * crease.after != length
}

// Those under the sheet come first, and then the lowest numbers.
pub fn Clues.arrows(self) -> List<Crease> {
  claim every crease: Crease { result.has(crease) == @has_arrow(crease) }

  across = List.filled_by(@width, after => Crease { axis: :columns, after })
  down = List.filled_by(@height, after => Crease { axis: :rows, after })
  (across + down).filter(crease => @has_arrow(crease))
}

// Whether a sheet is of the right size, and has the right number of creases each way.
pub fn Clues.allow(self, creases: Creases) -> Bool {
  creases.width() == @width
    and creases.height() == @height
    and creases.columns.crease_count() == @column_creases
    and creases.rows.crease_count() == @row_creases
}

pub fn Clues.possible_creases(self) -> List<Creases> {
  claim every creases: Creases { result.has(creases) == @allow(creases) }

  var found = List<Creases>()
  across = Fold.every_way(@width, @column_creases)
  down = Fold.every_way(@height, @row_creases)
  for done, columns in across {
    invariant every creases: Creases {
      found.has(creases) == (across[..done].has(creases.columns) and down.has(creases.rows))
    }

    found.append(down.map(rows => Creases { columns, rows }))
  }

  found
}

// The rules of the puzzle. Stacked cells aren't mentioned, since they match on every Sheet.
pub spec fn explains(sheet: Sheet, clues: Clues) -> Bool {
  clues.allow(sheet.creases)
    and (every count in clues.counts { sheet.count(count.line, :cut) == count.holes })
    and holds_together(sheet)
}

pub fn Clues.are_met_by(self, sheet: Sheet) -> Bool {
  claim result == explains(sheet, self)

  @allow(sheet.creases)
    and @counts.all(count => sheet.count(count.line, :cut) == count.holes)
    and is_one_piece(sheet)
}
