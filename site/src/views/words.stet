// How the page names things. People count rows and columns from 1.
import ../rules/fold { Crease }
import ../rules/grid { Axis, Cell, Line }
import ../rules/sheet { Mark }
import ../rules/tally { Standing, Tally }

table noun(axis: Axis) -> Str {
  :columns => "column"
  :rows    => "row"
}

pub fn line(line: Line) -> Text { "{noun(line.axis)} {line.place + 1}" }

pub fn cell(cell: Cell) -> Text { "Row {cell.row + 1}, column {cell.column + 1}" }

pub fn crease(crease: Crease) -> Text {
  "between {crease.axis.name} {crease.after} and {crease.after + 1}"
}

pub fn holes(count: Int) -> Text { count.with_noun("hole", "holes") }

pub table mark(mark: Mark) -> Str {
  :blank => "whole"
  :kept  => "kept whole"
  :cut   => "cut"
}

table standing_note(standing: Standing) -> Str {
  :open   => ""
  :met    => ", done"
  :broken => ", can't be met"
}

pub fn tally(counted: Line, shown: Tally) -> Text {
  match shown {
    :hidden => "{line(counted)}: not counted"
    :echo(count) => "{line(counted)}: {holes(count)}, if your crease is right"
    :given(count, standing) => "{line(counted)}: {holes(count)}{standing_note(standing)}"
  }
}
