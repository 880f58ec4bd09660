import ./grid { Line }
import ./helpers { cell, picture_of, sheet_of }

test "a snip makes one, two or four holes, by where it is" {
  var sheet = sheet_of([".....", ".....", "....."], across: (2, 0), down: (0, 1))
  sheet.mark(cell(1, 5), :cut)
  sheet.mark(cell(1, 1), :cut)
  sheet.mark(cell(3, 2), :cut)
  expect picture_of(sheet) == ["O..OO", ".OO..", ".OO.."]
  expect sheet.count(Line { axis: :rows, place: 0 }, :cut) == 3
  expect sheet.count(Line { axis: :columns, place: 1 }, :cut) == 2
}
