const patio = Creases.flat(9, 7)

// This is just left of row 2, near its bottom.
const miss = Point { x: -80, y: 2900 }

test "a near miss has half a cell to wobble in, and all that's level with its cell" {
  (x, y, has_left) = each(
    (-580, 2900, false),
    (-581, 2900, true),
    (-80, 3400, false),
    (-80, 3401, true),
    (-80, 2000, false),
    (-80, 1999, true),
    (999, 2000, false),
    (0, 3000, true),
  )
  var press = Press(miss, patio)
  _ = press.move_to(Point { x, y }, patio)
  expect press.cell == Cell { column: 0, row: 2 } and press.has_left == has_left
}

test "a near miss that leaps along the sheet's side crosses into no cell" {
  var press = Press(miss, patio)
  expect press.move_to(Point { x: -80, y: 6500 }, patio).all(square => square.column == -1)
}
