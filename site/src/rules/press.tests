const patio = Creases.flat(9, 7)

// This is just left of row 2, near its bottom.
const miss = Point { x: -80, y: 2900 }

test "a near miss has half a cell to wobble in, and all that's level with its cell" {
  (x, y, has_left) = each(
    (-580, 2900, false),
    (-581, 2900, true),
    (-80, 3400, false),
    (-80, 3401, true),
    (-80, 2000, false),
    (-80, 1999, true),
    (999, 2000, false),
    (0, 3000, true),
  )
  var press = CellPress(miss, patio)
  _ = press.move_to(Point { x, y }, patio)
  expect press.cell == Cell { column: 0, row: 2 } and press.has_left == has_left
}

test "a near miss that leaps along the sheet's side crosses into no cell" {
  var press = CellPress(miss, patio)
  expect press.move_to(Point { x: -80, y: 6500 }, patio).all(square => square.column == -1)
}

test "an arrow's near miss has half an arrow only along the axis that it missed on" {
  (x, y, has_left) = each(
    (77.0, 238.0, false),
    (76.0, 238.0, true),
    (140.0, 200.0, false),
    (141.0, 238.0, true),
    (97.0, 240.0, false),
    (97.0, 241.0, true),
  )

  // The arrow is 40 pixels square, from (100, 200). This is just left of it, near its bottom.
  (across, down) = (Room(97.0, -3.0, 40.0), Room(238.0, 38.0, 40.0))
  var press = ArrowPress { arrow: Crease { axis: :columns, after: 1 }, across, down }
  press.move_to(x, y)
  expect press.has_left == has_left

  // Coming back makes no difference.
  press.move_to(97.0, 238.0)
  expect press.has_left == has_left
}
