import ./helpers { picture_of, sheet_of }

// Drags the scissors along a blank strip, from its first cell to past its end.
fn dragged(clues: Clues) -> List<Text> {
  var work = Attempt(clues)
  var drag = Drag(Point { x: 500, y: 500 }, work.sheet(), :scissors)
  drag.mark_first(edit work)
  passed = drag.press.move_to(Point { x: 6500, y: 500 }, work.creases)
  drag.mark_along(edit work, passed, clues)
  picture_of(work.sheet())
}

test "a drag marks as far as the edge, but stops at the mark that solves the sheet" {
  expect dragged(Clues.of(sheet_of(["##OOO"]))) == ["OOOOO"]
  expect dragged(Clues.of(sheet_of(["OOO##"]))) == ["OOO.."]
  expect dragged(Clues.of(sheet_of(["O####"]))) == ["O...."]
}
