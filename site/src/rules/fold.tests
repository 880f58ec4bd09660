import ./grid { Cell, Length }

test "each flap lands on the columns beside its crease, in reverse" {
  fold = Fold { length: 11, near: 2, far: 3 }
  expect fold.creases() == [2, 8]
  expect List.filled_by(11, column => Int(fold.landing(column)))
    == [3, 2, 2, 3, 4, 5, 6, 7, 7, 6, 5]
}

test "one crease can go anywhere but the middle" {
  expect Fold.every_way(7, 1).flat_map(fold => fold.creases()).sorted() == [1, 2, 3, 4, 5, 6]
  expect Fold.every_way(6, 1).flat_map(fold => fold.creases()).sorted() == [1, 2, 4, 5]
}

test "two creases never let their flaps overlap" {
  expect Fold.every_way(7, 2).map(fold => fold.creases()) == [[1, 6], [1, 5], [2, 6]]
}

fn every_fold(length: Length) -> List<Fold> {
  [0, 1, 2].flat_map(count => Fold.every_way(length, count))
}

test "however the largest sheet is folded, a snip makes one, two or four holes" {
  for columns in every_fold(13) {
    for rows in every_fold(9) {
      creases = Creases { columns, rows }
      var holes = Map<Cell, Int>()
      for cell in creases.cells() { holes.get_or_insert(creases.landing(cell), 0) += 1 }
      for cell in creases.cells() {
        expect holes.get(creases.landing(cell)) == creases.layers(cell)
        expect creases.layers(cell) is 1 | 2 | 4
      }
    }
  }
}

test "a new crease replaces the old one if there's only meant to be one" {
  expect Fold { length: 7, near: 1 }.toggled(5, 1).creases() == [5]
  expect Fold { length: 7, near: 1 }.toggled(1, 1).creases() == []
  expect Fold { length: 7 }.toggled(3, 0).creases() == []
}

test "a second crease joins the first unless their flaps would overlap" {
  fold = Fold { length: 11, near: 3 }
  expect fold.toggled(9, 2).creases() == [3, 9]
  expect fold.toggled(8, 2).creases() == [8]
  expect fold.toggled(9, 2).toggled(2, 2).creases() == [2, 9]
  expect fold.toggled(9, 2).toggled(9, 2).creases() == [3]
}
