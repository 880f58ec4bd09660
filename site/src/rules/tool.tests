import ./fold { Creases, Fold }

const corner = Cell { column: 0, row: 0 }
const crease = Crease { axis: :columns, after: 2 }

// The crease lays column 3 on column 0, so the hole is in the corner too.
const snipped = Attempt {
  creases: Creases { columns: Fold { length: 7, near: 2 }, rows: Fold { length: 5 } },
  cuts: [Cell { column: 3, row: 0 }],
}

test "a hold on a hole dots it with Cut in hand, and mends it with Keep" {
  expect after_hold(snipped, :cell(corner), :scissors)
    == Attempt { creases: snipped.creases, keeps: [corner] }
  expect after_hold(snipped, :cell(corner), :pencil) == Attempt { creases: snipped.creases }
}

test "a hold on a crease crosses it out, with either tool in hand" (in_hand: Tool) {
  expect after_hold(snipped, :arrow(crease), in_hand)
    == Attempt { creases: Creases.flat(7, 5), cuts: snipped.cuts, crosses: [crease] }
}
