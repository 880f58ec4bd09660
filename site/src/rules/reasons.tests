import random
import ./crease_model
import ./level { Level }
import ./setter { set_puzzle }

fn after(columns: Int) -> Crease { Crease { axis: :columns, after: columns } }

test "a Plaza folds 90 ways" {
  clues = set_puzzle(:plaza, 1).clues
  expect foldings_left([], clues).size == 90 and crease_model.foldings([], clues).size == 90
}

test "a crease loses its last partner when that's crossed out" {
  clues = set_puzzle(:plaza, 1).clues
  expect reason_against(after(4), [], clues) is :clash(_, _)
  expect reason_against(after(12), [after(1)], clues) is :trial
  expect reason_against(after(12), [after(1), after(2)], clues)
    == :no_partner([1, 2, 3, 4, 5].map(after))
}

test "with any crosses, each arrow's reason and the foldings that are left are the model's" {
  set_time_limit(120s)
  number = each(1..=10)
  clues = set_puzzle(each(Level.all), number).clues
  expect clues.arrows() == crease_model.all_arrows(clues)
  var rng = random.new(number)
  for tenths in 0..10 {
    crosses = clues.arrows().filter(_ => rng.below(10) < tenths)
    left = foldings_left(crosses, clues).map(creases => creases.list())
    expected = crease_model.foldings(crosses, clues)
    expect left.size == expected.size and expected.all(folding => left.has(folding))
    for arrow in clues.arrows() {
      reason = reason_against(arrow, crosses, clues)
      expect rank(reason) == crease_model.reason_number(arrow, crosses, clues)
      match reason {
        :clash(one, other) => {
          expect (Int(one.line.place), Int(other.line.place))
            == crease_model.clashes(arrow, clues)[0]
        }
        :no_partner(opposite) => expect opposite == crease_model.partners(arrow, clues)
        :trial => {}
      }
    }
  }
}
