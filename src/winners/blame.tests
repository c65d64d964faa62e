// No outcome shows these shortcuts, only the time that blaming many items takes.

import ../packing
import ../rows { inside, others_and_last, rules_of }
import ../rule { Demand }
import ../trial

// The last row is the loser, in a list of ten.
fn suspects_for_last(rows: [(Size, Demand)]) -> List<Size> {
  (suspects, loser) = others_and_last(rows)
  without_idle(loser, suspects, 10).map(rule => rule.source)
}

test "of two rules that each keep an item in a full stretch, the weaker is idle" {
  expect suspects_for_last([5, 5, 6, 6, 7].map(rank => (Size(rank), inside(0, 1)))) == [0, 2]
}

test "it can take a rule for each end of the stretch" {
  rows: List<(Size, Demand)> = [(5, inside(3, 9)), (5, inside(0, 8)), (5, inside(0, 3))]
  expect suspects_for_last(rows + [(6, inside(3, 3))]) == [0, 2]
}

fn needed_with_first(rows: [(Size, Demand)]) -> List<Size> {
  rules = rules_of(rows)
  blocks = block.join(rules[1..], 10)
  :fits(spots) = packing.pack(block.pieces_of(blocks), 0) else panic("the first rule is needed")
  also_needed(rules[0], rules[1..], trial.Placement { blocks, spots }, 10).sorted()
}

test "one pin that's needed shows that the others in a full window are" {
  expect needed_with_first([
    (5, inside(1, 1)),
    (6, inside(0, 0)),
    (7, inside(2, 2)),
    (8, inside(0, 2)),
  ]) == [1, 2, 3]
}

test "a rule isn't shown to be needed if another does its job" {
  expect needed_with_first([5, 6, 6, 7].map(rank => (Size(rank), inside(0, 1)))) == [3]
}

test "an item that has a follower doesn't take the stray's slot" {
  expect needed_with_first([
    (5, inside(0, 2)),
    (6, inside(0, 1)),
    (7, :after(6)),
    (8, inside(0, 2)),
  ]) == [3]
}
