import ./rows { inside, rules_of }

// The rows are strongest first, for a list of ten.
fn losers(rows: [(Size, Demand)]) -> List<(Size, List<Size>)> {
  settle(rules_of(rows), 10).verdicts.filter_map((loser, verdict) => {
    if verdict is :lost(winners) { (loser, winners) } else { none }
  })
}

test "a stronger rule makes room for a weaker one if it can" {
  expect losers([(5, inside(0, 1)), (6, inside(0, 0))]).is_empty()
}

test "a rule yields to all that it takes to shut it out, and to no others" {
  expect losers([(5, inside(0, 1)), (5, inside(0, 7)), (6, inside(0, 1)), (7, inside(1, 1))])
    == [(3, [0, 2])]
}

test "a rule that has yielded stands in nobody's way" {
  expect losers([(5, inside(0, 0)), (5, inside(1, 1)), (6, inside(1, 1))]) == [(1, [0])]
}

test "the weakest link of a ring yields" {
  expect losers([(1, :after(2)), (2, :after(3)), (3, :after(1))]) == [(2, [0, 1])]
}

test "a rule that no list could meet yields to none" {
  expect losers([(1, inside(0, 0)), (1, inside(10, 10)), (1, :after(1))]) == [(1, []), (2, [])]
}

test "a rule yields to every item that shares a full window, but to none of them twice" {
  expect losers([5, 5, 6, 7, 7, 8].map(rank => (Size(rank), inside(0, 2)))) == [(5, [0, 2, 3])]
}
