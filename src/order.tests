import ./rule { Window }

test "a list that loses, adds or repeats an item is refused" {
  expect Order.checked([0, 1, 2], 3, []) is not none
  expect Order.checked([0, 1], 3, []) is none
  expect Order.checked([0, 1, 3], 3, []) is none
  expect Order.checked([0, 1, 1], 3, []) is none
}

test "a list that breaks a rule or shuffles the other items is refused" {
  rules = [
    Rule { source: 0, rank: 3, demand: :inside(Window { first: 0, last: 1 }) },
    Rule { source: 1, rank: 0, demand: :after(3) },
  ]

  expect Order.checked([1, 3, 0, 2], 4, rules)?.slots == [2, 0, 3, 1]
  expect Order.checked([1, 2, 3, 0], 4, rules) is none
  expect Order.checked([1, 3, 2, 0], 4, rules) is none
  expect Order.checked([2, 3, 0, 1], 4, rules) is none
}
