fn inside(rank: Size, first: Int, last: Int) -> Rule {
  Rule { source: 0, rank, demand: :inside(Window { first, last }) }
}

fn after(rank: Size, leader: Size) -> Rule { Rule { source: 0, rank, demand: :after(leader) } }

test "a series becomes one block, which has to end inside the list" {
  expect join([after(1, 4), after(4, 7), after(1, 4)], 10)
    == [Block { ranks: [7, 4, 1], starts: Window { first: 0, last: 7 } }]
}

test "each item's windows limit where its block starts" {
  expect join([inside(1, 0, 5), after(1, 4), inside(4, 2, 9), inside(1, 0, 8)], 10)
    == [Block { ranks: [4, 1], starts: Window { first: 2, last: 4 } }]
}

test "an item has one leader and one follower" {
  expect join([after(1, 2), after(1, 3)], 5) fails Clash { ranks: [1] }
  expect join([after(1, 3), after(2, 3)], 5) fails Clash { ranks: [1, 2] }
}

test "a ring clashes" {
  expect join([after(1, 1)], 5) fails Clash { ranks: [1] }
  expect join([after(1, 2), after(2, 1), inside(3, 0, 0)], 5) fails Clash { ranks: [1, 2] }
}

test "a block with nowhere to start clashes" {
  expect join([inside(1, 0, 1), inside(1, 2, 4)], 5) fails Clash { ranks: [1] }
  expect join([inside(1, 0, 0), after(1, 2)], 5) fails Clash { ranks: [2, 1] }
}
