import ./rule { Window }

fn starting(first: Int, last: Int, take ranks: List<Size>) -> Block {
  Block { ranks, starts: Window { first, last } }
}

test "with no blocks, the list is the ranking" {
  expect lay_out([], 0).is_empty()
  expect lay_out([], 3) == [0, 1, 2]
}

test "an item moves no further than it has to" {
  expect lay_out([starting(0, 1, [4])], 5) == [0, 4, 1, 2, 3]
  expect lay_out([starting(2, 4, [0])], 5) == [1, 2, 0, 3, 4]
  expect lay_out([starting(1, 3, [2])], 5) == [0, 1, 2, 3, 4]
}

test "a follower goes to its leader, whichever was ranked higher" {
  expect lay_out([starting(0, 3, [3, 0])], 5) == [1, 2, 3, 0, 4]
  expect lay_out([starting(0, 3, [0, 3])], 5) == [0, 3, 1, 2, 4]
}

test "a pair that a pin would split waits until after it" {
  expect lay_out([starting(0, 3, [0, 1]), starting(1, 1, [4])], 5) == [2, 4, 0, 1, 3]
}

test "a pair goes early if there's no room for it later" {
  expect lay_out([starting(0, 3, [3, 4]), starting(3, 3, [0])], 5) == [1, 3, 4, 0, 2]
}

test "items that share a window keep their order" {
  expect lay_out([starting(0, 2, [5]), starting(0, 2, [4])], 6) == [0, 4, 5, 1, 2, 3]
}

test "many items can be buried at the bottom of a long list" {
  order = lay_out(List.filled_by(500, rank => starting(199_500, 199_999, [rank])), 200_000)
  expect order == List.filled_by(200_000, slot => Size((slot + 500) % 200_000))
}
