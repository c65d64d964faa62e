// One instruction for each item of a large category. These fail by reaching a test's limit if the
// work grows too fast.

import pins { Action, Count, Instruction, any_distance }

fn numbers(from: Int, to: Int) -> List<Int> { List.filled_by(to - from, at => from + at) }

fn ask_each(items: [Int], action: Action<Int>, leeway: Count = 0) -> List<Instruction<Int>> {
  items.map(item => Instruction { item, action, leeway })
}

test "two thousand items are kept out of the top ten" {
  result = pins.arrange(numbers(0, 10_000), ask_each(numbers(0, 2000), :keep_out_of_top(10)))
  expect result.items == numbers(2000, 2010) + numbers(0, 2000) + numbers(2010, 10_000)
}

test "a thousand items want the top five hundred places, which are all pinned" {
  pinned = numbers(0, 500).map(item => Instruction { item, action: :pin(item + 1) })
  boosts = ask_each(numbers(1000, 2000), :keep_in_top(500))
  result = pins.arrange(numbers(0, 10_000), pinned + boosts)
  every_pin = first_indexes(500)
  expect result.outcomes[500..].all(outcome => outcome == :yielded(every_pin))
}

// Returns the indexes of the first `count` instructions.
fn first_indexes(count: Size) -> List<Size> { List.filled_by(count, index => Size(index)) }

test "a thousand items are sent to the bottom, with any leeway" {
  burials = ask_each(numbers(0, 1000), :lower(10_000), any_distance)
  result = pins.arrange(numbers(0, 10_000), burials)
  expect result.items == numbers(1000, 10_000) + numbers(0, 1000).reversed()
  expect result.outcomes[0] == :honored
  for at in 1..1000 { expect result.outcomes[at] == :near(at, first_indexes(at)) }
}

test "two thousand items want the top hundred places, with any leeway" {
  set_time_limit(120s)
  boosts = ask_each(numbers(8000, 10_000), :keep_in_top(100), any_distance)
  result = pins.arrange(numbers(0, 10_000), boosts)
  expect result.items == numbers(8000, 10_000) + numbers(0, 8000)
  expect result.outcomes[..100].all(outcome => outcome is :honored)
  for at in 100..2000 {
    expect result.outcomes[at] == :near(at - 99, first_indexes(at))
  }
}
