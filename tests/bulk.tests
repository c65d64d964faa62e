// One instruction for each item of a large category. These fail by reaching a test's limit if the
// work grows too fast.

import pins { Action, Instruction }

fn numbers(from: Int, to: Int) -> List<Int> { List.filled_by(to - from, at => from + at) }

fn ask_each(items: [Int], action: Action<Int>) -> List<Instruction<Int>> {
  items.map(item => Instruction { item, action })
}

test "two thousand items are kept out of the top ten" {
  result = pins.arrange(numbers(0, 10_000), ask_each(numbers(0, 2000), :keep_out_of_top(10)))
  expect result.items == numbers(2000, 2010) + numbers(0, 2000) + numbers(2010, 10_000)
}

test "a thousand items want the top five hundred places, which are all pinned" {
  pinned = numbers(0, 500).map(item => Instruction { item, action: :pin(item + 1) })
  boosts = ask_each(numbers(1000, 2000), :keep_in_top(500))
  result = pins.arrange(numbers(0, 10_000), pinned + boosts)
  every_pin = List.filled_by(500, index => Size(index))
  expect result.outcomes[500..].all(outcome => outcome == :yielded(every_pin))
}
