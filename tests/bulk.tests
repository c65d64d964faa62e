// One instruction for each item of a large category. These fail by reaching a test's limit if the
// work grows too fast.

import pins { Action, Count, Instruction, any_distance }
import random

fn numbers(from: Int, to: Int) -> List<Int> { List.filled_by(to - from, at => from + at) }

fn ask_each(items: [Int], action: Action<Int>, leeway: Count = 0) -> List<Instruction<Int>> {
  items.map(item => Instruction { item, action, leeway })
}

test "two thousand items are kept out of the top ten" {
  result = pins.arrange(numbers(0, 10_000), ask_each(numbers(0, 2000), :keep_out_of_top(10)))
  expect result.items == numbers(2000, 2010) + numbers(0, 2000) + numbers(2010, 10_000)
}

test "a thousand items want the top five hundred places, which are all pinned" {
  pinned = numbers(0, 500).map(item => Instruction { item, action: :pin(item + 1) })
  boosts = ask_each(numbers(1000, 2000), :keep_in_top(500))
  result = pins.arrange(numbers(0, 10_000), pinned + boosts)
  every_pin = first_indexes(500)
  expect result.outcomes[500..].all(outcome => outcome == :yielded(every_pin))
}

// Returns the indexes of the first `count` instructions.
fn first_indexes(count: Size) -> List<Size> { List.filled_by(count, index => Size(index)) }

test "a thousand items are sent to the bottom, with any leeway" {
  burials = ask_each(numbers(0, 1000), :lower(10_000), any_distance)
  result = pins.arrange(numbers(0, 10_000), burials)
  expect result.items == numbers(1000, 10_000) + numbers(0, 1000).reversed()
  expect result.outcomes[0] == :honored
  for at in 1..1000 { expect result.outcomes[at] == :near(at, first_indexes(at)) }
}

test "two thousand items want the top hundred places, with any leeway" {
  set_time_limit(120s)
  boosts = ask_each(numbers(8000, 10_000), :keep_in_top(100), any_distance)
  result = pins.arrange(numbers(0, 10_000), boosts)
  expect result.items == numbers(8000, 10_000) + numbers(0, 8000)
  expect result.outcomes[..100].all(outcome => outcome is :honored)
  for at in 100..2000 {
    expect result.outcomes[at] == :near(at - 99, first_indexes(at))
  }
}

test "five hundred near pins for one place land below and above it in turn" {
  rivals = ask_each(numbers(0, 501), :pin(5000), any_distance)
  result = pins.arrange(numbers(0, 10_000), rivals)
  above = numbers(1, 251).reversed().map(miss => 2 * miss)
  below = numbers(1, 251).map(miss => 2 * miss - 1)
  expect result.items == numbers(501, 5250) + above + [0] + below + numbers(5250, 10_000)
}

// This draw takes thirty times as long unless the layout is told which pins land above.
test "sixty groups find room between four hundred pins with leeway" {
  set_time_limit(10s)
  var rng = random.new(106), unused = numbers(0, 10_000), instructions = List<Instruction<Int>>()
  rng.shuffle(edit unused)
  for _ in 0..400 {
    item = next_item(edit unused)
    action: Action<Int> = :pin(9401 + 3 * rng.below(200))
    instructions.push(Instruction { item, action, priority: rng.below(5) - 5, leeway: 1 })
    if rng.below(400) < 30 { instructions.append(followers(item, 1, edit unused)) }
  }

  for _ in 0..60 {
    item = next_item(edit unused)
    instructions.append(followers(item, 1 + rng.below(3), edit unused))
  }

  result = pins.arrange(numbers(0, 10_000), instructions)
  expect result.outcomes.count(outcome => outcome is :near(_, _)) == 176
}

fn next_item(edit unused: List<Int>) -> Int { unused.pop() else panic("there are items to spare") }

fn followers(leader: Int, count: Size, edit unused: List<Int>) -> List<Instruction<Int>> {
  group = [leader] + List.filled_by(count, _ => next_item(edit unused))
  List.filled_by(count, at => Instruction { item: group[at + 1], action: :after(group[at]) })
}
