// One instruction for each item of a large category. These fail by reaching a test's limit if the
// work grows too fast.

import pins { Action, Instruction, any_distance }
import random

import ../test/support/series { ask_each, indexes, numbers, tie_together }

test "two thousand items are kept out of the top ten" {
  result = pins.arrange(numbers(0, 9999), ask_each(numbers(0, 1999), _ => :keep_out_of_top(10)))
  expect result.items == numbers(2000, 2009) + numbers(0, 1999) + numbers(2010, 9999)
}

test "a thousand items want the top five hundred places, which are all pinned" {
  pinned = ask_each(numbers(0, 499), at => :pin(at + 1))
  boosts = ask_each(numbers(1000, 1999), _ => :keep_in_top(500))
  result = pins.arrange(numbers(0, 9999), pinned + boosts)
  every_pin = indexes(0, 499)
  expect result.outcomes[500..].all(outcome => outcome == :yielded(every_pin))
}

test "a thousand items are sent to the bottom, with any leeway" {
  burials = ask_each(numbers(0, 999), _ => :lower(10_000), 0, any_distance)
  result = pins.arrange(numbers(0, 9999), burials)
  expect result.items == numbers(1000, 9999) + numbers(0, 999).reversed()
  expect result.outcomes[0] == :honored
  for at in 1..1000 { expect result.outcomes[at] == :near(at, indexes(0, at - 1)) }
}

test "two thousand items want the top hundred places, with any leeway" {
  set_time_limit(120s)
  boosts = ask_each(numbers(8000, 9999), _ => :keep_in_top(100), 0, any_distance)
  result = pins.arrange(numbers(0, 9999), boosts)
  expect result.items == numbers(8000, 9999) + numbers(0, 7999)
  expect result.outcomes[..100].all(outcome => outcome is :honored)
  for at in 100..2000 {
    expect result.outcomes[at] == :near(at - 99, indexes(0, at - 1))
  }
}

test "five hundred near pins for one place land below and above it in turn" {
  rivals = ask_each(numbers(0, 500), _ => :pin(5000), 0, any_distance)
  result = pins.arrange(numbers(0, 9999), rivals)
  above = numbers(1, 250).reversed().map(miss => 2 * miss)
  below = numbers(1, 250).map(miss => 2 * miss - 1)
  expect result.items == numbers(501, 5249) + above + [0] + below + numbers(5250, 9999)
}

// This draw takes thirty times as long unless the layout is told which pins land above.
test "sixty groups find room between four hundred pins with leeway" {
  set_time_limit(10s)
  var rng = random.new(106), unused = numbers(0, 9999), instructions = List<Instruction<Int>>()
  rng.shuffle(edit unused)
  for _ in 0..400 {
    item = next_item(edit unused)
    action: Action<Int> = :pin(9401 + 3 * rng.below(200))
    instructions.push(Instruction { item, action, priority: rng.below(5) - 5, leeway: 1 })
    if rng.below(400) < 30 { instructions.append(followers(item, 1, edit unused)) }
  }

  for _ in 0..60 {
    item = next_item(edit unused)
    instructions.append(followers(item, 1 + rng.below(3), edit unused))
  }

  result = pins.arrange(numbers(0, 9999), instructions)
  expect result.outcomes.count(outcome => outcome is :near(_, _)) == 176
}

fn next_item(edit unused: List<Int>) -> Int { unused.pop() else panic("there are items to spare") }

fn followers(leader: Int, count: Size, edit unused: List<Int>) -> List<Instruction<Int>> {
  tie_together([leader] + List.filled_by(count, _ => next_item(edit unused)), priority: 0)
}
