// Edits large categories of items in each way, and checks that the time grows only with about the
// square of the number of instructions. Limits are in yardsticks, so they suit any machine.

import pins { Action, Instruction }
import random

const item_count = 5000
const category_size = 500
const max_yardsticks = 40

// What an editor does to each item of a category.
type Edit = ask(List<Action<Int>>) | pin_every(Size) | group_by(Size)

data TooSlow { edits: List<Text> }

fn Edit.instructions_for(self, items: [Int]) -> List<Instruction<Int>> {
  var instructions = List<Instruction<Int>>()
  for at, item in items {
    actions: List<Action<Int>> = match self {
      :ask(asked) => asked
      :pin_every(step) => [:pin(1 + at * step)]
      :group_by(size) => if at % size == 0 { [] } else { [:after(items[at - 1])] }
    }

    for action in actions { instructions.push(Instruction { item, action }) }
  }

  instructions
}

// Few of these collide, so the time goes into filling the list.
const roomy_edits: List<Edit> = [
  :ask([:lift(20)]),
  :ask([:lower(20)]),
  :ask([:keep_in_top(3 * category_size)]),
  :ask([:keep_out_of_top(10)]),
  :ask([:keep_out_of_top(item_count - 2 * category_size)]),
  :group_by(2),
  :group_by(5),
]

fn pairs_of_edits() -> List<(Edit, Edit)> {
  var pairs = roomy_edits.map(second => (Edit.pin_every(7), second))
  for at, first in roomy_edits {
    for second in roomy_edits[at..] { pairs.push((first, second)) }
  }

  pairs
}

// The time to index a category sixteen times for each of its items.
fn measure_yardstick(category: [Int]) -> Duration {
  start = Clock.monotonic()
  for _ in 0..16 * category.size {
    if Set.of(category).size != category.size { panic("the items are distinct") }
  }

  Clock.monotonic() - start
}

fn main() {
  ranked = List.filled_by(item_count, rank => Int(rank))
  var shuffled = copy ranked, rng = random.new(1), too_slow = List<Text>()
  for (first, second) in pairs_of_edits() {
    rng.shuffle(edit shuffled)
    instructions = first.instructions_for(shuffled.first_items(category_size))
      + second.instructions_for(shuffled.last_items(category_size))

    limit = measure_yardstick(shuffled.first_items(category_size)) * max_yardsticks
    start = Clock.monotonic()
    _ = pins.arrange(ranked, instructions)
    took = Clock.monotonic() - start
    Console.print("{took.ms()} of {limit.ms()} ms: {first} and {second}")
    if took > limit { too_slow.push("{first} and {second}") }
  }

  if not too_slow.is_empty() { fail TooSlow { edits: too_slow } }
}
