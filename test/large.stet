// Arranges a million items under a thousand instructions that compete for the top thousand places.

import pins { Action, Instruction }
import random { Rng }

const item_count = 1_000_000
const instruction_count = 1000
const contested_places = 1000

data WrongResult { what: Text }

fn random_instruction(edit rng: Rng) -> Instruction<Int> {
  number = 1 + rng.below(contested_places)
  action: Action<Int> = match rng.below(6) {
    0 => :pin(number)
    1 => :lift(number)
    2 => :lower(number)
    3 => :keep_in_top(number)
    4 => :keep_out_of_top(number)
    else => :after(rng.below(contested_places))
  }

  item = rng.below(if rng.below(2) == 0 { contested_places } else { item_count })
  Instruction { item, action, priority: rng.below(10) }
}

fn main() {
  var rng = random.new(1)
  ranked = List.filled_by(item_count, rank => Int(rank))
  instructions = List.filled_by(instruction_count, _ => random_instruction(edit rng))

  start = Clock.monotonic()
  result = pins.arrange(ranked, instructions)
  honored = result.outcomes.count(outcome => outcome is :honored)
  Console.print("honored {honored} of {instruction_count} in {Clock.monotonic() - start}")

  if result.items.sorted() != ranked { fail WrongResult { what: "the items changed" } }
  for index, item in result.items[..contested_places] {
    if result.explain(item)?.place != index + 1 { fail WrongResult { what: "the place of {item}" } }
  }
}
