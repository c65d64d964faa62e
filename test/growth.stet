// Edits large categories of items in each way, and checks that the time grows only with about the
// square of the number of instructions. Limits are in yardsticks, so they suit any machine.

import pins { Action, Count, Instruction, any_distance }
import random { Rng }

import ./support/timer { Limit, Timer }

const item_count = 5000
const category_size = 500
const max_yardsticks = 40

// A near instruction takes several more searches than an honored one.
const max_yardsticks_with_leeway = 100

// What an editor does to each item of a category.
type Edit = ask(Action<Int>) | pin_every(Size) | group_by(Size) | pair_two | all(List<Edit>)

fn Edit.actions_for(self, at: Size, items: [Int]) -> List<Action<Int>> {
  match self {
    :ask(action) => [action]
    :pin_every(step) => [:pin(1 + at * step)]
    :group_by(size) => if at % size == 0 { [] } else { [:after(items[at - 1])] }
    :pair_two => if at == 1 { [:after(items[0])] } else { [] }
    :all(edits) => edits.flat_map(one => one.actions_for(at, items))
  }
}

fn Edit.instructions_for(self, items: [Int], leeway: Count) -> List<Instruction<Int>> {
  var instructions = List<Instruction<Int>>()
  for at, item in items {
    for action in @actions_for(at, items) {
      instructions.push(Instruction { item, action, leeway })
    }
  }

  instructions
}

// Few of these collide, so the time goes into filling the list.
const roomy_edits: List<Edit> = [
  :ask(:lift(20)),
  :ask(:lower(20)),
  :ask(:keep_in_top(3 * category_size)),
  :ask(:keep_out_of_top(10)),
  :ask(:keep_out_of_top(item_count - 2 * category_size)),
  :group_by(2),
  :group_by(5),
]

const to_top: Edit = :ask(:keep_in_top(category_size))
const to_bottom: Edit = :ask(:keep_out_of_top(item_count - category_size))
const to_middle: Edit = :all([:ask(:keep_out_of_top(10)), :ask(:keep_in_top(category_size + 10))])

// The first of each pair fills the places that the second wants, so the time goes into naming the
// winners. Some add instructions that play no part in the collision.
const crowded_pairs: List<(Edit, Edit)> = [
  (to_top, to_top),
  (to_middle, to_middle),
  (to_bottom, to_bottom),
  (:pin_every(1), to_top),
  (to_top, :pin_every(1)),
  (:all([to_top, to_top]), to_top),
  (:all([to_top, :ask(:lift(5))]), to_top),
  (:all([to_bottom, :ask(:lower(5))]), to_bottom),
  (:all([:pin_every(1), to_top]), to_top),
  (:all([:pin_every(1), :pair_two]), to_top),
  (:all([to_top, :pair_two]), to_top),
  (:all([to_middle, :pair_two]), to_middle),
]

// With any leeway, nearly all of these miss, so the time goes into finding by how much.
const near_pairs: List<(Edit, Edit)> = [
  (:ask(:keep_in_top(10)), :ask(:keep_in_top(10))),
  (:ask(:lower(item_count)), :ask(:lower(item_count))),
  (:ask(:pin(item_count / 2)), :ask(:keep_out_of_top(Int.max_value()))),
  (:pin_every(7), :ask(:lift(item_count))),
  (:pin_every(7), :pin_every(7)),
]

fn pairs_of_edits() -> List<(Edit, Edit)> {
  var pairs = roomy_edits.map(second => (Edit.pin_every(7), second))
  for at, first in roomy_edits {
    for second in roomy_edits[at..] { pairs.push((first, second)) }
  }

  pairs + crowded_pairs
}

fn check_time(edit timer: Timer, first: Edit, second: Edit, leeway: Count, edit rng: Rng) {
  ranked = List.filled_by(item_count, rank => Int(rank))
  var shuffled = copy ranked
  rng.shuffle(edit shuffled)
  instructions = first.instructions_for(shuffled.first_items(category_size), leeway)
    + second.instructions_for(shuffled.last_items(category_size), leeway)

  yardsticks = if leeway == 0 { max_yardsticks } else { max_yardsticks_with_leeway }
  limit: Limit = :yardsticks(yardsticks, shuffled.first_items(category_size))
  _ = timer.arrange("{first} and {second}, with leeway {leeway}", ranked, instructions, limit)
}

fn main() {
  var timer = Timer {}, rng = random.new(1)
  for (first, second) in pairs_of_edits() { check_time(edit timer, first, second, 0, edit rng) }
  for (first, second) in near_pairs {
    check_time(edit timer, first, second, any_distance, edit rng)
  }

  timer.finish()
}
