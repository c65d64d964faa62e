// What the spec promises about pins, in terms of the final list. These follow from the claims of
// `arrange`, and would stop doing so if those let it refuse a pin without good cause.

import ./pins { Arrangement, Instruction, Place }
import ./src/instruction { is_stronger, no_list_meets }

// A pinned item gets its place, unless a stronger honored instruction names it, or names the item
// that got the place.
pub proof fn pin_loses_only_to_stronger(
  ranked: [Text],
  instructions: [Instruction<Text>],
  at: Size,
  place: Place,
) {
  require at < instructions.size
    and instructions[at].action == :pin(place)
    and ranked.has(instructions[at].item)
  require place <= ranked.size

  spec pinned = instructions[at].item
  claim if pins.arrange(ranked, instructions) returns arranged {
    arranged.items[place - 1] == pinned or any other, rival in instructions {
      is_stronger(other, at, instructions)
        and arranged.outcomes[other] is :honored
        and (rival.names(pinned) or rival.names(arranged.items[place - 1]))
    }
  }

  // Otherwise swapping those two items would meet the pin along with all that it yielded to.
  if pins.arrange(ranked, instructions) returns arranged {
    prove arranged.items.size == ranked.size and arranged.items.all_distinct(item => item)
    prove arranged.items.has(pinned)
    now = arranged.items.find(pinned) else 0
    swap_moves_only_two(arranged.items, now, place - 1, ranked)
    swapped = arranged.items.swapped(now, place - 1)
    prove is_permutation(swapped, ranked)
    prove instructions[at].is_true_of(swapped, ranked)
    if arranged.outcomes[at] is :yielded(winners) {
      list_breaks_a_winner(swapped, at, winners, instructions, ranked)
    } else if arranged.outcomes[at] is :impossible {
      list_breaks_a_winner(swapped, at, [], instructions, ranked)
    } else {
      prove arranged.outcomes[at] is :honored
      prove arranged.items[place - 1] == pinned
    }
  }
}

// Of two pins for one place, the lower priority is honored only if a third honored instruction,
// whose priority is at least the higher one's, names one of their items.
pub proof fn higher_priority_pin_wins(
  ranked: [Text],
  instructions: [Instruction<Text>],
  high: Size,
  low: Size,
) {
  require high < instructions.size, low < instructions.size
  require instructions[high].priority > instructions[low].priority
  require instructions[high].action is :pin(_),
    instructions[high].action == instructions[low].action
  require ranked.has(instructions[high].item), instructions[high].item != instructions[low].item
  claim if pins.arrange(ranked, instructions) returns arranged
      and arranged.outcomes[low] is :honored {
    any other, rival in instructions {
      rival.priority >= instructions[high].priority
        and arranged.outcomes[other] is :honored
        and other != high
        and (rival.names(instructions[high].item) or rival.names(instructions[low].item))
    }
  }

  if instructions[high].action is :pin(place) and place <= ranked.size {
    pin_loses_only_to_stronger(ranked, instructions, high, place)
  }
}

proof fn list_breaks_a_winner(
  list: [Text],
  loser: Size,
  winners: [Size],
  instructions: [Instruction<Text>],
  ranked: [Text],
) {
  require no_list_meets(loser, winners, instructions, ranked), is_permutation(list, ranked)
  require list.size <= Size.max_items(),
    loser < instructions.size and instructions[loser].is_true_of(list, ranked)
  claim any at, each in instructions { winners.has(at) and not each.is_true_of(list, ranked) }
}

proof fn swap_moves_only_two(list: [Text], one: Size, other: Size, ranked: [Text]) {
  require one < list.size, other < list.size, list.all_distinct(item => item)

  spec swapped = list.swapped(one, other)
  claim is_permutation(swapped, list), swapped.find(list[one]) == other
  claim every each: Instruction<Text> {
    if each.is_true_of(list, ranked) {
      each.names(list[one]) or each.names(list[other]) or each.is_true_of(swapped, ranked)
    }
  }
}
