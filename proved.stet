// What's promised about pins and priorities. These follow from the claims of `arrange`, and would
// stop doing so if those let it refuse an instruction without good cause.

part src/proofs/proved

import ./pins { Arrangement, Instruction, Outcome, Place }
import ./src/instruction { binds, breaks_a_winner, is_stronger, miss_of, no_list_gets_within }

// A pinned item gets its place, unless a stronger honored or near instruction names it, or names
// the item that got the place.
pub proof fn pin_loses_only_to_stronger(
  ranked: [Text],
  instructions: [Instruction<Text>],
  at: Size,
  place: Place,
) {
  require at < instructions.size
    and instructions[at].action == :pin(place)
    and ranked.has(instructions[at].item)
  require place <= ranked.size

  spec pinned = instructions[at].item
  claim if pins.arrange(ranked, instructions) returns arranged {
    arranged.items[place - 1] == pinned or any other, rival in instructions {
      is_stronger(other, at, instructions)
        and binds(arranged.outcomes[other])
        and (rival.names(pinned) or rival.names(arranged.items[place - 1]))
    }
  }

  // Otherwise swapping those two items would meet the pin along with all that held it back.
  if pins.arrange(ranked, instructions) returns arranged {
    prove arranged.items.size == ranked.size and arranged.items.all_distinct(item => item)
    prove arranged.items.has(pinned)
    now = arranged.items.find(pinned) else 0
    swap_moves_only_two(arranged.items, now, place - 1, ranked)
    swapped = arranged.items.swapped(now, place - 1)
    prove is_permutation(swapped, ranked)
    prove instructions[at].is_true_of(swapped, ranked)
    leeway = instructions[at].leeway
    if arranged.outcomes[at] is :near(miss, winners) {
      list_breaks_a_winner(swapped, miss - 1, at, winners, arranged.outcomes, instructions, ranked)
    } else if arranged.outcomes[at] is :yielded(winners) {
      list_breaks_a_winner(swapped, leeway, at, winners, arranged.outcomes, instructions, ranked)
    } else if arranged.outcomes[at] is :impossible {
      list_breaks_a_winner(swapped, leeway, at, [], arranged.outcomes, instructions, ranked)
    } else {
      prove arranged.outcomes[at] is :honored
      prove arranged.items[place - 1] == pinned
    }
  }
}

// Of two pins for one place, the lower priority is honored only if a third honored or near
// instruction, whose priority is at least the higher one's, names one of their items.
pub proof fn higher_priority_pin_wins(
  ranked: [Text],
  instructions: [Instruction<Text>],
  high: Size,
  low: Size,
) {
  require high < instructions.size, low < instructions.size
  require instructions[high].priority > instructions[low].priority
  require instructions[high].action is :pin(_),
    instructions[high].action == instructions[low].action
  require ranked.has(instructions[high].item), instructions[high].item != instructions[low].item
  claim if pins.arrange(ranked, instructions) returns arranged
      and arranged.outcomes[low] is :honored {
    any other, rival in instructions {
      rival.priority >= instructions[high].priority
        and binds(arranged.outcomes[other])
        and other != high
        and (rival.names(instructions[high].item) or rival.names(instructions[low].item))
    }
  }

  if instructions[high].action is :pin(place) and place <= ranked.size {
    pin_loses_only_to_stronger(ranked, instructions, high, place)
  }
}

// Adding, removing or changing weaker instructions doesn't change whether this one is honored or
// near, or its miss. The claim leaves out a change that gives it or a stronger one another index.
pub proof fn weaker_instructions_change_nothing(
  ranked: [Text],
  instructions: [Instruction<Text>],
  changed: [Instruction<Text>],
  at: Size,
) {
  require differ_only_in_weaker(at, instructions, changed)
  claim if pins.arrange(ranked, instructions) returns one
      and pins.arrange(ranked, changed) returns other {
    have_same_effect(one.outcomes[at], other.outcomes[at])
  }

  if pins.arrange(ranked, instructions) returns one
      and pins.arrange(ranked, changed) returns other {
    first = Call { instructions, items: one.items, outcomes: one.outcomes }
    second = Call { instructions: changed, items: other.items, outcomes: other.outcomes }
    calls_agree(at, first, second, ranked)
  }
}

// Whether both lists have the same instruction at this index, and wherever either has a stronger.
pub spec fn differ_only_in_weaker(
  at: Int,
  one: [Instruction<Text>],
  other: [Instruction<Text>],
) -> Bool {
  0 <= at < one.size and at < other.size and one[at] == other[at] and every index: Int {
    if is_stronger(index, at, one) or is_stronger(index, at, other) {
      0 <= index < one.size and index < other.size and one[index] == other[index]
    }
  }
}

pub spec fn have_same_effect(one: Outcome<Text>, other: Outcome<Text>) -> Bool {
  (one is :honored) == (other is :honored)
    and binds(one) == binds(other)
    and miss_of(one) == miss_of(other)
}

proof fn list_breaks_a_winner(
  list: [Text],
  miss: Int,
  loser: Size,
  winners: [Size],
  outcomes: [Outcome<Text>],
  instructions: [Instruction<Text>],
  ranked: [Text],
) {
  require no_list_gets_within(miss, loser, winners, outcomes, instructions, ranked),
    is_permutation(list, ranked)
  require list.size <= Size.max_items(),
    loser < instructions.size and instructions[loser].is_within(miss, list, ranked)
  claim breaks_a_winner(list, winners, outcomes, instructions, ranked)
}

proof fn swap_moves_only_two(list: [Text], one: Size, other: Size, ranked: [Text]) {
  require one < list.size, other < list.size, list.all_distinct(item => item)

  spec swapped = list.swapped(one, other)
  claim is_permutation(swapped, list), swapped.find(list[one]) == other
  claim every each: Instruction<Text> {
    if not each.names(list[one]) and not each.names(list[other]) {
      (if each.is_true_of(list, ranked) { each.is_true_of(swapped, ranked) } else { true })
        and each.miss_in(swapped, ranked) == each.miss_in(list, ranked)
    }
  }
}
