// Why a near pin whose wish wasn't granted can't land below in any list.

part of pins

// Whether each rule is for an honored or near instruction, and either allows just the places within
// its miss, or lands a near pin below.
spec fn are_binding_or_landing_for<Item: Key + Copy + Owned>(
  instructions: [Instruction<Item>],
  outcomes: [Outcome<Item>],
  rules: [Rule],
  ranking: Ranking<Item>,
  size: Size,
) -> Bool {
  every kept in rules {
    instructions.get(kept.source) is some(asked)
      and outcomes.get(kept.source) is some(outcome)
      and binds(outcome)
      and ranking.rule_for(asked, kept.source) is some(rule)
      and (kept == rule.widened(miss_of(outcome), size)
        or ranking.landing_for(:below, asked, kept.source, miss_of(outcome)) == kept)
  }
}

proof fn named_items_are_touched<Item: Key + Copy + Owned>(
  rules: [Rule],
  outcomes: [Outcome<Item>],
  instructions: [Instruction<Item>],
  ranked: [Item],
  ranking: Ranking<Item>,
) {
  require ranking.is_index_of(ranked), ranked.size <= Size.max_items()
  require are_binding_or_landing_for(instructions, outcomes, rules, ranking, ranked.size)
  claim every rank, item in ranked {
    if is_named(rank, rules) { is_touched(item, instructions, outcomes) }
  }
}

proof fn landing_is_met_if_below<Item: Key + Copy + Owned>(
  list: [Item],
  outcomes: [Outcome<Item>],
  instructions: [Instruction<Item>],
  ranked: [Item],
  ranking: Ranking<Item>,
) {
  require ranking.is_index_of(ranked),
    ranked.all_distinct(item => item),
    ranked.size <= Size.max_items()
  require is_permutation(list, ranked),
    outcomes.size == instructions.size,
    instructions.size <= Size.max_items()
  claim every at, each in instructions {
    lands_below(at, list, outcomes, instructions)
      == (ranking.landing_for(:below, each, at, miss_of(outcomes[at])) is some(wish)
        and seating_of(list, ranked).meets(wish))
  }
}

proof fn pins_land_below_if_they_can<Item: Key + Copy + Owned>(
  chosen: [Item],
  order: Order,
  wishes: [Rule],
  granted: [Rule],
  binding: [Rule],
  outcomes: [Outcome<Item>],
  instructions: [Instruction<Item>],
  ranked: [Item],
  ranking: Ranking<Item>,
) {
  require ranking.is_index_of(ranked),
    ranked.all_distinct(item => item),
    ranked.size <= Size.max_items(),
    instructions.size <= Size.max_items()
  require is_permutation(chosen, ranked),
    order.slots.size == ranked.size,
    every rank, item in ranked { chosen.find(item) == order.slots[rank] }
  require ranking.are_landings(wishes, :below, instructions, outcomes),
    are_binding_for(instructions, outcomes, binding, ranking, ranked.size)
  require every later in 0..wishes.size {
    every at in 0..later {
      is_stronger(wishes[at].source, wishes[later].source, instructions)
    }
  }

  require every wish in granted { order.meets(wish) }
  require every at, wish in wishes {
    granted.has(wish) or is_ruled_out(at, wishes, granted, binding, ranked.size)
  }

  claim every pin in 0..instructions.size {
    lands_below(pin, chosen, outcomes, instructions)
      or cannot_land_below(pin, chosen, outcomes, instructions, ranked)
  }

  prove every wish in wishes {
    if granted.has(wish) { lands_below(wish.source, chosen, outcomes, instructions) }
  }

  prove every pin in 0..instructions.size {
    every list: List<Item> {
      if is_permutation(list, ranked)
          and lands_below(pin, list, outcomes, instructions)
          and not lands_below(pin, chosen, outcomes, instructions)
          and not breaks_an_outcome(list, outcomes, instructions, ranked) {
        any other in 0..instructions.size {
          is_stronger(other, pin, instructions)
            and lands_below(other, chosen, outcomes, instructions)
            and not lands_below(other, list, outcomes, instructions)
        }
      }
    }
  } by {
    seating = seating_of(list, ranked)
    seating_follows_list(list, ranked)
    list_meets_binding(list, binding, outcomes, instructions, ranked, ranking)
    landing_is_met_if_below(list, outcomes, instructions, ranked, ranking)
    prove every kept in binding { seating.meets(kept) }

    own = wishes.find_where(wish => wish.source == pin) else 0
    prove any earlier in 0..own {
      granted.has(wishes[earlier]) and not seating.meets(wishes[earlier])
    }
  }
}
