// Why rules that no list meets come from instructions that no list meets.

part of pins

spec fn are_in_source_order(rules: [Rule], source_count: Int) -> Bool {
  every later, rule in rules {
    rule.source < source_count and every at in 0..later { rules[at].source < rule.source }
  }
}

// Whether each rule is the one for its source.
spec fn are_rules_for<Item: Key + Copy + Owned>(
  instructions: [Instruction<Item>],
  rules: [Rule],
  ranking: Ranking<Item>,
) -> Bool {
  every rule in rules {
    rule.source < instructions.size
      and ranking.rule_for(instructions[rule.source], rule.source) == rule
  }
}

// Whether each rule is the one for an honored or near instruction, widened by its miss.
spec fn are_binding_for<Item: Key + Copy + Owned>(
  instructions: [Instruction<Item>],
  outcomes: [Outcome<Item>],
  binding: [Rule],
  ranking: Ranking<Item>,
  size: Size,
) -> Bool {
  every kept in binding {
    kept.source < instructions.size
      and kept.source < outcomes.size
      and binds(outcomes[kept.source])
      and ranking.rule_for(instructions[kept.source], kept.source) is some(rule)
      and kept == rule.widened(miss_of(outcomes[kept.source]), size)
  }
}

// Whether the list has just the ranking's items, each in the slot that the order gives its rank.
spec fn is_in_order<Item: Key + Copy + Owned>(
  list: [Item],
  order: Order,
  ranking: Ranking<Item>,
) -> Bool {
  list.size == order.ranks.size
    and (every slot, item in list { ranking.rank_of(item) == order.ranks[slot] })
    and every item: Item {
      if ranking.rank_of(item) is some(rank) {
        rank < order.slots.size and list.find(item) == order.slots[rank]
      }
    }
}

spec fn seating_of<Item: Owned + Equal>(list: [Item], ranked: [Item]) -> Seating {
  Seating { slots: ranked.map(item => list.find(item) else -1) }
}

proof fn seating_follows_list<Item: Owned + Equal>(list: [Item], ranked: [Item]) {
  require is_permutation(list, ranked), ranked.all_distinct(item => item)

  spec seating = seating_of(list, ranked)
  claim seating.is_list_of(ranked.size), list.size == ranked.size, list.all_distinct(item => item)
  claim every rank, item in ranked { list.find(item) == seating.slot(rank) }
}

proof fn widened_rule_is_instruction_within<Item: Key + Copy + Owned>(
  miss: Count,
  rule: Rule,
  asked: Instruction<Item>,
  list: [Item],
  ranked: [Item],
  ranking: Ranking<Item>,
) {
  require ranking.is_index_of(ranked),
    ranked.all_distinct(item => item),
    ranked.size <= Size.max_items()
  require is_permutation(list, ranked), ranking.rule_for(asked, rule.source) == rule
  claim seating_of(list, ranked).meets(rule.widened(miss, ranked.size))
    == asked.is_within(miss, list, ranked)

  seating_follows_list(list, ranked)
}

proof fn shut_out_rule_has_no_list<Item: Key + Copy + Owned>(
  miss: Count,
  loser: Rule,
  winners: [Size],
  binding: [Rule],
  outcomes: [Outcome<Item>],
  instructions: [Instruction<Item>],
  ranked: [Item],
  ranking: Ranking<Item>,
) {
  require ranking.is_index_of(ranked),
    ranked.all_distinct(item => item),
    ranked.size <= Size.max_items()
  require are_rules_for(instructions, [loser], ranking),
    are_binding_for(instructions, outcomes, binding, ranking, ranked.size)
  require is_shut_out(loser.widened(miss, ranked.size), winners, binding, ranked.size)
  claim no_list_gets_within(miss, loser.source, winners, outcomes, instructions, ranked)

  prove every list: List<Item> {
    if is_permutation(list, ranked) and instructions[loser.source].is_within(miss, list, ranked) {
      breaks_a_winner(list, winners, outcomes, instructions, ranked)
    }
  } by {
    seating_follows_list(list, ranked)
    list_meets_binding(list, binding, outcomes, instructions, ranked, ranking)
  }
}

proof fn list_meets_binding<Item: Key + Copy + Owned>(
  list: [Item],
  binding: [Rule],
  outcomes: [Outcome<Item>],
  instructions: [Instruction<Item>],
  ranked: [Item],
  ranking: Ranking<Item>,
) {
  require ranking.is_index_of(ranked),
    ranked.all_distinct(item => item),
    ranked.size <= Size.max_items()
  require is_permutation(list, ranked),
    are_binding_for(instructions, outcomes, binding, ranking, ranked.size)
  claim every kept in binding {
    seating_of(list, ranked).meets(kept)
      == instructions[kept.source].is_within(miss_of(outcomes[kept.source]), list, ranked)
  } by {
    asked = instructions[kept.source]
    if ranking.rule_for(asked, kept.source) is some(rule) {
      widened_rule_is_instruction_within(
        miss_of(outcomes[kept.source]),
        rule,
        asked,
        list,
        ranked,
        ranking,
      )
    }
  }
}

spec fn reports<Item: Owned>(outcome: Outcome<Item>, verdict: Verdict) -> Bool {
  match verdict {
    :honored => outcome is :honored
    :near(miss, winners) => outcome is :near(told, named) and told == miss and named == winners
    :lost(winners) => if winners.size == 0 {
      outcome is :impossible
    } else {
      outcome is :yielded(named) and named == winners
    }
  }
}

proof fn justified_rule_has_no_list<Item: Key + Copy + Owned>(
  rule: Rule,
  settlement: Settlement,
  outcomes: [Outcome<Item>],
  instructions: [Instruction<Item>],
  ranked: [Item],
  ranking: Ranking<Item>,
) {
  require ranking.is_index_of(ranked),
    ranked.all_distinct(item => item),
    ranked.size <= Size.max_items()
  require are_rules_for(instructions, [rule], ranking),
    outcomes.size == instructions.size,
    are_binding_for(instructions, outcomes, settlement.binding, ranking, ranked.size)
  require settlement.verdicts.get(rule.source) is some(verdict)
    and verdict.is_justified(rule, settlement.binding, ranked.size)
    and reports(outcomes[rule.source], verdict)
  claim is_as_near_as_can_be(rule.source, outcomes, instructions, ranked)

  leeway = instructions[rule.source].leeway
  match settlement.verdicts.get(rule.source) {
    some(:near(miss, winners)) => shut_out_rule_has_no_list(
      miss - 1,
      rule,
      winners,
      settlement.binding,
      outcomes,
      instructions,
      ranked,
      ranking,
    )
    some(:lost(winners)) => shut_out_rule_has_no_list(
      leeway, rule, winners, settlement.binding, outcomes, instructions, ranked, ranking,
    )
    else => {}
  }
}

spec fn have_stronger_winners<Item: Owned>(
  rules: [Rule],
  settlement: Settlement,
  instructions: [Instruction<Item>],
) -> Bool {
  every rule in rules {
    settlement.verdicts.get(rule.source) is some(verdict) and every winner in verdict.winners() {
      is_stronger(winner, rule.source, instructions)
        and settlement.miss_of(winner) is not none
        and any other in rules { other.source == winner }
    }
  }
}

// Whether each honored or near instruction has a rule.
spec fn has_each_binding<Item: Owned>(binding: [Rule], outcomes: [Outcome<Item>]) -> Bool {
  every at, outcome in outcomes {
    if binds(outcome) {
      any kept in binding { kept.source == at }
    }
  }
}

spec fn are_within_leeway<Item: Owned>(
  outcomes: [Outcome<Item>],
  instructions: [Instruction<Item>],
) -> Bool {
  every at, each in instructions {
    if outcomes.get(at) is some(:near(miss, _)) { 1 <= miss <= each.leeway }
  }
}

proof fn outcomes_are_justified<Item: Key + Copy + Owned>(
  rules: [Rule],
  settlement: Settlement,
  outcomes: [Outcome<Item>],
  instructions: [Instruction<Item>],
  ranked: [Item],
  ranking: Ranking<Item>,
) {
  require ranking.is_index_of(ranked),
    ranked.all_distinct(item => item),
    ranked.size <= Size.max_items()
  require are_rules_for(instructions, rules, ranking), outcomes.size == instructions.size
  require settlement.is_for(rules, ranked.size),
    settlement.is_justified(rules, ranked.size),
    have_stronger_winners(rules, settlement, instructions)
  require every rule in rules {
    settlement.verdicts.get(rule.source) is some(verdict)
      and reports(outcomes[rule.source], verdict)
  }

  require every at, outcome in outcomes {
    outcome is :absent(_) or any rule in rules { rule.source == at }
  }

  claim are_binding_for(instructions, outcomes, settlement.binding, ranking, ranked.size)
  claim has_each_binding(settlement.binding, outcomes)
  claim are_within_leeway(outcomes, instructions), blame_only_stronger(outcomes, instructions)
  claim every at in 0..instructions.size {
    is_as_near_as_can_be(at, outcomes, instructions, ranked)
  }

  prove every rule in rules {
    is_as_near_as_can_be(rule.source, outcomes, instructions, ranked)
  } by {
    justified_rule_has_no_list(rule, settlement, outcomes, instructions, ranked, ranking)
  }
}

// The list is within each miss. It's no nearer, since it keeps the winners within theirs.
proof fn list_bears_out<Item: Key + Copy + Owned>(
  list: [Item],
  order: Order,
  binding: [Rule],
  outcomes: [Outcome<Item>],
  instructions: [Instruction<Item>],
  ranked: [Item],
  ranking: Ranking<Item>,
) {
  require ranking.is_index_of(ranked),
    ranked.all_distinct(item => item),
    ranked.size <= Size.max_items()
  require is_permutation(list, ranked),
    order.slots.size == ranked.size,
    every rank, item in ranked { list.find(item) == order.slots[rank] }
  require every kept in binding { order.meets(kept) }
  require outcomes.size == instructions.size,
    are_binding_for(instructions, outcomes, binding, ranking, ranked.size),
    has_each_binding(binding, outcomes)
  require blame_only_stronger(outcomes, instructions), are_within_leeway(outcomes, instructions)
  require every at in 0..instructions.size {
    is_as_near_as_can_be(at, outcomes, instructions, ranked)
  }

  claim every at, each in instructions {
    if outcomes[at] is :honored { each.is_true_of(list, ranked) }
  }

  claim every at, each in instructions {
    if outcomes[at] is :near(miss, _) { each.miss_in(list, ranked) == miss }
  } by {
    if outcomes[at] is :near(miss, winners) {
      prove not breaks_a_winner(list, winners, outcomes, instructions, ranked)
    }
  }

  prove every kept in binding { seating_of(list, ranked).meets(kept) }

  list_meets_binding(list, binding, outcomes, instructions, ranked, ranking)
}
