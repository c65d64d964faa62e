// Why rules that no list meets come from instructions that no list meets.

part of pins

spec fn are_in_source_order(rules: [Rule], source_count: Int) -> Bool {
  every later, rule in rules {
    rule.source < source_count and every at in 0..later { rules[at].source < rule.source }
  }
}

// Whether each rule is the one for its source.
spec fn are_rules_for<Item: Key + Copy + Owned>(
  instructions: [Instruction<Item>],
  rules: [Rule],
  ranking: Ranking<Item>,
) -> Bool {
  every rule in rules {
    rule.source < instructions.size
      and ranking.rule_for(instructions[rule.source], rule.source) == rule
  }
}

// Whether the list has just the ranking's items, each in the slot that the order gives its rank.
spec fn is_in_order<Item: Key + Copy + Owned>(
  list: [Item],
  order: Order,
  ranking: Ranking<Item>,
) -> Bool {
  list.size == order.ranks.size
    and (every slot, item in list { ranking.rank_of(item) == order.ranks[slot] })
    and every item: Item {
      if ranking.rank_of(item) is some(rank) {
        rank < order.slots.size and list.find(item) == order.slots[rank]
      }
    }
}

spec fn seating_of<Item: Owned + Equal>(list: [Item], ranked: [Item]) -> Seating {
  Seating { slots: ranked.map(item => list.find(item) else -1) }
}

proof fn seating_follows_list<Item: Owned + Equal>(list: [Item], ranked: [Item]) {
  require is_permutation(list, ranked), ranked.all_distinct(item => item)

  spec seating = seating_of(list, ranked)
  claim seating.is_list_of(ranked.size), list.size == ranked.size, list.all_distinct(item => item)
  claim every rank, item in ranked { list.find(item) == seating.slot(rank) }
}

proof fn shut_out_rule_has_no_list<Item: Key + Copy + Owned>(
  loser: Size,
  winners: [Size],
  rules: [Rule],
  instructions: [Instruction<Item>],
  ranked: [Item],
  ranking: Ranking<Item>,
) {
  require ranking.is_index_of(ranked),
    ranked.all_distinct(item => item),
    are_rules_for(instructions, rules, ranking)
  require is_shut_out(loser, winners, rules, ranked.size)
  claim no_list_meets(loser, winners, instructions, ranked)

  prove every list: List<Item> {
    if is_permutation(list, ranked) {
      any at, each in instructions {
        (at == loser or winners.has(at)) and not each.is_true_of(list, ranked)
      }
    }
  } by {
    seating_follows_list(list, ranked)
  }
}
