// Applies an editor's pins, boosts, burials and keep-together instructions to a ranked list. It
// settles their collisions by priority, and explains each item's final place.

pub module

part src/proofs/landing, src/proofs/pins

import ./src/block
import ./src/explainer { Explainer }
import ./src/explanation
import ./src/instruction {
  binds, breaks_a_winner, breaks_an_outcome, cannot_land_below, is_stronger, lands_below, miss_of,
  no_list_gets_within,
}
import ./src/layout
import ./src/order { Order }
import ./src/proofs/seating { Seating, is_ruled_out, is_shut_out, name_only_ranks_below }
import ./src/ranking { Ranking }
import ./src/rule { Rule, is_named }
import ./src/settle { Settlement, Verdict }

pub type Place = instruction.Place
pub type Count = instruction.Count
pub type Action<Item: Owned> = instruction.Action<Item>
pub type Instruction<Item: Owned> = instruction.Instruction<Item>
pub type Outcome<Item: Owned> = instruction.Outcome<Item>
pub type Explanation<Item: Owned> = explanation.Explanation<Item>
pub type Reason<Item: Owned> = explanation.Reason<Item>
pub type DuplicateItem = ranking.DuplicateItem

// A leeway that no miss can exceed.
pub const any_distance: Count = Int.max_value()

pub type Arrangement<Item: Key + Copy + Owned> {
  // The final list, from the top.
  pub readonly items: List<Item>,
  // What came of each instruction, in the order that they were passed.
  pub readonly outcomes: List<Outcome<Item>>,
  instructions: List<Instruction<Item>>,
  ranking: Ranking<Item>,
  explainer: Explainer,
}
  claim is_in_order(@items, @explainer.order, @ranking)
  claim are_binding_or_landing_for(
    @instructions, @outcomes, @explainer.rules, @ranking, @items.size,
  )

// Builds one list from the ranked items, best first, and the instructions. Taking the strongest
// first, it gives each instruction the smallest miss within its leeway that some list allows along
// with the honored and near ones so far. A near pin's item lands below the pin's place if it can.
pub fn arrange<Item: Key + Copy + Owned>(
  ranked: [Item],
  instructions: [Instruction<Item>],
) -> Arrangement<Item> fails DuplicateItem {
  claim fails == not ranked.all_distinct(item => item)
  claim if fails twice {
    twice.first < twice.second < ranked.size and ranked[twice.first] == ranked[twice.second]
  }

  claim if succeeds { is_permutation(result.items, ranked) }
  claim if succeeds { result.outcomes.size == instructions.size }
  claim if succeeds {
    every at, each in instructions {
      (result.outcomes[at] is :absent(_)) == not each.names_only(ranked)
    }
  }

  claim if succeeds {
    every at, each in instructions {
      if result.outcomes[at] is :absent(items) {
        every item: Item {
          items.has(item) == (each.names(item) and not ranked.has(item))
        }
      }
    }
  }

  claim if succeeds {
    every at, each in instructions {
      if result.outcomes[at] is :honored { each.is_true_of(result.items, ranked) }
    }
  }

  claim if succeeds {
    every at, each in instructions {
      if result.outcomes[at] is :near(miss, _) {
        1 <= miss <= each.leeway and each.miss_in(result.items, ranked) == miss
      }
    }
  }

  claim if succeeds {
    every below in 0..ranked.size {
      every above in 0..below {
        is_touched(ranked[above], instructions, result.outcomes)
          or is_touched(ranked[below], instructions, result.outcomes)
          or comes_before(ranked[above], ranked[below], result.items)
      }
    }
  }

  // An instruction yields to at least one other. It yields to, or is held back by, only stronger
  // ones that are honored or near.
  claim if succeeds {
    every outcome in result.outcomes {
      if outcome is :yielded(winners) { winners.size > 0 }
    }
  }

  claim if succeeds { blame_only_stronger(result.outcomes, instructions) }

  // No order of the items does better for it along with those, and it's called impossible only if
  // no order at all comes within its leeway. So it gets as near as the stronger ones allow.
  claim if succeeds {
    every at in 0..instructions.size {
      is_as_near_as_can_be(at, result.outcomes, instructions, ranked)
    }
  }

  // A near pin is below its place, unless no order of the items lets it be.
  claim if succeeds {
    every at, each in instructions {
      if each.action is :pin(_) and result.outcomes[at] is :near(_, _) {
        lands_below(at, result.items, result.outcomes, instructions)
          or cannot_land_below(at, result.items, result.outcomes, instructions, ranked)
      }
    }
  }

  // The claims of `explain` are about this ranking and these instructions.
  claim if succeeds { result.is_for(ranked, instructions) }

  ranking = Ranking<Item>.new(ranked)
  rules = ranking.rules_for(instructions)
  settlement = settle_by_priority(rules, instructions, ranked.size)

  outcomes = List.filled_by(instructions.size, source => {
    outcome_of(ranking.absent_items(instructions[source]), settlement.verdicts.get(source))
  })

  // Sides are chosen once every outcome is settled, so that no instruction yields to a side.
  wishes = strongest_first(ranking.landings(:below, instructions, outcomes), instructions)
  landed_below = settle.grant(wishes, settlement.binding, ranked.size)
  landed_above = ranking.landings(:above, instructions, outcomes)
    .filter(rule => landed_below.all(other => other.source != rule.source))

  // The next statement uses up both lists, and the proofs at the end still need them. A `spec` name
  // is only for proofs, so nothing is copied.
  spec settled = settlement
  spec granted = landed_below

  // A tie between explanations goes to the rule that comes first here.
  final_rules = (settlement.binding + landed_below).sorted_by(rule => rule.source)
  blocks = block.join(final_rules, ranked.size) catch _ { panic("the final rules don't clash") }
  order = order_for(final_rules, landed_above, ranked.size)
  items = order.applied_to(ranked)

  proof outcomes_are_justified(rules, settled, outcomes, instructions, ranked, ranking)
  proof list_bears_out(items, order, settled.binding, outcomes, instructions, ranked, ranking)
  proof pins_land_below_if_they_can(
    items, order, wishes, granted, settled.binding, outcomes, instructions, ranked, ranking,
  )
  proof named_items_are_touched(final_rules, outcomes, instructions, ranked, ranking)

  Arrangement {
    items,
    outcomes,
    instructions,
    ranking,
    explainer: Explainer(order, final_rules, blocks),
  }
}

// Says where an item is and why, or returns none if it isn't in the list.
pub fn Arrangement.explain(self, item: Item) -> Explanation<Item>? {
  claim (result is none) == not @items.has(item)
  claim if result is some(told) {
    told.item == item
      and @ranking.rank_of(item) == told.ranked_place - 1
      and @items.find(item) == told.place - 1
  }

  // It leaves out whether the instruction that's named is the one that put the item there.
  claim if result is some(told) { @bears_out(told) }

  rank = try @ranking.rank_of(item)
  reason: Reason<Item> = match @explainer.cause_of(rank) {
    :instructed(source) => :instructed(source, @instructions[source])
    :carried(source) => :carried(source, @instructions[source])
    :found_room(source) => :found_room(source, @instructions[source])
    :unmoved => :unmoved
    :pushed_down(ranks) => :pushed_down(@items_ranked(ranks))
    :moved_up(ranks) => :moved_up(@items_ranked(ranks))
  }

  place = @explainer.slot_of(rank) + 1
  Explanation { item, ranked_place: rank + 1, place, reason, miss: @miss_in(reason) }
}

fn Arrangement.miss_in(self, reason: Reason<Item>) -> Count {
  match reason {
    :instructed(at, _) | :carried(at, _) | :found_room(at, _) => miss_of(@outcomes[at])
    :unmoved | :pushed_down(_) | :moved_up(_) => 0
  }
}

fn Arrangement.items_ranked(self, ranks: [Size]) -> List<Item> {
  claim every item: Item {
    result.has(item) == (@ranking.rank_of(item) is some(rank) and ranks.has(rank))
  }

  ranks.map(rank => @items[@explainer.slot_of(rank)])
}

fn settle_by_priority<Item: Owned>(
  rules: [Rule],
  instructions: [Instruction<Item>],
  size: Size,
) -> Settlement {
  proved require are_in_source_order(rules, instructions.size)
    and name_only_ranks_below(size, rules)
  claim result.is_for(rules, size) and result.is_justified(rules, size)
  claim have_stronger_winners(rules, result, instructions)

  settle.settle(strongest_first(rules, instructions), size)
}

// The sort is stable, so of two equal priorities the earlier instruction stays first.
fn strongest_first<Item: Owned>(
  take rules: List<Rule>,
  instructions: [Instruction<Item>],
) -> List<Rule> {
  proved require are_in_source_order(rules, instructions.size)
  claim is_permutation(result, old rules)
  claim every later in 0..result.size {
    every at in 0..later {
      is_stronger(result[at].source, result[later].source, instructions)
    }
  }

  rules.sort_with((a, b) => instructions[a.source].priority > instructions[b.source].priority)
  rules
}

// The implied rules hold in any list that meets the others. Among groups, knowing them can
// spare the layout a long search.
fn order_for(rules: [Rule], implied: [Rule], size: Size) -> Order {
  proved require name_only_ranks_below(size, rules + implied)

  blocks = block.join(rules + implied, size) catch _ { panic("implied rules add no clash") }
  proposed = layout.lay_out(blocks, size)
  Order.checked(proposed, size, rules) else panic("the layout keeps the package's promises")
}

fn outcome_of<Item: Owned>(take absent: List<Item>, verdict: read Verdict?) -> Outcome<Item> {
  if not absent.is_empty() { return :absent(absent) }
  match verdict else panic("an instruction on ranked items has a verdict") {
    :honored => :honored
    :near(miss, winners) => :near(miss, winners)
    :lost(winners) => if winners.is_empty() { :impossible } else { :yielded(winners) }
  }
}

spec fn Arrangement.is_for(self, ranked: [Item], instructions: [Instruction<Item>]) -> Bool {
  @ranking.is_index_of(ranked) and @instructions == instructions
}

spec fn Arrangement.bears_out(self, told: Explanation<Item>) -> Bool {
  match told.reason {
    :instructed(at, cause) => @binds(at, cause, told.miss) and cause.item == told.item
    :carried(at, cause) =>
      @binds(at, cause, told.miss) and comes_before(told.item, cause.item, @items)
    :found_room(at, cause) => @binds(at, cause, told.miss) and cause.action == :after(told.item)
    :unmoved => told.miss == 0 and told.place == told.ranked_place
    :pushed_down(items) => told.miss == 0
      and told.place > told.ranked_place
      and every other: Item { items.has(other) == @has_passed(other, told.item) }
    :moved_up(items) => told.miss == 0
      and told.place < told.ranked_place
      and every other: Item { items.has(other) == @has_passed(told.item, other) }
  }
}

spec fn Arrangement.binds(self, at: Size, cause: Instruction<Item>, miss: Count) -> Bool {
  @instructions.get(at) == cause
    and @outcomes.get(at) is some(outcome)
    and binds(outcome)
    and miss_of(outcome) == miss
}

spec fn Arrangement.has_passed(self, item: Item, other: Item) -> Bool {
  @ranking.rank_of(item) is some(rank)
    and @ranking.rank_of(other) is some(better)
    and better < rank
    and comes_before(item, other, @items)
}

pub spec fn blame_only_stronger<Item: Owned>(
  outcomes: [Outcome<Item>],
  instructions: [Instruction<Item>],
) -> Bool {
  every at, outcome in outcomes {
    if outcome is :yielded(winners) | :near(_, winners) {
      every winner in winners {
        is_stronger(winner, at, instructions) and outcomes.get(winner) is some(own) and binds(own)
      }
    }
  }
}

pub spec fn is_as_near_as_can_be<Item: Owned + Equal>(
  at: Int,
  outcomes: [Outcome<Item>],
  instructions: [Instruction<Item>],
  ranked: [Item],
) -> Bool {
  asked = instructions.get(at) else return false
  outcome = outcomes.get(at) else return false
  match outcome {
    :near(miss, winners) =>
      no_list_gets_within(miss - 1, at, winners, outcomes, instructions, ranked)
    :yielded(winners) =>
      no_list_gets_within(asked.leeway, at, winners, outcomes, instructions, ranked)
    :impossible => no_list_gets_within(asked.leeway, at, [], outcomes, instructions, ranked)
    :honored | :absent(_) => true
  }
}

// Whether an honored or near instruction names the item.
spec fn is_touched<Item: Owned + Equal>(
  item: Item,
  instructions: [Instruction<Item>],
  outcomes: [Outcome<Item>],
) -> Bool {
  any at, each in instructions {
    outcomes.get(at) is some(outcome) and binds(outcome) and each.names(item)
  }
}

spec fn comes_before<Item: Owned + Equal>(first: Item, second: Item, list: [Item]) -> Bool {
  list.find(first) is some(above) and list.find(second) is some(below) and above < below
}
