// Finds items in the caller's ranking, and turns instructions about them into rules.

import ./instruction { Count, Instruction, Outcome, miss_of }
import ./rule { Demand, Rule, Window }

// The ranking has the same item at both of these indexes. That's refused, since an instruction
// couldn't say which of the two it means.
pub data DuplicateItem { first: Size, second: Size }

DuplicateItem is Shown {
  fn text(self) -> LogLine {
    "the ranking has the same item at indexes {@first} and {@second}"
  }
}

pub type Ranking<Item: Key + Copy + Owned> { ranks: Map<Item, Size> }

pub fn Ranking.new(items: [Item]) -> Ranking<Item> fails DuplicateItem {
  claim fails == not items.all_distinct(item => item)
  claim if succeeds { result.is_index_of(items) }
  claim if fails twice {
    twice.first < twice.second < items.size and items[twice.first] == items[twice.second]
  }

  var ranks = Map<Item, Size>()
  for rank, item in items {
    invariant Ranking { ranks }.is_index_of(items[..rank])

    if ranks.get(item) is some(first) { fail DuplicateItem { first, second: rank } }
    ranks[item] = rank
  }

  Ranking { ranks }
}

pub fn Ranking.rank_of(self, item: Item) -> Size? {
  claim every items: List<Item> {
    if @is_index_of(items) { result == items.find(item) }
  }

  @ranks.get(item)
}

// Returns a rule for each instruction that names no absent item, in the same order.
pub fn Ranking.rules_for(self, instructions: [Instruction<Item>]) -> List<Rule> {
  claim every rule in result {
    rule.source < instructions.size and @rule_for(instructions[rule.source], rule.source) == rule
  }

  claim every source, each in instructions {
    if @rule_for(each, source) is some(rule) { result.has(rule) }
  }

  claim every later in 0..result.size {
    every at in 0..later { result[at].source < result[later].source }
  }

  var rules = List<Rule>()
  for source, each in instructions {
    if @rule_for(each, source) is some(rule) { rules.push(rule) }
  }

  rules
}

pub fn Ranking.rule_for(self, instruction: Instruction<Item>, source: Size) -> Rule? {
  rank = try @rank_of(instruction.item)
  bottom = @ranks.size - 1
  demand: Demand = match instruction.action {
    :pin(place) => inside(place - 1, place - 1)
    :lift(count) => inside(0, rank - min(count, rank))
    :lower(count) => inside(rank + min(count, bottom - rank), bottom)
    :keep_in_top(count) => inside(0, count - 1)
    :keep_out_of_top(count) => inside(count, bottom)
    :after(leader) => :after(try @rank_of(leader))
  }

  Rule { source, rank, demand, leeway: if demand is :after(_) { 0 } else { instruction.leeway } }
}

// Which way a near pin's item is from the pin's place.
pub type Side = above | below

// Returns a rule for each near pin, in order, that holds its item on this side, by its miss. It
// leaves out those that would be outside the list.
pub fn Ranking.landings(
  self,
  side: Side,
  instructions: [Instruction<Item>],
  outcomes: [Outcome<Item>],
) -> List<Rule> {
  proved require outcomes.size == instructions.size
  claim @are_landings(result, side, instructions, outcomes)
  claim every later in 0..result.size {
    every at in 0..later { result[at].source < result[later].source }
  }

  var rules = List<Rule>()
  for source, each in instructions {
    if @landing_for(side, each, source, miss_of(outcomes[source])) is some(rule) {
      rules.push(rule)
    }
  }

  rules
}

pub fn Ranking.landing_for(
  self,
  side: Side,
  instruction: Instruction<Item>,
  source: Size,
  miss: Count,
) -> Rule? {
  :pin(place) = instruction.action else return none
  slot = try (place - 1).checked_add(if side is :below { miss } else { -miss })
  if miss == 0 or not 0 <= slot < @ranks.size { return none }
  Rule { source, rank: try @rank_of(instruction.item), demand: inside(slot, slot) }
}

fn inside(first: Int, last: Int) -> Demand { :inside(Window { first, last }) }

pub fn Ranking.absent_items(self, instruction: Instruction<Item>) -> List<Item> {
  var named: List<Item> = [instruction.item]
  if instruction.action is :after(leader) { named.push_unique(leader) }
  named.filter(item => @rank_of(item) is none)
}

pub spec fn Ranking.is_index_of(self, items: [Item]) -> Bool {
  @ranks.size == items.size
    and (every rank, item in items { @ranks.get(item) == rank })
    and every item, rank in @ranks { rank < items.size and items[rank] == item }
}

// Whether these are just the rules that `landing_for` gives, in any order.
pub spec fn Ranking.are_landings(
  self,
  rules: [Rule],
  side: Side,
  instructions: [Instruction<Item>],
  outcomes: [Outcome<Item>],
) -> Bool {
  outcomes.size == instructions.size
    and (every rule in rules {
      rule.source < instructions.size
        and @landing_for(
          side,
          instructions[rule.source],
          rule.source,
          miss_of(outcomes[rule.source]),
        ) == rule
    })
    and every source, each in instructions {
      if @landing_for(side, each, source, miss_of(outcomes[source])) is some(rule) {
        rules.has(rule)
      }
    }
}
