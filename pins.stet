// Applies an editor's pins, boosts, burials and keep-together instructions to a ranked list, and
// settles their collisions by priority.

pub module

import ./src/block
import ./src/instruction
import ./src/layout
import ./src/ranking { Ranking }
import ./src/settle

pub type Place = instruction.Place
pub type Count = instruction.Count
pub type Action<Item: Owned> = instruction.Action<Item>
pub type Instruction<Item: Owned> = instruction.Instruction<Item>
pub type Outcome<Item: Owned> = instruction.Outcome<Item>
pub type DuplicateItem = ranking.DuplicateItem

pub type Arrangement<Item: Key + Copy + Owned> {
  // The final list, from the top.
  pub readonly items: List<Item>,
  // What came of each instruction, in the order that they were passed.
  pub readonly outcomes: List<Outcome<Item>>,
}

// Builds one list from the ranked items, best first, and the instructions. Taking the strongest
// first, it honors each instruction that some list can meet along with those honored so far.
pub fn arrange<Item: Key + Copy + Owned>(
  ranked: [Item],
  instructions: [Instruction<Item>],
) -> Arrangement<Item> fails DuplicateItem {
  ranking = Ranking<Item>.new(ranked)
  rules =
    List.filled_by(instructions.size, source => ranking.rule_for(instructions[source], source))

  var by_strength = rules.filter_map(rule => rule)
  by_strength.sort_with((a, b) => instructions[a.source].priority > instructions[b.source].priority)
  settlement = settle.settle(by_strength, ranked.size)
  blocks = block.join(settlement.honored, ranked.size) catch _ {
    panic("honored rules don't clash")
  }

  order = layout.lay_out(blocks, ranked.size)

  var outcomes = List<Outcome<Item>>()
  for source, rule in rules {
    outcomes.push(
      if rule is none {
        :absent(ranking.absent_items(instructions[source]))
      } else if settlement.winners.get(source) is some(winners) {
        if winners.is_empty() { :impossible } else { :yielded(winners) }
      } else {
        :honored
      }
    )
  }

  Arrangement { items: order.map(rank => ranked[rank]), outcomes }
}
