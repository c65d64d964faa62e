// Decides which rules are honored, and which rules each of the others yields to.

import ./block { Clash }
import ./packing
import ./rule { Rule }

pub data Settlement {
  // Some list meets all of these. The strongest is first.
  honored: List<Rule> = [],
  // For the source of each other rule, the sources of the rules that it yields to, strongest first.
  // There are none if no list could meet it.
  winners: Map<Size, List<Size>> = Map(),
}

// Takes the rules strongest first, and honors each one that some list of `size` items can meet
// along with those honored so far.
pub fn settle(rules: [Rule], size: Size) -> Settlement {
  var settlement = Settlement {}
  for rule in rules {
    if find_clash(settlement.honored + [rule], size) is some(clash) {
      suspects = involved_in(clash, settlement.honored)
      settlement.winners[rule.source] = winners_over(rule, suspects, size)
    } else {
      settlement.honored.push(rule)
    }
  }

  settlement
}

// Drops each suspect that the loser would lose without, weakest first.
fn winners_over(loser: Rule, take suspects: List<Rule>, size: Size) -> List<Size> {
  var winners = List<Rule>()
  while suspects.pop() is some(weakest) {
    decreases suspects.size

    if find_clash(suspects + winners + [loser], size) is some(clash) {
      suspects = involved_in(clash, suspects)
    } else {
      winners.push(weakest)
    }
  }

  winners.reversed().map(rule => rule.source)
}

fn find_clash(rules: [Rule], size: Size) -> Clash? {
  blocks = block.join(rules, size) catch clash { return clash }
  jam = try packing.find_jam(block.pieces_of(blocks), 0)
  Clash { ranks: jam.flat_map(id => blocks[id].ranks) }
}

fn involved_in(clash: Clash, rules: [Rule]) -> List<Rule> {
  ranks = Set.of(clash.ranks)
  rules.filter(rule => ranks.has(rule.rank))
}
