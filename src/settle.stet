// Decides which rules are honored, and which rules each of the others yields to.

import ./block { Clash }
import ./packing
import ./rule { Rule }

// For the source of each rule that isn't honored, the sources of the rules that it yields to,
// strongest first. There are none if no list could meet it.
pub type Losses = Map<Size, List<Size>>

// Takes the rules strongest first, and honors each one that some list of `size` items can meet
// along with those honored so far.
pub fn settle(rules: [Rule], size: Size) -> Losses {
  var honored = List<Rule>(), losses = Losses()
  for rule in rules {
    if find_clash(rule, honored, size) is some(clash) {
      losses[rule.source] = winners_over(rule, involved_in(clash, honored), size)
    } else {
      honored.push(rule)
    }
  }

  losses
}

// Drops each suspect that the loser would lose without, weakest first.
fn winners_over(loser: Rule, take suspects: List<Rule>, size: Size) -> List<Size> {
  var winners = List<Rule>()
  while suspects.pop() is some(weakest) {
    decreases suspects.size

    others = suspects[..] + winners[..]
    if winners.last() is some(winner) and are_twins(weakest, winner, others + [loser]) {
      winners.push(weakest)
    } else if find_clash(loser, others, size) is some(clash) {
      suspects = involved_in(clash, suspects)
    } else {
      winners.push(weakest)
    }
  }

  winners.reversed().map(rule => rule.source)
}

// Whether two rules ask the same of items that no other rule names. If a clash needs one of them,
// it needs the other, which saves a search for each of many items that share a window.
fn are_twins(a: Rule, b: Rule, rules: [Rule]) -> Bool {
  a.demand == b.demand and [a, b].all(twin => {
    rules.all(rule => rule.source == twin.source or not rule.names(twin.rank))
  })
}

fn find_clash(newcomer: Rule, others: [Rule], size: Size) -> Clash? {
  blocks = block.join(others + [newcomer], size) catch clash { return clash }
  jam = try packing.find_jam(block.pieces_of(blocks), 0)
  Clash { ranks: jam.flat_map(id => blocks[id].ranks) }
}

fn involved_in(clash: Clash, rules: [Rule]) -> List<Rule> {
  ranks = Set.of(clash.ranks)
  rules.filter(rule => ranks.has(rule.rank))
}
