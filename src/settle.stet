// Decides which rules are honored, and which rules each of the others yields to.

part proofs/settle

import ./blame { Placement }
import ./block { Block, Clash, block_is_seated_whole, share_no_item }
import ./packing { Piece }
import ./proofs/fit { Packing, cannot_fit }
import ./proofs/seating { Seating, is_clash, is_shut_out, name_only_ranks_below, still_shut_out }
import ./rule { Rule }

// For the source of each rule that isn't honored, the sources of the rules that it yields to,
// strongest first. There are none if no list could meet it.
pub type Losses = Map<Size, List<Size>>

// Takes the rules strongest first, and honors each one that some list of `size` items can meet
// along with those honored so far.
pub fn settle(rules: [Rule], size: Size) -> Losses {
  proved require rules.all_distinct(rule => rule.source) and name_only_ranks_below(size, rules)
  claim blames_earlier_winners(result, rules)
  claim every loser, winners in result { is_shut_out(loser, winners, rules, size) }

  var honored = List<Rule>(), losses = Losses()
  for at, rule in rules {
    invariant blames_earlier_winners(losses, rules[..at])
    invariant every winner in honored { rules[..at].has(winner) and not losses.has(winner.source) }
    invariant every later in at..rules.size { not losses.has(rules[later].source) }
    invariant every loser, winners in losses { is_shut_out(loser, winners, rules, size) }

    if try_together(rule, honored, size) is :clashes(clash) {
      suspects = suspects_in(clash, rule, honored, size)
      spec involved = suspects + [rule]
      losses[rule.source] = winners_over(rule, suspects, size)
      proof still_shut_out(rule.source, losses[rule.source], involved, rules, size)
    } else {
      honored.push(rule)
    }
  }

  losses
}

// Returns some honored rules that are enough to shut the loser out.
fn suspects_in(clash: Clash, loser: Rule, honored: [Rule], size: Size) -> List<Rule> {
  proved require name_only_ranks_below(size, honored + [loser])
  proved require is_clash(clash.ranks, honored + [loser], size)
  claim every rule in result { honored.has(rule) }
  claim cannot_all_hold(result + [loser], size)

  involved = involved_in(clash, honored)

  // The shortcut isn't proved, so a search has to bear it out.
  fewer = blame.without_idle(loser, involved, size)
  if fewer.size < involved.size and try_together(loser, fewer, size) is :clashes(same) {
    proof involved_rules_cannot_hold(same.ranks, fewer + [loser], fewer + [loser], size)
    return fewer
  }

  involved
}

// Drops each suspect that the loser would lose without, weakest first.
fn winners_over(loser: Rule, take suspects: List<Rule>, size: Size) -> List<Size> {
  proved require name_only_ranks_below(size, suspects + [loser])
  proved require cannot_all_hold(suspects + [loser], size)
  claim is_shut_out(loser.source, result, old suspects + [loser], size)
  claim every source in result {
    any rule in old suspects { rule.source == source }
  }

  var winners = List<Rule>(), needed = Set<Size>()
  while suspects.pop() is some(weakest) {
    decreases suspects.size
    invariant every rule in suspects { (old suspects).has(rule) }
    invariant every rule in winners { (old suspects).has(rule) }
    invariant cannot_all_hold(suspects + winners + [loser], size)

    if needed.has(weakest.source) {
      winners.push(weakest)
      continue
    }

    others = suspects[..] + winners[..]
    match try_together(loser, others, size) {
      :clashes(clash) => {
        suspects = involved_in(clash, suspects)
        proof involved_rules_cannot_hold(
          clash.ranks,
          others + [loser],
          suspects + winners + [loser],
          size,
        )
      }
      :fits(placement) => {
        winners.push(weakest)
        needed.extend(blame.also_needed(weakest, others + [loser], placement))
      }
    }
  }

  winners.reversed().map(rule => rule.source)
}

type Trial = fits(Placement) | clashes(Clash)

fn try_together(newcomer: Rule, others: [Rule], size: Size) -> Trial {
  proved require name_only_ranks_below(size, others + [newcomer])
  claim if result is :clashes(clash) { is_clash(clash.ranks, others + [newcomer], size) }

  blocks = block.join(others + [newcomer], size) catch clash { return :clashes(clash) }
  pieces = block.pieces_of(blocks)
  match packing.pack(pieces, 0) {
    :fits(spots) => :fits(Placement { blocks, spots })
    :jammed(jam) => {
      ranks = jam.flat_map(id => blocks[id].ranks)
      proof jam_is_clash(jam, pieces, blocks, ranks, others + [newcomer], size)
      :clashes(Clash { ranks })
    }
  }
}

fn involved_in(clash: Clash, rules: [Rule]) -> List<Rule> {
  ranks = Set.of(clash.ranks)
  rules.filter(rule => ranks.has(rule.rank))
}

// Whether each loser yields only to rules that come before it and aren't losers themselves.
pub spec fn blames_earlier_winners(losses: Losses, rules: [Rule]) -> Bool {
  every at, loser in rules {
    if losses.get(loser.source) is some(winners) {
      every winner in winners {
        not losses.has(winner) and any earlier in 0..at { rules[earlier].source == winner }
      }
    }
  }
}
