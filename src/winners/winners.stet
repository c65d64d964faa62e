// Chooses which stronger rules to name as a loser's winners. The rest of this folder serves only
// that choice, and other code needs only `winners_in`.
//
// A loser may have several collisions, and callers rely on being told of the same one each time. It
// comes from two steps. `suspects_in` takes the rules on the items of the loser's clash, less those
// that `blame.without_idle` drops. `winners_over` then tries the loser without each suspect in
// turn.
//
// That takes a trial for each suspect of each loser, which is too slow for a bulk edit. So the
// second step has shortcuts, which never change its answer. winners.tests checks that against a
// model that has none.
//
// shortcuts.stet decides when to use each of these:
// - needed.stet finds several winners from one placement. It's used at the start, whenever a trial
//   fits, and after a replay. It asks blame.stet about lone items, and group_blame.stet about
//   groups. The second cuts a block up with breakdown.stet, and fits the parts in with train.stet.
// - forecast.stet finds all the winners by binary search, though it can't always tell. It's tried
//   once, at the first long run of drops, if many suspects are left.
// - replay.stet makes the trials of a long run of drops more cheaply, with the help of
//   overlaps.stet. It's used for each long run that no forecast has settled.

import ../block { Clash }
import ../hints { Hints }
import ../proofs/seating {
  Seating, cannot_all_hold, involved_rules_cannot_hold, is_clash, is_shut_out,
  name_only_ranks_below,
}
import ../rule { Rule }
import ../trial { try_together }
import ./blame
import ./shortcuts { Shortcuts }

// Returns the sources of the loser's winners, strongest first.
pub fn winners_in(
  clash: Clash,
  loser: Rule,
  binding: [Rule],
  size: Size,
  hints: Hints,
) -> List<Size> {
  proved require name_only_ranks_below(size, binding + [loser])
  proved require is_clash(clash.ranks, binding + [loser], size)
  claim is_shut_out(loser, result, binding, size)
  claim every source in result {
    any rule in binding { rule.source == source }
  }

  winners_over(loser, suspects_in(clash, loser, binding, size), size, hints)
}

// Returns some binding rules that are enough to shut the loser out.
fn suspects_in(clash: Clash, loser: Rule, binding: [Rule], size: Size) -> List<Rule> {
  proved require name_only_ranks_below(size, binding + [loser])
  proved require is_clash(clash.ranks, binding + [loser], size)
  claim every rule in result { binding.has(rule) }
  claim cannot_all_hold(result + [loser], size)

  involved = involved_in(clash, binding)

  // `without_idle` isn't proved, so a trial has to bear it out.
  fewer = blame.without_idle(loser, involved, size)
  if fewer.size < involved.size and try_together(fewer + [loser], size) is :clashes(same) {
    proof involved_rules_cannot_hold(same.ranks, fewer + [loser], fewer + [loser], size)
    return fewer
  }

  involved
}

// Drops each suspect that the loser would lose without, weakest first, along with any on items that
// the new clash leaves out. The others are the winners.
fn winners_over(loser: Rule, take suspects: List<Rule>, size: Size, hints: Hints) -> List<Size> {
  proved require name_only_ranks_below(size, suspects + [loser])
  proved require cannot_all_hold(suspects + [loser], size)
  claim is_shut_out(loser, result, old suspects, size)
  claim every source in result {
    any rule in old suspects { rule.source == source }
  }

  var winners = List<Rule>(), shortcuts = Shortcuts(loser, suspects, size, hints)
  while suspects.pop() is some(weakest) {
    decreases suspects.size
    invariant every rule in suspects { (old suspects).has(rule) }
    invariant every rule in winners { (old suspects).has(rule) }
    invariant cannot_all_hold(suspects + winners + [loser], size)

    if shortcuts.is_known_winner(weakest) {
      winners.push(weakest)
      continue
    }

    others = suspects[..] + winners[..] + [loser]
    match try_together(others, size) {
      :clashes(clash) => {
        suspects = involved_in(clash, suspects)
        proof involved_rules_cannot_hold(clash.ranks, others, suspects + winners + [loser], size)
        suspects = shortcuts.after_drop(suspects, winners, loser, size)
      }
      :fits(placement) => {
        winners.push(weakest)
        shortcuts.after_win(weakest, others, placement, size)
      }
      :gave_up => panic("a full trial never gives up")
    }
  }

  winners.reversed().map(rule => rule.source)
}

fn involved_in(clash: Clash, rules: [Rule]) -> List<Rule> {
  ranks = Set.of(clash.ranks)
  rules.filter(rule => ranks.has(rule.rank))
}
