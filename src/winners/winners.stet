// Chooses which stronger rules to name as a loser's winners.

import ../block { Clash }
import ../hints { Hints }
import ../proofs/seating {
  Seating, cannot_all_hold, involved_rules_cannot_hold, is_clash, is_shut_out,
  name_only_ranks_below,
}
import ../rule { Rule }
import ../trial { try_together }
import ./blame
import ./forecast
import ./needed { add_needed, add_needed_from_loser }
import ./replay

// Returns the sources of the loser's winners, strongest first.
pub fn winners_in(
  clash: Clash,
  loser: Rule,
  binding: [Rule],
  size: Size,
  hints: Hints,
) -> List<Size> {
  proved require name_only_ranks_below(size, binding + [loser])
  proved require is_clash(clash.ranks, binding + [loser], size)
  claim is_shut_out(loser, result, binding, size)
  claim every source in result {
    any rule in binding { rule.source == source }
  }

  winners_over(loser, suspects_in(clash, loser, binding, size), size, hints)
}

// Returns some binding rules that are enough to shut the loser out.
fn suspects_in(clash: Clash, loser: Rule, binding: [Rule], size: Size) -> List<Rule> {
  proved require name_only_ranks_below(size, binding + [loser])
  proved require is_clash(clash.ranks, binding + [loser], size)
  claim every rule in result { binding.has(rule) }
  claim cannot_all_hold(result + [loser], size)

  involved = involved_in(clash, binding)

  // The shortcut isn't proved, so a search has to bear it out.
  fewer = blame.without_idle(loser, involved, size)
  if fewer.size < involved.size and try_together(loser, fewer, size) is :clashes(same) {
    proof involved_rules_cannot_hold(same.ranks, fewer + [loser], fewer + [loser], size)
    return fewer
  }

  involved
}

// Setting up a replay costs about as much as this many trials, and so it waits until that many
// suspects have been dropped in a row.
const long_run = 4

// A forecast can cost about this many trials.
const forecast_cost = 64

// Drops each suspect that the loser would lose without, weakest first.
fn winners_over(loser: Rule, take suspects: List<Rule>, size: Size, hints: Hints) -> List<Size> {
  proved require name_only_ranks_below(size, suspects + [loser])
  proved require cannot_all_hold(suspects + [loser], size)
  claim is_shut_out(loser, result, old suspects, size)
  claim every source in result {
    any rule in old suspects { rule.source == source }
  }

  var winners = List<Rule>(), needed = Set<Size>()
  var dropped_in_a_row = 0, is_first_run = true
  add_needed_from_loser(edit needed, loser, suspects, size, hints)
  while suspects.pop() is some(weakest) {
    decreases suspects.size
    invariant every rule in suspects { (old suspects).has(rule) }
    invariant every rule in winners { (old suspects).has(rule) }
    invariant cannot_all_hold(suspects + winners + [loser], size)

    if needed.has(weakest.source) {
      winners.push(weakest)
      continue
    }

    others = suspects[..] + winners[..]
    match try_together(loser, others, size) {
      :clashes(clash) => {
        suspects = involved_in(clash, suspects)
        proof involved_rules_cannot_hold(
          clash.ranks,
          others + [loser],
          suspects + winners + [loser],
          size,
        )

        dropped_in_a_row += 1
        if dropped_in_a_row == long_run {
          dropped = rest_of_run(
            loser,
            suspects[..] + winners.reversed()[..],
            edit needed,
            size,
            is_first_run,
          )
          suspects = without(dropped, suspects, winners, loser, size)
          add_needed_from_loser(edit needed, loser, suspects[..] + winners[..], size)
          is_first_run = false
        }
      }
      :fits(placement) => {
        dropped_in_a_row = 0
        winners.push(weakest)
        add_needed(edit needed, weakest, others + [loser], placement, size)
      }
    }
  }

  winners.reversed().map(rule => rule.source)
}

// Returns the sources of suspects that would be dropped next. The rules are the suspects and the
// winners, strongest first. A forecast that fails is likely to fail again, so it's only tried once.
// One that succeeds shows that all the other rules are needed.
fn rest_of_run(
  loser: Rule,
  rules: [Rule],
  edit needed: Set<Size>,
  size: Size,
  is_first_run: Bool,
) -> Set<Size> {
  proved require name_only_ranks_below(size, rules + [loser])

  if is_first_run
      and rules.count(rule => not needed.has(rule.source)) > forecast_cost
      and forecast.all_dropped(loser, rules, needed, size) is some(sources) {
    dropped = Set.of(sources)
    needed.extend(rules.map(rule => rule.source).filter(source => not dropped.has(source)))
    return dropped
  }

  Set.of(replay.dropped_next(loser, rules, needed, size))
}

// Returns the suspects that a shortcut hasn't dropped. It isn't proved, so a search has to bear it
// out.
fn without(
  dropped: Set<Size>,
  suspects: [Rule],
  winners: [Rule],
  loser: Rule,
  size: Size,
) -> List<Rule> {
  proved require name_only_ranks_below(size, suspects + winners + [loser])
  claim every rule in result { suspects.has(rule) }
  claim cannot_all_hold(result + winners + [loser], size)

  fewer = suspects.filter(rule => not dropped.has(rule.source))
  others = fewer[..] + winners
  :clashes(clash) = try_together(loser, others, size) else panic("the loser still loses")
  proof involved_rules_cannot_hold(clash.ranks, others + [loser], fewer + winners + [loser], size)
  fewer
}

fn involved_in(clash: Clash, rules: [Rule]) -> List<Rule> {
  ranks = Set.of(clash.ranks)
  rules.filter(rule => ranks.has(rule.rank))
}
