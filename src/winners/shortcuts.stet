// Decides when `winners.winners_over` takes each shortcut, and keeps what they've found out.

import ../hints { Hints }
import ../proofs/seating { cannot_all_hold, involved_rules_cannot_hold, name_only_ranks_below }
import ../rule { Rule }
import ../trial { Placement, try_together }
import ./forecast
import ./needed { add_needed, add_needed_from_loser }
import ./replay

// Setting up a replay costs about as much as this many trials, and so it waits until that many
// suspects have been dropped in a row.
const long_run = 4

// A forecast can cost about this many trials.
const forecast_cost = 64

// The state of the shortcuts for one loser.
pub type Shortcuts {
  // The sources of the rules that are known to be winners.
  needed: Set<Size>,
  dropped_in_a_row: Size = 0,
  // A forecast that fails is likely to fail again, so only the first long run gets one.
  is_first_run: Bool = true,
}

pub fn Shortcuts.new(loser: Rule, suspects: [Rule], size: Size, hints: Hints) -> Shortcuts {
  proved require name_only_ranks_below(size, suspects + [loser])

  // No drop has cut a group up yet, so the hints still apply.
  var needed = Set<Size>()
  add_needed_from_loser(edit needed, loser, suspects, size, hints)
  Shortcuts { needed }
}

pub fn Shortcuts.is_known_winner(self, suspect: Rule) -> Bool { @needed.has(suspect.source) }

// Learns from a placement that meets the clash's other rules, and so shows that this one is a
// winner.
pub fn Shortcuts.after_win(
  edit self,
  winner: Rule,
  others: [Rule],
  placement: Placement,
  size: Size,
) {
  @dropped_in_a_row = 0
  add_needed(edit @needed, winner, others, placement, size)
}

// Returns the suspects that still have to be looked at. That's all of them, unless this drop makes
// a long run, whose rest it then skips. The winners so far are weakest first.
pub fn Shortcuts.after_drop(
  edit self,
  take suspects: List<Rule>,
  winners: [Rule],
  loser: Rule,
  size: Size,
) -> List<Rule> {
  proved require name_only_ranks_below(size, suspects + winners + [loser])
  proved require cannot_all_hold(suspects + winners + [loser], size)
  claim every rule in result { (old suspects).has(rule) }
  claim cannot_all_hold(result + winners + [loser], size)

  @dropped_in_a_row += 1
  if @dropped_in_a_row != long_run { return suspects }

  rules = suspects[..] + winners.reversed()[..]
  if @is_worth_a_forecast(rules)
      and forecast.all_dropped(loser, rules, @needed, size) is some(dropped) {
    // A forecast goes to the end, so all that it leaves are winners.
    left = without(dropped, suspects, winners, loser, size)
    @needed.extend(left.map(rule => rule.source))
    return left
  }

  @is_first_run = false
  left = without(replay.dropped_next(loser, rules, @needed, size), suspects, winners, loser, size)

  // Drops can cut groups into parts that the hints don't know, so they're no use here.
  add_needed_from_loser(edit @needed, loser, left[..] + winners, size, Hints {})
  left
}

fn Shortcuts.is_worth_a_forecast(self, rules: [Rule]) -> Bool {
  @is_first_run and rules.count(rule => not @is_known_winner(rule)) > forecast_cost
}

// Returns the suspects whose sources a shortcut hasn't dropped. It isn't proved, so a trial has to
// bear it out.
fn without(
  sources: [Size],
  suspects: [Rule],
  winners: [Rule],
  loser: Rule,
  size: Size,
) -> List<Rule> {
  proved require name_only_ranks_below(size, suspects + winners + [loser])
  claim every rule in result { suspects.has(rule) }
  claim cannot_all_hold(result + winners + [loser], size)

  dropped = Set.of(sources)
  fewer = suspects.filter(rule => not dropped.has(rule.source))
  rules = fewer[..] + winners + [loser]
  :clashes(clash) = try_together(rules, size) else panic("the loser still loses")
  proof involved_rules_cannot_hold(clash.ranks, rules, rules, size)
  fewer
}
