// Decides how near each rule gets, and which stronger rules keep it from getting nearer.

part proofs/settle

import ./blame
import ./block { Clash }
import ./forecast
import ./group_blame
import ./hints { Hints }
import ./instruction { Count }
import ./proofs/seating { Seating, is_clash, is_ruled_out, is_shut_out, name_only_ranks_below }
import ./replay
import ./rule { Demand, Rule }
import ./trial { Placement, try_together }

// The lists hold a rule's winners: the sources of the rules that keep it from a smaller miss, or
// outside its leeway, strongest first. There are none if no list at all could do better.
pub type Verdict = honored | near(Count, List<Size>) | lost(List<Size>)

// Returns none if the rule has no effect.
pub fn Verdict.miss(self) -> Count? {
  match self {
    :honored => 0
    :near(miss, _) => miss
    :lost(_) => none
  }
}

pub data Settlement {
  // By source.
  verdicts: Map<Size, Verdict>,
  // The rules that weren't lost, each widened by its miss.
  binding: List<Rule>,
}

// Takes the rules strongest first, and gives each the smallest miss within its leeway that some
// list of `size` items allows along with those that bind so far.
pub fn settle(rules: [Rule], size: Size) -> Settlement {
  proved require rules.all_distinct(rule => rule.source) and name_only_ranks_below(size, rules)
  claim result.is_for(rules, size) and result.blames_earlier_winners(rules)
  claim result.is_justified(rules, size)

  var verdicts = Map<Size, Verdict>(), binding = List<Rule>(), hints = Hints {}

  // In a bulk edit, each rule misses by about as much as the last one that asked for the same.
  var last_misses = Map<Demand, Count>()
  for at, rule in rules {
    invariant Settlement { verdicts, binding }.is_for(rules[..at], size)
    invariant Settlement { verdicts, binding }.blames_earlier_winners(rules[..at])
    invariant Settlement { verdicts, binding }.is_justified(rules[..at], size)

    verdict = judge(rule, binding, size, last_misses.get(rule.demand) else 1, edit hints)
    if verdict is :near(miss, _) { last_misses[rule.demand] = miss }
    spec stronger = binding
    if verdict.miss() is some(miss) { binding.push(rule.widened(miss, size)) }
    verdicts[rule.source] = verdict
    proof still_justified(verdicts, rules[..at + 1], stronger, binding, size)
  }

  Settlement { verdicts, binding }
}

// Takes the wishes in order, and returns each that some list allows along with the binding rules
// and the wishes granted so far. Unlike a rule, a wish costs no other rule anything.
pub fn grant(wishes: [Rule], binding: [Rule], size: Size) -> List<Rule> {
  proved require name_only_ranks_below(size, binding + wishes)
  claim every rule in result { wishes.has(rule) }
  claim every at, wish in wishes {
    result.has(wish) or is_ruled_out(at, wishes, result, binding, size)
  }

  var granted = List<Rule>(), hints = Hints {}
  for next, wish in wishes {
    invariant every rule in granted { wishes[..next].has(rule) }

    if hints.try_together(wish, binding + granted[..], size) is :fits(_) { granted.push(wish) }
  }

  granted
}

// `likely_miss` and `hints` only decide how long this takes.
fn judge(
  rule: Rule,
  binding: [Rule],
  size: Size,
  likely_miss: Count,
  edit hints: Hints,
) -> Verdict {
  proved require name_only_ranks_below(size, binding + [rule])
  claim result.is_justified(rule, binding, size)
  claim every source in result.winners() {
    any winner in binding { winner.source == source }
  }

  :clashes(in_full) = hints.try_together(rule, binding, size) else return :honored
  if rule.leeway == 0 {
    return :lost(winners_in(in_full, rule, binding, size, hints))
  }

  widest = rule.widened(rule.leeway, size)
  if hints.try_together(widest, binding, size) is :clashes(clash) {
    return :lost(winners_in(clash, widest, binding, size, hints))
  }

  // There's a list for `miss`, and `clash` shows that there's none for `too_near`. The guesses move
  // away from the likely miss in growing strides, and halve the gap once they overshoot.
  var miss = rule.leeway, too_near: Count = 0, clash = in_full
  var next = i128(min(likely_miss, miss - 1)), stride: i128 = 1
  while miss - too_near > 1 {
    guess: Count = if too_near < next < miss { Int(next) } else { too_near + (miss - too_near) / 2 }
    if hints.try_together(rule.widened(guess, size), binding, size) is :clashes(found) {
      too_near = guess
      clash = found
      next = guess + stride
    } else {
      miss = guess
      next = guess - stride
    }

    stride = min(2 * stride, i128(miss))
  }

  :near(miss, winners_in(clash, rule.widened(too_near, size), binding, size, hints))
}

fn winners_in(clash: Clash, loser: Rule, binding: [Rule], size: Size, hints: Hints) -> List<Size> {
  proved require name_only_ranks_below(size, binding + [loser])
  proved require is_clash(clash.ranks, binding + [loser], size)
  claim is_shut_out(loser, result, binding, size)
  claim every source in result {
    any rule in binding { rule.source == source }
  }

  winners_over(loser, suspects_in(clash, loser, binding, size), size, hints)
}

// Returns some binding rules that are enough to shut the loser out.
fn suspects_in(clash: Clash, loser: Rule, binding: [Rule], size: Size) -> List<Rule> {
  proved require name_only_ranks_below(size, binding + [loser])
  proved require is_clash(clash.ranks, binding + [loser], size)
  claim every rule in result { binding.has(rule) }
  claim cannot_all_hold(result + [loser], size)

  involved = involved_in(clash, binding)

  // The shortcut isn't proved, so a search has to bear it out.
  fewer = blame.without_idle(loser, involved, size)
  if fewer.size < involved.size and try_together(loser, fewer, size) is :clashes(same) {
    proof involved_rules_cannot_hold(same.ranks, fewer + [loser], fewer + [loser], size)
    return fewer
  }

  involved
}

// Setting up a replay costs about as much as this many trials, and so it waits until that many
// suspects have been dropped in a row.
const long_run = 4

// A forecast can cost about this many trials.
const forecast_cost = 64

// Drops each suspect that the loser would lose without, weakest first.
fn winners_over(loser: Rule, take suspects: List<Rule>, size: Size, hints: Hints) -> List<Size> {
  proved require name_only_ranks_below(size, suspects + [loser])
  proved require cannot_all_hold(suspects + [loser], size)
  claim is_shut_out(loser, result, old suspects, size)
  claim every source in result {
    any rule in old suspects { rule.source == source }
  }

  var winners = List<Rule>(), needed = Set<Size>()
  var dropped_in_a_row = 0, is_first_run = true
  add_needed_from_loser(edit needed, loser, suspects, size, hints)
  while suspects.pop() is some(weakest) {
    decreases suspects.size
    invariant every rule in suspects { (old suspects).has(rule) }
    invariant every rule in winners { (old suspects).has(rule) }
    invariant cannot_all_hold(suspects + winners + [loser], size)

    if needed.has(weakest.source) {
      winners.push(weakest)
      continue
    }

    others = suspects[..] + winners[..]
    match try_together(loser, others, size) {
      :clashes(clash) => {
        suspects = involved_in(clash, suspects)
        proof involved_rules_cannot_hold(
          clash.ranks,
          others + [loser],
          suspects + winners + [loser],
          size,
        )

        dropped_in_a_row += 1
        if dropped_in_a_row == long_run {
          dropped = rest_of_run(
            loser,
            suspects[..] + winners.reversed()[..],
            edit needed,
            size,
            is_first_run,
          )
          suspects = without(dropped, suspects, winners, loser, size)
          add_needed_from_loser(edit needed, loser, suspects[..] + winners[..], size)
          is_first_run = false
        }
      }
      :fits(placement) => {
        dropped_in_a_row = 0
        winners.push(weakest)
        add_needed(edit needed, weakest, others + [loser], placement, size)
      }
    }
  }

  winners.reversed().map(rule => rule.source)
}

// Returns the sources of suspects that would be dropped next. The rules are the suspects and the
// winners, strongest first. A forecast that fails is likely to fail again, so it's only tried once.
// One that succeeds shows that all the other rules are needed.
fn rest_of_run(
  loser: Rule,
  rules: [Rule],
  edit needed: Set<Size>,
  size: Size,
  is_first_run: Bool,
) -> Set<Size> {
  proved require name_only_ranks_below(size, rules + [loser])

  if is_first_run
      and rules.count(rule => not needed.has(rule.source)) > forecast_cost
      and forecast.all_dropped(loser, rules, needed, size) is some(sources) {
    dropped = Set.of(sources)
    needed.extend(rules.map(rule => rule.source).filter(source => not dropped.has(source)))
    return dropped
  }

  Set.of(replay.dropped_next(loser, rules, needed, size))
}

// Returns the suspects that a shortcut hasn't dropped. It isn't proved, so a search has to bear it
// out.
fn without(
  dropped: Set<Size>,
  suspects: [Rule],
  winners: [Rule],
  loser: Rule,
  size: Size,
) -> List<Rule> {
  proved require name_only_ranks_below(size, suspects + winners + [loser])
  claim every rule in result { suspects.has(rule) }
  claim cannot_all_hold(result + winners + [loser], size)

  fewer = suspects.filter(rule => not dropped.has(rule.source))
  others = fewer[..] + winners
  :clashes(clash) = try_together(loser, others, size) else panic("the loser still loses")
  proof involved_rules_cannot_hold(clash.ranks, others + [loser], fewer + winners + [loser], size)
  fewer
}

// Among groups, a placement without the loser often shows more than one without a suspect does. The
// other rules are enough to shut the loser out.
pub fn add_needed_from_loser(
  edit needed: Set<Size>,
  loser: Rule,
  others: [Rule],
  size: Size,
  hints: Hints = Hints {},
) {
  proved require name_only_ranks_below(size, others + [loser])

  if others.any(rule => rule.demand is :after(_))
      and not others.all(rule => needed.has(rule.source))
      and hints.try_briefly(others, size) is some(:fits(placement)) {
    add_needed(edit needed, loser, others, placement, size)
  }
}

// The placement meets all of a clash's rules but `broken`, so the clash needs that one. This adds
// its source, and those of any others that the placement shows to be needed.
pub fn add_needed(
  edit needed: Set<Size>,
  broken: Rule,
  others: [Rule],
  placement: Placement,
  size: Size,
) {
  needed.add(broken.source)
  needed.extend(blame.also_needed(broken, others, placement))
  needed.extend(group_blame.also_needed(broken, others, placement, needed, size))
}

fn involved_in(clash: Clash, rules: [Rule]) -> List<Rule> {
  ranks = Set.of(clash.ranks)
  rules.filter(rule => ranks.has(rule.rank))
}

pub spec fn Verdict.winners(self) -> [Size] {
  match self {
    :honored => []
    :near(_, winners) | :lost(winners) => winners
  }
}

// Whether no list could do better for the rule, and keep the winners among the binding rules.
pub spec fn Verdict.is_justified(self, rule: Rule, binding: [Rule], size: Size) -> Bool {
  match self {
    :honored => true
    :near(miss, winners) =>
      1 <= miss <= rule.leeway and is_shut_out(rule.widened(miss - 1, size), winners, binding, size)
    :lost(winners) => is_shut_out(rule.widened(rule.leeway, size), winners, binding, size)
  }
}

pub spec fn Settlement.is_justified(self, rules: [Rule], size: Size) -> Bool {
  every rule in rules {
    @verdicts.get(rule.source) is some(verdict) and verdict.is_justified(rule, @binding, size)
  }
}

pub spec fn Settlement.miss_of(self, source: Size) -> Count? {
  if @verdicts.get(source) is some(verdict) { verdict.miss() } else { none }
}

// Whether the binding rules are just those of these that weren't lost, each widened by its miss.
pub spec fn Settlement.is_for(self, rules: [Rule], size: Size) -> Bool {
  (every rule in rules {
    if @miss_of(rule.source) is some(miss) { @binding.has(rule.widened(miss, size)) }
  })
    and every kept in @binding {
      any rule in rules {
        @miss_of(rule.source) is some(miss) and kept == rule.widened(miss, size)
      }
    }
}

// Whether each rule's winners come before it, and weren't lost themselves.
pub spec fn Settlement.blames_earlier_winners(self, rules: [Rule]) -> Bool {
  every at, loser in rules {
    @verdicts.get(loser.source) is some(verdict) and every winner in verdict.winners() {
      @miss_of(winner) is not none and any earlier in 0..at { rules[earlier].source == winner }
    }
  }
}
