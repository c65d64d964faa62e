// Decides how near each rule gets. Which stronger rules are named for keeping it from getting
// nearer is up to winners/winners.stet.

part proofs/settle

import ./hints { Hints }
import ./instruction { Count }
import ./proofs/seating { is_ruled_out, is_shut_out, name_only_ranks_below }
import ./rule { Demand, Rule }
import ./winners/winners { winners_in }

// The lists hold a rule's winners: the sources of the rules that keep it from a smaller miss, or
// outside its leeway, strongest first. There are none if no list at all could do better.
pub type Verdict = honored | near(Count, List<Size>) | lost(List<Size>)

// Returns none if the rule has no effect.
pub fn Verdict.miss(self) -> Count? {
  match self {
    :honored => 0
    :near(miss, _) => miss
    :lost(_) => none
  }
}

pub data Settlement {
  // By source.
  verdicts: Map<Size, Verdict>,
  // The rules that weren't lost, each widened by its miss.
  binding: List<Rule>,
}

// Takes the rules strongest first, and gives each the smallest miss within its leeway that some
// list of `size` items allows along with those that bind so far.
pub fn settle(rules: [Rule], size: Size) -> Settlement {
  proved require rules.all_distinct(rule => rule.source) and name_only_ranks_below(size, rules)
  claim result.is_for(rules, size) and result.blames_earlier_winners(rules)
  claim result.is_justified(rules, size)

  var verdicts = Map<Size, Verdict>(), binding = List<Rule>(), hints = Hints {}

  // In a bulk edit, each rule misses by about as much as the last one that asked for the same.
  var last_misses = Map<Demand, Count>()
  for at, rule in rules {
    invariant Settlement { verdicts, binding }.is_for(rules[..at], size)
    invariant Settlement { verdicts, binding }.blames_earlier_winners(rules[..at])
    invariant Settlement { verdicts, binding }.is_justified(rules[..at], size)

    verdict = judge(rule, binding, size, last_misses.get(rule.demand) else 1, edit hints)
    if verdict is :near(miss, _) { last_misses[rule.demand] = miss }
    spec stronger = binding
    if verdict.miss() is some(miss) { binding.push(rule.widened(miss, size)) }
    verdicts[rule.source] = verdict
    proof still_justified(verdicts, rules[..at + 1], stronger, binding, size)
  }

  Settlement { verdicts, binding }
}

// Takes the wishes in order, and returns each that some list allows along with the binding rules
// and the wishes granted so far. Unlike a rule, a wish costs no other rule anything.
pub fn grant(wishes: [Rule], binding: [Rule], size: Size) -> List<Rule> {
  proved require name_only_ranks_below(size, binding + wishes)
  claim every rule in result { wishes.has(rule) }
  claim every at, wish in wishes {
    result.has(wish) or is_ruled_out(at, wishes, result, binding, size)
  }

  var granted = List<Rule>(), hints = Hints {}
  for next, wish in wishes {
    invariant every rule in granted { wishes[..next].has(rule) }

    if hints.try_and_remember(binding + granted[..] + [wish], size) is :fits(_) {
      granted.push(wish)
    }
  }

  granted
}

// `likely_miss` and `hints` only decide how long this takes.
fn judge(
  rule: Rule,
  binding: [Rule],
  size: Size,
  likely_miss: Count,
  edit hints: Hints,
) -> Verdict {
  proved require name_only_ranks_below(size, binding + [rule])
  claim result.is_justified(rule, binding, size)
  claim every source in result.winners() {
    any winner in binding { winner.source == source }
  }

  :clashes(in_full) = hints.try_and_remember(binding + [rule], size) else return :honored
  if rule.leeway == 0 {
    return :lost(winners_in(in_full, rule, binding, size, hints))
  }

  widest = rule.widened(rule.leeway, size)
  if hints.try_and_remember(binding + [widest], size) is :clashes(clash) {
    return :lost(winners_in(clash, widest, binding, size, hints))
  }

  // There's a list for `miss`, and `clash` shows that there's none for `too_near`. The guesses move
  // away from the likely miss in growing strides, and halve the gap once they overshoot.
  var miss = rule.leeway, too_near: Count = 0, clash = in_full
  var next = i128(min(likely_miss, miss - 1)), stride: i128 = 1
  while miss - too_near > 1 {
    guess: Count = if too_near < next < miss { Int(next) } else { too_near + (miss - too_near) / 2 }
    if hints.try_and_remember(binding + [rule.widened(guess, size)], size) is :clashes(found) {
      too_near = guess
      clash = found
      next = guess + stride
    } else {
      miss = guess
      next = guess - stride
    }

    stride = min(2 * stride, i128(miss))
  }

  :near(miss, winners_in(clash, rule.widened(too_near, size), binding, size, hints))
}

pub spec fn Verdict.winners(self) -> [Size] {
  match self {
    :honored => []
    :near(_, winners) | :lost(winners) => winners
  }
}

// Whether no list could do better for the rule, and keep the winners among the binding rules.
pub spec fn Verdict.is_justified(self, rule: Rule, binding: [Rule], size: Size) -> Bool {
  match self {
    :honored => true
    :near(miss, winners) =>
      1 <= miss <= rule.leeway and is_shut_out(rule.widened(miss - 1, size), winners, binding, size)
    :lost(winners) => is_shut_out(rule.widened(rule.leeway, size), winners, binding, size)
  }
}

pub spec fn Settlement.is_justified(self, rules: [Rule], size: Size) -> Bool {
  every rule in rules {
    @verdicts.get(rule.source) is some(verdict) and verdict.is_justified(rule, @binding, size)
  }
}

pub spec fn Settlement.miss_of(self, source: Size) -> Count? {
  if @verdicts.get(source) is some(verdict) { verdict.miss() } else { none }
}

// Whether the binding rules are just those of these that weren't lost, each widened by its miss.
pub spec fn Settlement.is_for(self, rules: [Rule], size: Size) -> Bool {
  (every rule in rules {
    if @miss_of(rule.source) is some(miss) { @binding.has(rule.widened(miss, size)) }
  })
    and every kept in @binding {
      any rule in rules {
        @miss_of(rule.source) is some(miss) and kept == rule.widened(miss, size)
      }
    }
}

// Whether each rule's winners come before it, and weren't lost themselves.
pub spec fn Settlement.blames_earlier_winners(self, rules: [Rule]) -> Bool {
  every at, loser in rules {
    @verdicts.get(loser.source) is some(verdict) and every winner in verdict.winners() {
      @miss_of(winner) is not none and any earlier in 0..at { rules[earlier].source == winner }
    }
  }
}
