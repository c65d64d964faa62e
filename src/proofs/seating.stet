// What it means that no list meets some rules. None of this runs.

import ../rule { Rule }

// A list that could be built, as the slot of each rank.
pub spec data Seating { slots: List<Int> }

pub spec fn Seating.slot(self, rank: Int) -> Int { @slots.get(rank) else -1 }

pub spec fn Seating.is_list_of(self, size: Int) -> Bool {
  @slots.size == size and every rank, slot in @slots {
    0 <= slot < size and every other in 0..rank { @slots[other] != slot }
  }
}

pub spec fn Seating.meets(self, rule: Rule) -> Bool {
  match rule.demand {
    :inside(window) => window.first <= @slot(rule.rank) <= window.last
    :after(leader) => @slot(rule.rank) == @slot(leader) + 1
  }
}

pub spec fn Seating.meets_those_on(self, ranks: [Size], rules: [Rule]) -> Bool {
  every rule in rules {
    if ranks.has(rule.rank) { @meets(rule) }
  }
}

pub spec fn name_only_ranks_below(size: Int, rules: [Rule]) -> Bool {
  every rule in rules {
    rule.rank < size and if rule.demand is :after(leader) { leader < size } else { true }
  }
}

// Whether no list of `size` items meets all the rules that are on the items of these ranks.
pub spec fn is_clash(ranks: [Size], rules: [Rule], size: Int) -> Bool {
  opaque
  every seating: Seating {
    not (seating.is_list_of(size) and seating.meets_those_on(ranks, rules))
  }
}

pub spec fn cannot_all_hold(rules: [Rule], size: Int) -> Bool {
  opaque
  every seating: Seating {
    if seating.is_list_of(size) {
      any rule in rules { not seating.meets(rule) }
    }
  }
}

pub proof fn involved_rules_cannot_hold(ranks: [Size], rules: [Rule], kept: [Rule], size: Int) {
  require is_clash(ranks, rules, size),
    every rule in rules {
      if ranks.has(rule.rank) { kept.has(rule) }
    }

  claim cannot_all_hold(kept, size)
}

// Whether no list of `size` items meets the loser along with those of the rules whose sources are
// among the winners.
pub spec fn is_shut_out(loser: Rule, winners: [Size], rules: [Rule], size: Int) -> Bool {
  opaque
  every seating: Seating {
    if seating.is_list_of(size) and seating.meets(loser) {
      any rule in rules { winners.has(rule.source) and not seating.meets(rule) }
    }
  }
}

// Whether no list of `size` items meets the wish at this index along with the binding rules and the
// earlier wishes that were granted.
pub spec fn is_ruled_out(
  at: Int,
  wishes: [Rule],
  granted: [Rule],
  binding: [Rule],
  size: Int,
) -> Bool {
  opaque
  0 <= at < wishes.size and every seating: Seating {
    if seating.is_list_of(size) and seating.meets(wishes[at]) {
      (any rule in binding { not seating.meets(rule) }) or any earlier in 0..at {
        granted.has(wishes[earlier]) and not seating.meets(wishes[earlier])
      }
    }
  }
}
