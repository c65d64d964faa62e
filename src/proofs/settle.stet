// Why the rules that are left as suspects still shut a loser out.

part of settle

spec fn cannot_all_hold(rules: [Rule], size: Int) -> Bool {
  opaque
  every seating: Seating {
    if seating.is_list_of(size) {
      any rule in rules { not seating.meets(rule) }
    }
  }
}

proof fn involved_rules_cannot_hold(ranks: [Size], rules: [Rule], kept: [Rule], size: Int) {
  require is_clash(ranks, rules, size),
    every rule in rules {
      if ranks.has(rule.rank) { kept.has(rule) }
    }

  claim cannot_all_hold(kept, size)
}

// More binding rules only shut a rule out further.
proof fn still_justified(
  verdicts: Map<Size, Verdict>,
  rules: [Rule],
  some_binding: [Rule],
  binding: [Rule],
  size: Size,
) {
  require every rule in rules {
    verdicts.get(rule.source) is some(verdict) and verdict.is_justified(rule, some_binding, size)
  }

  require every rule in some_binding { binding.has(rule) }
  claim every rule in rules {
    verdicts.get(rule.source) is some(verdict) and verdict.is_justified(rule, binding, size)
  }
}
