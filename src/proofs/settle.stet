// Why a verdict stays justified as weaker rules are settled.

part of settle

// More binding rules only shut a rule out further.
proof fn still_justified(
  verdicts: Map<Size, Verdict>,
  rules: [Rule],
  some_binding: [Rule],
  binding: [Rule],
  size: Size,
) {
  require every rule in rules {
    verdicts.get(rule.source) is some(verdict) and verdict.is_justified(rule, some_binding, size)
  }

  require every rule in some_binding { binding.has(rule) }
  claim every rule in rules {
    verdicts.get(rule.source) is some(verdict) and verdict.is_justified(rule, binding, size)
  }
}
