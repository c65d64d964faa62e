import random { Rng }

import ../instruction { Count }
import ../rows { inside }
import ../settle { settle }
import ./forecast
import ./replay

// A loser may have several collisions, and callers rely on being told of the same one each time.
// This is how it's chosen, with a search for every suspect and no shortcuts.
fn plain_winners(loser: Rule, take suspects: List<Rule>, size: Size) -> List<Size> {
  var winners = List<Rule>()
  while suspects.pop() is some(weakest) {
    if try_together(suspects[..] + winners[..] + [loser], size) is :clashes(clash) {
      suspects.retain(rule => clash.ranks.has(rule.rank))
    } else {
      winners.push(weakest)
    }
  }

  winners.reversed().map(rule => rule.source)
}

// Bulk edits in any order: some tie the first `tied` items together, and the others give each of a
// run of items a window.
fn drawn_rules(edit rng: Rng, size: Size) -> List<Rule> {
  tied = 2 + rng.below(size - 1)
  group_size = if rng.below(2) == 0 { tied } else { 2 + rng.below(8) }
  links = List
    .filled_by(tied, rank => Size(rank))
    .filter(rank => rank % group_size > 0)
    .map(rank => Rule { source: 0, rank, demand: :after(rank - 1) })

  var edits: List<List<Rule>> = [links]
  if rng.below(8) == 0 { edits.push(links) }
  for _ in 0..1 + rng.below(4) { edits.push(drawn_windows(edit rng, size)) }
  if rng.below(4) == 0 {
    leader = if rng.below(2) == 0 { tied - 1 } else { rng.below(size) }
    edits.push([0, rng.below(size)].map(rank => Rule { source: 0, rank, demand: :after(leader) }))
  }

  for edit rules in edits {
    if rng.below(4) == 0 { rules.reverse() }
    if rng.below(4) == 0 { rng.shuffle(edit rules) }
  }

  if rng.below(2) == 0 { rng.shuffle(edit edits) }
  all = edits.flat_map(rules => rules)
  List.filled_by(all.size, source => Rule { ..all[source], source })
}

fn drawn_windows(edit rng: Rng, size: Size) -> List<Rule> {
  from = rng.below(2) * rng.below(size)
  count = 1 + rng.below(if rng.below(3) == 0 { min(3, size - from) } else { size - from })
  (kind, base, step) = (rng.below(4), rng.below(size), rng.below(3))
  leeway: Count = [0, 0, 2, size][rng.below(4)]
  List.filled_by(count, at => {
    slot = if kind == 3 { rng.below(size) } else { (base + at * step) % size }
    demand = inside(if kind == 0 { 0 } else { slot }, if kind == 1 { size - 1 } else { slot })
    Rule { source: 0, rank: from + at, demand, leeway }
  })
}

test "the shortcuts name the winners that a search for every suspect would" {
  (size, rounds) = each((8, 3000), (20, 1500), (50, 300))
  var rng = random.new(size)
  for _ in 0..rounds {
    rules = drawn_rules(edit rng, size)
    settled = settle(rules, size)
    for rule in rules {
      (denied, winners) = match settled.verdicts[rule.source] {
        :honored => continue
        :near(miss, sources) => (miss - 1, sources)
        :lost(sources) => (rule.leeway, sources)
      }

      stronger = settled.binding.filter(other => other.source < rule.source)
      loser = rule.widened(denied, size)
      :clashes(clash) = try_together(stronger + [loser], size) else panic("it lost")
      suspects = suspects_in(clash, loser, stronger, size)
      expect winners == plain_winners(loser, suspects, size)

      // Few of these runs are long enough for `settle` to take a shortcut through them.
      if forecast.all_dropped(loser, suspects, Set(), size) is some(dropped) {
        expect winners == suspects.map(one => one.source).filter(source => not dropped.has(source))
      }

      // Given all the winners, a replay goes to the end. It declines a tie that makes no block.
      replayed = replay.dropped_next(loser, suspects, Set.of(winners), size)
      if loser.demand is :inside(_) or not replayed.is_empty() {
        expect winners == suspects.map(one => one.source).filter(source => not replayed.has(source))
      }
    }
  }
}
