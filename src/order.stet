// Checks a proposed list, so that the package's main promises don't rest on the search being right.

import ./rule { Rule, is_named, named_ranks }

// An order of the ranks, each exactly once: the rank in each slot, and the slot of each rank.
pub type Order { pub readonly ranks: List<Size>, pub readonly slots: List<Size> }
  claim @slots.size == @ranks.size
  claim every slot, rank in @ranks { rank < @slots.size and @slots[rank] == slot }
  claim every rank, slot in @slots { slot < @ranks.size and @ranks[slot] == rank }

// Returns none unless the list has each of `size` ranks once, meets every rule, and leaves the
// items that no rule names in the order of their ranks.
pub fn Order.checked(take ranks: List<Size>, size: Size, rules: [Rule]) -> Order? {
  claim if result is some(order) {
    order.ranks.size == size
      and (every rule in rules { order.meets(rule) })
      and keeps_unnamed_in_order(order.ranks, rules)
  }

  if ranks.size != size { return none }
  order = try Order.of_ranks(ranks)
  if not rules.all(rule => order.meets(rule)) { return none }
  if not are_unnamed_in_order(order.ranks, rules) { return none }
  order
}

fn Order.of_ranks(take ranks: List<Size>) -> Order? {
  claim if result is some(order) { order.ranks == old ranks }

  var slots = List.filled(ranks.size, Size(0))
  for slot, rank in ranks {
    if rank >= slots.size { return none }
    slots[rank] = slot
  }

  for at in 0..ranks.size {
    if slots.get(ranks[at]) != at or ranks.get(slots[at]) != at { return none }
  }

  Order { ranks, slots }
}

// Returns the ranked items in this order.
pub fn Order.applied_to<Item: Copy + Owned + Equal>(self, ranked: [Item]) -> List<Item> {
  proved require ranked.size == @ranks.size and ranked.all_distinct(item => item)
  claim is_permutation(result, ranked)
  claim result.size == ranked.size and every slot, rank in @ranks { result[slot] == ranked[rank] }
  claim every rank, item in ranked { result.find(item) == @slots[rank] }

  items = @ranks.map(rank => ranked[rank])
  proof same_distinct_items(items, ranked)
  items
}

proof fn same_distinct_items<Item: Exact + Equal>(a: [Item], b: [Item]) {
  require a.all_distinct(item => item), b.all_distinct(item => item)
  require every item in a { b.has(item) }, every item in b { a.has(item) }
  claim is_permutation(a, b)
}

pub fn Order.meets(self, rule: Rule) -> Bool {
  slot = @slots.get(rule.rank) else return false
  match rule.demand {
    :inside(window) => window.has(slot)
    :after(leader) => @ranks.get(slot - 1) == leader
  }
}

fn are_unnamed_in_order(ranks: [Size], rules: [Rule]) -> Bool {
  claim if result { keeps_unnamed_in_order(ranks, rules) }

  named = named_ranks(rules)
  var previous = -1
  for slot, rank in ranks {
    // `previous` is the worst rank among the unnamed items so far.
    invariant every above in 0..slot { named.has(ranks[above]) or ranks[above] <= previous }

    if named.has(rank) { continue }
    if rank <= previous { return false }
    previous = rank
  }

  true
}

pub spec fn keeps_unnamed_in_order(ranks: [Size], rules: [Rule]) -> Bool {
  every below in 0..ranks.size {
    every above in 0..below {
      is_named(ranks[above], rules) or is_named(ranks[below], rules) or ranks[above] < ranks[below]
    }
  }
}
