// Why any list that meets the rules has each block in one piece, and why a clash is real.

part of block

spec fn is_tied(follower: Size, leader: Size, rules: [Rule]) -> Bool {
  any rule in rules { rule.rank == follower and rule.demand == :after(leader) }
}

spec fn is_allowed(rank: Size, slot: Int, rules: [Rule], size: Int) -> Bool {
  0 <= slot < size and every rule in rules {
    if rule.rank == rank and rule.demand is :inside(window) { window.first <= slot <= window.last }
  }
}

// Whether it asks nothing of the item that the rules don't.
spec fn Member.follows_from(self, rules: [Rule], rank: Size, size: Int) -> Bool {
  rank < size
    and (every slot in 0..size {
      if is_allowed(rank, slot, rules, size) { @slots.first <= slot <= @slots.last }
    })
    and (if @leader is some(leader) { is_tied(rank, leader, rules) } else { true })
    and (if @follower is some(follower) { is_tied(follower, rank, rules) } else { true })
}

spec fn all_follow_from(rules: [Rule], members: Map<Size, Member>, size: Int) -> Bool {
  every rank: Size {
    if members.get(rank) is some(member) { member.follows_from(rules, rank, size) }
  }
}

// Whether this item's leader, if it has one, is a member that knows of it.
spec fn is_linked(rank: Size, members: Map<Size, Member>) -> Bool {
  if members.get(rank) is some(member) and member.leader is some(leader_rank) {
    members.get(leader_rank) is some(leader) and leader.follower == rank
  } else {
    true
  }
}

spec fn are_removed(ranks: [Size], was: Map<Size, Member>, now: Map<Size, Member>) -> Bool {
  every rank: Size {
    if ranks.has(rank) {
      was.has(rank) and not now.has(rank)
    } else {
      now.get(rank) == was.get(rank)
    }
  }
}

// Whether the rules tie its items together in this order, and allow it no other starts.
pub spec fn Block.follows_from(self, rules: [Rule], size: Int) -> Bool {
  (every rank in @ranks { rank < size })
    and (every at in 1..@ranks.size { is_tied(@ranks[at], @ranks[at - 1], rules) })
    and every start in 0..size {
      if may_start(@ranks, start, rules, size) { @starts.first <= start <= @starts.last }
    }
}

spec fn may_start(ranks: [Size], start: Int, rules: [Rule], size: Int) -> Bool {
  opaque
  every at, rank in ranks { is_allowed(rank, start + at, rules, size) }
}

pub spec fn share_no_item(blocks: [Block]) -> Bool {
  every later, block in blocks {
    every at in 0..later {
      every rank in block.ranks { not blocks[at].ranks.has(rank) }
    }
  }
}

pub spec fn hold_each_named(blocks: [Block], rules: [Rule]) -> Bool {
  every rank: Size {
    if is_named(rank, rules) {
      any block in blocks { block.ranks.has(rank) }
    }
  }
}

pub proof fn block_is_seated_whole(block: Block, seating: Seating, rules: [Rule], size: Int) {
  require block.ranks.size > 0, block.follows_from(rules, size)
  require seating.is_list_of(size), seating.meets_those_on(block.ranks, rules)
  claim every at, rank in block.ranks { seating.slot(rank) == seating.slot(block.ranks[0]) + at }
  claim block.starts.first <= seating.slot(block.ranks[0]) <= block.starts.last

  start = seating.slot(block.ranks[0])
  unfold may_start(block.ranks, start, rules, size)
}

proof fn nowhere_to_start_is_clash(block: Block, rules: [Rule], size: Int) {
  require block.ranks.size > 0, block.follows_from(rules, size), block.starts.is_empty()
  claim is_clash(block.ranks, rules, size)

  prove every seating: Seating {
    not (seating.is_list_of(size) and seating.meets_those_on(block.ranks, rules))
  } by {
    block_is_seated_whole(block, seating, rules, size)
  }
}

// Two ties that share just their follower or just their leader would put two items in one slot.
proof fn fork_is_clash(
  ranks: [Size],
  one: (Size, Size),
  other: (Size, Size),
  rules: [Rule],
  size: Int,
) {
  require name_only_ranks_below(size, rules), ranks.has(one.0), ranks.has(other.0)
  require is_tied(one.0, one.1, rules), is_tied(other.0, other.1, rules)
  require (one.0 == other.0) != (one.1 == other.1)
  claim is_clash(ranks, rules, size)
}

// None of a ring's items could be the highest.
proof fn ring_is_clash(ranks: [Size], rules: [Rule], size: Int) {
  require ranks.size > 0, name_only_ranks_below(size, rules)
  require every rank in ranks {
    any leader in ranks { is_tied(rank, leader, rules) }
  }

  claim is_clash(ranks, rules, size)

  prove every seating: Seating {
    not (seating.is_list_of(size) and seating.meets_those_on(ranks, rules))
  } by {
    prove every slot in 0..size + 1 {
      every rank in ranks { seating.slot(rank) >= slot }
    }
  }
}
