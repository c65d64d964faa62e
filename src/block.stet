// Joins the items that rules keep together into blocks, and works out where each block may start.
//
// There are three words for items that belong together, in the code and in the tests:
// - A *series* is what a caller asks for: items that `:after` instructions would put one after
//   another. The rule for such an instruction is a *tie*.
// - A *group* is two or more items that ties really do keep together. A series falls into several
//   groups if some of its ties yield, or haven't been settled yet.
// - A *block* is what gets placed as one: a group, or a *lone* item that some rule names.

part proofs/block

import ./packing { Piece }
import ./proofs/seating { Seating, is_clash, name_only_ranks_below }
import ./rule { Rule, Window, is_named }

// Items that take consecutive slots, in this order. An item that's tied to no other is a block of
// one.
pub data Block { ranks: List<Size>, starts: Window }

pub fn Block.size(self) -> Size { @ranks.size }

pub fn Block.head(self) -> Size { @ranks[0] }

// Returns a piece for each block, whose id is the block's index.
pub fn pieces_of(blocks: [Block]) -> List<Piece> {
  List.filled_by(blocks.size, id => Piece {
    id,
    size: blocks[id].size(),
    starts: blocks[id].starts,
  })
}

// The rules on these items can't all hold, whatever becomes of the other rules.
pub data Clash { ranks: List<Size> }

// Returns blocks that hold just the items that the rules name, for a list of `size` items. Each
// block has somewhere to start, but there may not be room for them all.
pub fn join(rules: [Rule], size: Size) -> List<Block> fails Clash {
  proved require name_only_ranks_below(size, rules)
  claim if fails clash { is_clash(clash.ranks, rules, size) }
  claim if succeeds {
    every block in result { block.ranks.size > 0 and block.follows_from(rules, size) }
  }

  claim if succeeds { share_no_item(result) and hold_each_named(result, rules) }

  var members = members_of(rules, size), blocks = List<Block>()
  heads = members.filter_map((rank, member) => if member.leader is none { rank } else { none })
  for at, head in heads {
    invariant all_follow_from(rules, members, size)
      and every rank: Size { is_linked(rank, members) }
    invariant every rank: Size {
      if members.get(rank) is some(member) and member.leader is none { heads[at..].has(rank) }
    }

    invariant every block in blocks { block.ranks.size > 0 and block.follows_from(rules, size) }
    invariant every block in blocks {
      every rank in block.ranks { not members.has(rank) }
    }

    invariant share_no_item(blocks)
    invariant every rank: Size {
      if is_named(rank, rules) {
        members.has(rank) or any block in blocks { block.ranks.has(rank) }
      }
    }

    blocks.push(remove_block(edit members, head, proof_only(rules), proof_only(size)))
  }

  // Any item that no head leads to is in a ring.
  if not members.is_empty() {
    ring = members.keys()
    proof ring_is_clash(ring, rules, size)
    fail Clash { ranks: ring }
  }

  blocks
}

// All that the rules ask of one item.
type Member { slots: Window, leader: Size? = none, follower: Size? = none }

// Each member gets the slots that `slots_left_by` would give it. Much of a trial's time is spent
// here, so this works them out as it goes, for all the items in one pass.
fn members_of(rules: [Rule], size: Size) -> Map<Size, Member> fails Clash {
  proved require name_only_ranks_below(size, rules)
  claim if fails clash { is_clash(clash.ranks, rules, size) }
  claim if succeeds {
    all_follow_from(rules, result, size) and every rank: Size { is_linked(rank, result) }
  }

  claim if succeeds {
    every rank: Size {
      if is_named(rank, rules) { result.has(rank) }
    }
  }

  unbound = Member { slots: Window.whole_list(size) }
  var members = Map<Size, Member>()
  members.reserve(rules.size + 1)
  for rule in rules {
    invariant all_follow_from(rules, members, size)
    invariant every rank: Size { is_linked(rank, members) }

    edit member = members.get_or_insert(rule.rank, unbound)
    match rule.demand {
      :inside(window) => member.slots = member.slots.intersection(window)
      :after(leader_rank) => {
        if member.leader is some(rival) and rival != leader_rank {
          proof fork_is_clash(
            [rule.rank],
            (rule.rank, rival),
            (rule.rank, leader_rank),
            rules,
            size,
          )
          fail Clash { ranks: [rule.rank] }
        }

        member.leader = leader_rank
        edit leader = members.get_or_insert(leader_rank, unbound)
        if leader.follower is some(rival) and rival != rule.rank {
          proof fork_is_clash(
            [rival, rule.rank],
            (rival, leader_rank),
            (rule.rank, leader_rank),
            rules,
            size,
          )
          fail Clash { ranks: [rival, rule.rank] }
        }

        leader.follower = rule.rank
      }
    }
  }

  members
}

fn remove_block(
  edit members: Map<Size, Member>,
  head: Size,
  rules: ProofOnly<List<Rule>>,
  size: ProofOnly<Size>,
) -> Block fails Clash {
  proved require all_follow_from(rules, members, size)
    and every rank: Size { is_linked(rank, members) }
  claim if fails clash { is_clash(clash.ranks, rules, size) }
  claim if succeeds { result.ranks.has(head) and result.follows_from(rules, size) }
  claim if succeeds { are_removed(result.ranks, old members, members) }
  claim if succeeds {
    every rank: Size { is_linked(rank, members) }
  }

  var block = Block { ranks: [], starts: Window { first: 0, last: Int.max_value() } }
  var next: Size? = head
  while next is some(rank) {
    decreases members.size
    invariant are_removed(block.ranks, old members, members)
    invariant every other: Size { other == next or is_linked(other, members) }
    invariant block.ranks.has(head) or next == head
    invariant if block.ranks.last() is some(leader) and next is some(follower) {
      is_tied(follower, leader, rules)
    }

    member = members.swap_remove(rank) else panic("an item follows at most one other")
    block.starts = block.starts.intersection(member.slots.shifted(-block.size()))
    block.ranks.push(rank)
    next = member.follower
  }

  if block.starts.is_empty() {
    proof nowhere_to_start_is_clash(block, rules, size)
    fail Clash { ranks: block.ranks }
  }

  block
}
