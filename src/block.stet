// Joins the items that rules keep together into blocks, and works out where each block may start.

import ./packing { Piece }
import ./rule { Rule, Window }

// Items that take consecutive slots, in this order. An item that's tied to no other is a block of
// one.
pub data Block { ranks: List<Size>, starts: Window }

pub fn Block.size(self) -> Size { @ranks.size }

pub fn Block.head(self) -> Size { @ranks[0] }

// Returns a piece for each block, whose id is the block's index.
pub fn pieces_of(blocks: [Block]) -> List<Piece> {
  List.filled_by(blocks.size, id => Piece {
    id,
    size: blocks[id].size(),
    starts: blocks[id].starts,
  })
}

// The rules on these items can't all hold, whatever becomes of the other rules.
pub data Clash { ranks: List<Size> }

// Returns blocks that hold just the items that the rules name, for a list of `size` items. Each
// block has somewhere to start, but there may not be room for them all.
pub fn join(rules: [Rule], size: Size) -> List<Block> fails Clash {
  var members = members_of(rules, size), blocks = List<Block>()
  heads = members.filter_map((rank, member) => if member.leader is none { rank } else { none })
  for head in heads { blocks.push(remove_block(edit members, head)) }

  // Any item that no head leads to is in a ring.
  if not members.is_empty() { fail Clash { ranks: members.keys() } }
  blocks
}

// All that the rules ask of one item.
type Member { slots: Window, leader: Size? = none, follower: Size? = none }

fn members_of(rules: [Rule], size: Size) -> Map<Size, Member> fails Clash {
  unbound = Member { slots: Window { first: 0, last: size - 1 } }
  var members = Map<Size, Member>()
  for rule in rules {
    edit member = members.get_or_insert(rule.rank, unbound)
    match rule.demand {
      :inside(window) => member.slots = member.slots.intersection(window)
      :after(leader_rank) => {
        if member.leader is some(rival) and rival != leader_rank {
          fail Clash { ranks: [rule.rank] }
        }

        member.leader = leader_rank
        edit leader = members.get_or_insert(leader_rank, unbound)
        if leader.follower is some(rival) and rival != rule.rank {
          fail Clash { ranks: [rival, rule.rank] }
        }

        leader.follower = rule.rank
      }
    }
  }

  members
}

fn remove_block(edit members: Map<Size, Member>, head: Size) -> Block fails Clash {
  var block = Block { ranks: [], starts: Window { first: 0, last: Int.max_value() } }
  var next: Size? = head
  while next is some(rank) {
    decreases members.size

    member = members.swap_remove(rank) else panic("an item follows at most one other")
    block.starts = block.starts.intersection(member.slots.shifted(-block.size()))
    block.ranks.push(rank)
    next = member.follower
  }

  if block.starts.is_empty() { fail Clash { ranks: block.ranks } }
  block
}
