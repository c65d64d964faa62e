// Finds out whether some rules can all hold. It joins their items into blocks (block.stet), and
// searches for room for those (packing.stet). hints.stet can spare a run of trials some searching.

part proofs/trial

import ./block { Block, Clash, block_is_seated_whole, share_no_item }
import ./packing { Piece, Spot }
import ./proofs/fit { Packing, cannot_fit }
import ./proofs/seating { Seating, is_clash, name_only_ranks_below }
import ./rule { Rule }

pub type Trial = fits(Placement) | clashes(Clash) | gave_up

// A brief trial gives up if it would take a long search. A full one never does.
pub type Effort = full | brief

// Even a search that never tries again can take one step back for each block.
const brief_steps_back_per_block = 4

// Which clash it finds can depend on the order of the rules.
pub fn try_together(rules: [Rule], size: Size, effort: Effort = :full) -> Trial {
  proved require name_only_ranks_below(size, rules)
  claim if result is :clashes(clash) { is_clash(clash.ranks, rules, size) }
  claim if result is :gave_up { effort is :brief }

  blocks = block.join(rules, size) catch clash { return :clashes(clash) }
  pieces = block.pieces_of(blocks)
  max_steps_back: Int? = match effort {
    :full => none
    :brief => brief_steps_back_per_block * blocks.size
  }

  match packing.pack(pieces, 0, max_steps_back) {
    :gave_up => :gave_up
    :fits(spots) => :fits(Placement { blocks, spots })
    :jammed(jam) => {
      ranks = jam.flat_map(id => blocks[id].ranks)
      proof jam_is_clash(jam, pieces, blocks, ranks, rules, size)
      :clashes(Clash { ranks })
    }
  }
}

// A way to meet some rules. A spot's id is the index of its block.
pub data Placement { blocks: List<Block>, spots: List<Spot> }

// A lone item that isn't placed can have any free slot.
pub fn Placement.slot_for(self, rank: Size) -> Int {
  if @spots.first_where(spot => @blocks[spot.id].head() == rank) is some(own) { return own.start }

  var free = 0
  for spot in @spots {
    if spot.start == free { free += @blocks[spot.id].size() }
  }

  free
}

// Returns the slot of each item that's placed, by rank.
pub fn Placement.slots(self) -> Map<Size, Int> {
  var slots = Map<Size, Int>()
  for spot in @spots {
    for offset, rank in @blocks[spot.id].ranks { slots[rank] = spot.start + offset }
  }

  slots
}
