// Finds out whether some rules can all hold.

part proofs/trial

import ./block { Block, Clash, block_is_seated_whole, share_no_item }
import ./packing { Piece, Spot }
import ./proofs/fit { Packing, cannot_fit }
import ./proofs/seating { Seating, is_clash, name_only_ranks_below }
import ./rule { Rule }

pub type Trial = fits(Placement) | clashes(Clash)

pub fn try_together(newcomer: Rule, others: [Rule], size: Size) -> Trial {
  proved require name_only_ranks_below(size, others + [newcomer])
  claim if result is :clashes(clash) { is_clash(clash.ranks, others + [newcomer], size) }

  try_within(none, others + [newcomer], size) else panic("it has no limit")
}

// Even a search that never tries again can take one step back for each block.
const brief_steps_back_per_block = 4

// Returns none if it would take a long search.
pub fn try_briefly(rules: [Rule], size: Size) -> Trial? {
  proved require name_only_ranks_below(size, rules)
  claim if result is some(:clashes(clash)) { is_clash(clash.ranks, rules, size) }

  try_within(brief_steps_back_per_block, rules, size)
}

fn try_within(steps_back_per_block: Int?, rules: [Rule], size: Size) -> Trial? {
  proved require name_only_ranks_below(size, rules)
  claim if result is some(:clashes(clash)) { is_clash(clash.ranks, rules, size) }

  blocks = block.join(rules, size) catch clash { return :clashes(clash) }
  pieces = block.pieces_of(blocks)
  match packing.pack(pieces, 0, steps_back_per_block.map(each => each * blocks.size)) {
    :gave_up => none
    :fits(spots) => :fits(Placement { blocks, spots })
    :jammed(jam) => {
      ranks = jam.flat_map(id => blocks[id].ranks)
      proof jam_is_clash(jam, pieces, blocks, ranks, rules, size)
      :clashes(Clash { ranks })
    }
  }
}

// A way to meet some rules. A spot's id is the index of its block.
pub data Placement { blocks: List<Block>, spots: List<Spot> }

// A lone item that isn't placed can have any free slot.
pub fn Placement.slot_for(self, rank: Size) -> Int {
  if @spots.first_where(spot => @blocks[spot.id].head() == rank) is some(own) { return own.start }

  var free = 0
  for spot in @spots {
    if spot.start == free { free += @blocks[spot.id].size() }
  }

  free
}

// Returns the slot of each item that's placed, by rank.
pub fn Placement.slots(self) -> Map<Size, Int> {
  var slots = Map<Size, Int>()
  for spot in @spots {
    for offset, rank in @blocks[spot.id].ranks { slots[rank] = spot.start + offset }
  }

  slots
}
