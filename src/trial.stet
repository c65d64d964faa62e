// Finds out whether some rules can all hold.

part proofs/trial

import ./block { Block, Clash, block_is_seated_whole, share_no_item }
import ./packing { Piece, Spot }
import ./proofs/fit { Packing, cannot_fit }
import ./proofs/seating { Seating, is_clash, name_only_ranks_below }
import ./rule { Rule }

pub type Trial = fits(Placement) | clashes(Clash)

pub fn try_together(newcomer: Rule, others: [Rule], size: Size) -> Trial {
  proved require name_only_ranks_below(size, others + [newcomer])
  claim if result is :clashes(clash) { is_clash(clash.ranks, others + [newcomer], size) }

  blocks = block.join(others + [newcomer], size) catch clash { return :clashes(clash) }
  pieces = block.pieces_of(blocks)
  match packing.pack(pieces, 0) {
    :fits(spots) => :fits(Placement { blocks, spots })
    :jammed(jam) => {
      ranks = jam.flat_map(id => blocks[id].ranks)
      proof jam_is_clash(jam, pieces, blocks, ranks, others + [newcomer], size)
      :clashes(Clash { ranks })
    }
  }
}

// A way to meet some rules. A spot's id is the index of its block.
pub data Placement { blocks: List<Block>, spots: List<Spot> }

// A lone item that isn't placed can have any free slot.
pub fn Placement.slot_for(self, rank: Size) -> Int {
  if @spots.first_where(spot => @blocks[spot.id].head() == rank) is some(own) { return own.start }

  var free = 0
  for spot in @spots {
    if spot.start == free { free += @blocks[spot.id].size() }
  }

  free
}
