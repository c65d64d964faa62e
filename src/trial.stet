// Finds out whether some rules can all hold.

part proofs/trial

import ./block { Block, Clash, block_is_seated_whole, share_no_item }
import ./packing { Piece, Spot }
import ./proofs/fit { Packing, cannot_fit }
import ./proofs/seating { Seating, is_clash, name_only_ranks_below }
import ./rule { Rule, Window }

pub type Trial = fits(Placement) | clashes(Clash)

// The hints may change which placement this finds, but never whether it finds one, or the clash.
pub fn try_together(newcomer: Rule, others: [Rule], size: Size, hints: Hints = Hints {}) -> Trial {
  proved require name_only_ranks_below(size, others + [newcomer])
  claim if result is :clashes(clash) { is_clash(clash.ranks, others + [newcomer], size) }

  blocks = block.join(others + [newcomer], size) catch clash { return :clashes(clash) }
  if hints.pack(blocks) is some(spots) { return :fits(Placement { blocks, spots }) }

  pieces = block.pieces_of(blocks)
  match packing.pack(pieces, 0) {
    :fits(spots) => :fits(Placement { blocks, spots })
    :jammed(jam) => {
      ranks = jam.flat_map(id => blocks[id].ranks)
      proof jam_is_clash(jam, pieces, blocks, ranks, others + [newcomer], size)
      :clashes(Clash { ranks })
    }
  }
}

// A way to meet some rules. A spot's id is the index of its block.
pub data Placement { blocks: List<Block>, spots: List<Spot> }

// A lone item that isn't placed can have any free slot.
pub fn Placement.slot_for(self, rank: Size) -> Int {
  if @spots.first_where(spot => @blocks[spot.id].head() == rank) is some(own) { return own.start }

  var free = 0
  for spot in @spots {
    if spot.start == free { free += @blocks[spot.id].size() }
  }

  free
}

// Returns the slot of each item that's placed, by rank.
pub fn Placement.slots(self) -> Map<Size, Int> {
  var slots = Map<Size, Int>()
  for spot in @spots {
    for offset, rank in @blocks[spot.id].ranks { slots[rank] = spot.start + offset }
  }

  slots
}

// Where each group started in the latest placement, by the rank of its first item. It can take a
// long search to fit groups between other items, and one more rule seldom has to move them.
pub data Hints { starts: Map<Size, Int> = Map() }

// Makes a trial with these hints, and replaces them if it finds a placement.
pub fn Hints.try_and_update(edit self, newcomer: Rule, others: [Rule], size: Size) -> Trial {
  proved require name_only_ranks_below(size, others + [newcomer])
  claim if result is :clashes(clash) { is_clash(clash.ranks, others + [newcomer], size) }

  trial = try_together(newcomer, others, size, self)
  if trial is :fits(placement) {
    @starts.clear()
    for spot in placement.spots {
      one = placement.blocks[spot.id]
      if one.size() > 1 { @starts[one.head()] = spot.start }
    }
  }

  trial
}

// Packs the blocks with each group where it was. Returns none if that fails or narrows no window.
fn Hints.pack(self, blocks: [Block]) -> List<Spot>? {
  if @starts.is_empty() { return none }

  var pieces = block.pieces_of(blocks), is_narrower = false
  for edit piece in pieces {
    if piece.size == 1 or piece.starts.is_one_slot() { continue }
    if @starts.get(blocks[piece.id].head()) is some(start) and piece.starts.has(start) {
      piece.starts = Window { first: start, last: start }
      is_narrower = true
    }
  }

  if is_narrower and packing.pack(pieces, 0) is :fits(spots) { spots } else { none }
}
