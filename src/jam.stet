// What it means for pieces to fit or to jam, for the claims about the search. None of this runs.

import bitset { BitSet }

import ./packing { Piece }

// A start for each piece, by its index.
pub spec data Packing { starts: List<Int> }

pub spec fn Packing.start(self, index: Int) -> Int { @starts.get(index) else 0 }

// Whether the chosen pieces all start in their windows, and no two of them overlap.
pub spec fn Packing.holds(self, chosen: BitSet, pieces: [Piece]) -> Bool {
  @starts.size == pieces.size
    and pieces.size <= Int.max_value()
    and (every at, piece in pieces {
      if chosen.has(at) { piece.starts.first <= @start(at) <= piece.starts.last }
    })
    and every at, piece in pieces {
      every other in 0..pieces.size {
        if chosen.has(at) and chosen.has(other) and at != other and @start(at) <= @start(other) {
          @start(at) + piece.size <= @start(other)
        }
      }
    }
}

// Whether every way to pack the jam has one of its unplaced pieces start before slot `from`.
pub spec fn is_jam(jam: BitSet, pieces: [Piece], unplaced: BitSet, from: Int) -> Bool {
  opaque
  every packing: Packing {
    if packing.holds(jam, pieces) {
      any at in 0..pieces.size {
        jam.has(at) and unplaced.has(at) and packing.start(at) < from
      }
    }
  }
}
