// What it means for pieces to fit or to jam, for the claims about the search. None of this runs.

import bitset { BitSet }

import ../packing { Piece }

// A start for each piece, by its index.
pub spec data Packing { starts: List<Int> }

pub spec fn Packing.start(self, index: Int) -> Int { @starts.get(index) else 0 }

// Whether the chosen pieces all start in their windows, and no two of them overlap.
pub spec fn Packing.holds(self, chosen: BitSet, pieces: [Piece]) -> Bool {
  @starts.size == pieces.size
    and pieces.size <= Int.max_value()
    and (every at, piece in pieces {
      if chosen.has(at) { piece.starts.first <= @start(at) <= piece.starts.last }
    })
    and every at, piece in pieces {
      every other in 0..pieces.size {
        if chosen.has(at) and chosen.has(other) and at != other and @start(at) <= @start(other) {
          @start(at) + piece.size <= @start(other)
        }
      }
    }
}

pub spec fn Packing.has_early_start(self, chosen: BitSet, unplaced: BitSet, from: Int) -> Bool {
  any at: Size {
    at < @starts.size and chosen.has(at) and unplaced.has(at) and @start(at) < from
  }
}

// Whether every way to pack the jam has one of its unplaced pieces start before slot `from`.
pub spec fn is_jam(jam: BitSet, pieces: [Piece], unplaced: BitSet, from: Int) -> Bool {
  opaque
  every packing: Packing {
    if packing.holds(jam, pieces) { packing.has_early_start(jam, unplaced, from) }
  }
}

// The same, where the piece that starts too early isn't the one at index `but`.
pub spec fn is_jam_but(
  but: Int,
  jam: BitSet,
  pieces: [Piece],
  unplaced: BitSet,
  from: Int,
) -> Bool {
  opaque
  every packing: Packing {
    if packing.holds(jam, pieces) {
      any at: Size {
        at < pieces.size
          and at != but
          and jam.has(at)
          and unplaced.has(at)
          and packing.start(at) < from
      }
    }
  }
}

pub spec fn is_subset(small: BitSet, large: BitSet) -> Bool {
  every piece: Size {
    if small.has(piece) { large.has(piece) }
  }
}

pub proof fn wider_jam(
  jam: BitSet,
  unplaced: BitSet,
  wider: BitSet,
  now_unplaced: BitSet,
  pieces: [Piece],
  from: Int,
) {
  require is_jam(jam, pieces, unplaced, from), is_subset(jam, wider)
  require every piece: Size {
    if jam.has(piece) and unplaced.has(piece) { now_unplaced.has(piece) }
  }

  claim is_jam(wider, pieces, now_unplaced, from)
  claim every but: Size {
    if not unplaced.has(but) { is_jam_but(but, wider, pieces, now_unplaced, from) }
  }

  prove every packing: Packing {
    if packing.holds(wider, pieces) { packing.holds(jam, pieces) }
  }
}

pub proof fn wider_jam_but(
  but: Int,
  jam: BitSet,
  wider: BitSet,
  pieces: [Piece],
  unplaced: BitSet,
  from: Int,
) {
  require is_jam_but(but, jam, pieces, unplaced, from), is_subset(jam, wider)
  claim is_jam_but(but, wider, pieces, unplaced, from)
}

// Whether the pieces with these ids fit from slot `from` on, taking each one's start by its id.
pub spec fn Packing.fits(self, ids: [Size], pieces: [Piece], from: Int) -> Bool {
  every piece in pieces {
    if ids.has(piece.id) {
      max(from, piece.starts.first) <= @start(piece.id) <= piece.starts.last
        and every other in pieces {
          if ids.has(other.id) and other.id != piece.id and @start(piece.id) <= @start(other.id) {
            @start(piece.id) + piece.size <= @start(other.id)
          }
        }
    }
  }
}

pub spec fn cannot_fit(ids: [Size], pieces: [Piece], from: Int) -> Bool {
  opaque
  every packing: Packing { not packing.fits(ids, pieces, from) }
}

pub proof fn jam_cannot_fit(
  jam: BitSet,
  sorted: [Piece],
  unplaced: BitSet,
  ids: [Size],
  pieces: [Piece],
  from: Int,
) {
  require is_jam(jam, sorted, unplaced, from), sorted.size <= Int.max_value()
  require sorted.all_distinct(piece => piece.id), every piece in sorted { pieces.has(piece) }
  require every at: Size {
    if at < sorted.size and jam.has(at) { ids.has(sorted[at].id) }
  }

  claim cannot_fit(ids, pieces, from)

  prove every by_id: Packing { not by_id.fits(ids, pieces, from) } by {
    packing = Packing { starts: sorted.map(piece => by_id.start(piece.id)) }
    prove every at, piece in sorted { packing.start(at) == by_id.start(piece.id) }
    prove packing.holds(jam, sorted)
    unfold is_jam(jam, sorted, unplaced, from)
    prove packing.has_early_start(jam, unplaced, from)
  }

  unfold cannot_fit(ids, pieces, from)
}
