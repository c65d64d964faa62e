// What the search knows of its state, and of the choices on its path.

part of packing

spec fn are_in_arrival_order(arrivals: [Size], pieces: [Piece]) -> Bool {
  (every piece in arrivals { piece < pieces.size })
    and (every piece: Size {
      if piece < pieces.size { arrivals.has(piece) }
    })
    and every later, piece in arrivals {
      every at in 0..later {
        arrivals[at] != piece and pieces[arrivals[at]].starts.first <= pieces[piece].starts.first
      }
    }
}

spec fn are_jams(jams_by_slot: Map<Int, List<BitSet>>, pieces: [Piece]) -> Bool {
  every slot, jams in jams_by_slot {
    every jam in jams { is_jam(jam, pieces, jam, slot) }
  }
}

// Whether the ready pieces are the unplaced ones that have arrived, and no other has been placed.
spec fn Search.is_up_to_date(self) -> Bool {
  (every piece: Size {
    if @ready.has(piece) { piece < @pieces.size }
  })
    and every at, piece in @arrivals {
      if at < @arrived {
        @ready.has(piece) == @unplaced.has(piece)
      } else {
        @unplaced.has(piece) and not @ready.has(piece)
      }
    }
}

spec fn Search.is_at(self, slot: Int) -> Bool {
  @is_up_to_date()
    and every at, piece in @arrivals { (at < @arrived) == (@pieces[piece].starts.first <= slot) }
}

spec fn placed_have_arrived(unplaced: BitSet, slot: Int, pieces: [Piece]) -> Bool {
  every piece: Size {
    if piece < pieces.size and not unplaced.has(piece) { pieces[piece].starts.first <= slot }
  }
}

spec fn Search.faces(self, choice: Choice) -> Bool {
  @is_at(choice.slot)
    and choice.is_complete(@pieces)
    and placed_have_arrived(choice.unplaced, choice.slot, @pieces)
    and every piece: Size {
      choice.unplaced.has(piece) == @unplaced.has(piece)
        and @ready.has(piece) == choice.is_ready(piece, @pieces)
    }
}

// Whether its latest move leaves these pieces to be placed from this slot, and the others have
// failed.
spec fn Choice.leads_to(self, slot: Int, unplaced: BitSet, pieces: [Piece]) -> Bool {
  opaque
  move = @tried.last() else return false
  free = @soonest_free else return false
  @is_complete(pieces)
    and placed_have_arrived(@unplaced, @slot, pieces)
    and @rules_out(@tried[..@tried.size - 1], pieces)
    and (free == slot or is_jam(@jam, pieces, @unplaced, free))
    and (every piece: Size {
      unplaced.has(piece) == (@unplaced.has(piece) and move != :place(piece))
    })
    and if move is :place(piece) {
      @is_ready(piece, pieces) and slot == @slot + pieces[piece].size
    } else {
      true
    }
}

// Whether a search that began at `from` and made these choices has these pieces left at `slot`.
spec fn is_path(path: [Choice], from: Int, slot: Int, unplaced: BitSet, pieces: [Piece]) -> Bool {
  last = path.last() else return slot == from
  last.leads_to(slot, unplaced, pieces)
    and is_path(path[..path.size - 1], from, last.slot, last.unplaced, pieces)
}

proof fn same_pieces_same_path(
  path: [Choice],
  from: Int,
  slot: Int,
  unplaced: BitSet,
  same: BitSet,
  pieces: [Piece],
) {
  require is_path(path, from, slot, unplaced, pieces),
    every piece: Size { unplaced.has(piece) == same.has(piece) }
  claim is_path(path, from, slot, same, pieces)
}

proof fn latest_move_has_failed(
  was: Choice,
  now: Choice,
  jam: BitSet,
  slot: Int,
  unplaced: BitSet,
  pieces: [Piece],
) {
  require was.leads_to(slot, unplaced, pieces), is_jam(jam, pieces, unplaced, slot)
  require identical(now, Choice { ..was, jam: now.jam }),
    is_subset(jam, now.jam),
    is_subset(was.jam, now.jam)
  claim now.has_failed_so_far(pieces)

  wider_jam(jam, unplaced, now.jam, now.unplaced, pieces, slot)
  if was.soonest_free is some(free) and free != slot {
    wider_jam(was.jam, was.unplaced, now.jam, now.unplaced, pieces, free)
  }

  prove every move in was.tried[..was.tried.size - 1] {
    if move is :place(piece) {
      is_jam_but(piece, now.jam, pieces, now.unplaced, now.slot + pieces[piece].size)
    }
  }
}
