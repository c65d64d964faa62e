// Why a choice with nothing left to try has met a jam. In any packing of the jam, the piece that
// starts first could swap with the candidate of its size. But that one has been tried, or else a
// wall is in its way.

part of packing

spec fn are_by_size_and_urgency(pieces: [Piece]) -> Bool {
  every later, piece in pieces {
    every at in 0..later {
      pieces[at].size < piece.size
        or (pieces[at].size == piece.size and pieces[at].starts.last <= piece.starts.last)
    }
  }
}

spec fn Choice.is_ready(self, piece: Size, pieces: [Piece]) -> Bool {
  piece < pieces.size and @unplaced.has(piece) and pieces[piece].starts.first <= @slot
}

// Whether the piece is ready, is the candidate's size and doesn't come before it.
spec fn Choice.stands_for(self, candidate: Size, piece: Size, pieces: [Piece]) -> Bool {
  @is_ready(piece, pieces) and candidate <= piece and pieces[candidate].size == pieces[piece].size
}

spec fn Choice.stands_for_jammed(self, candidate: Size, pieces: [Piece]) -> Bool {
  any piece: Size { @jam.has(piece) and @stands_for(candidate, piece, pieces) }
}

spec fn Choice.is_walled_off(self, candidate: Size, pieces: [Piece]) -> Bool {
  @next_wall is some(index)
    and pieces.get(index) is some(wall)
    and pieces.get(candidate) is some(piece)
    and @slot + piece.size > wall.starts.first
}

// Whether its candidates and its wall are what they should be.
spec fn Choice.is_complete(self, pieces: [Piece]) -> Bool {
  (every candidate in @candidates { @is_ready(candidate, pieces) })
    and (every piece: Size {
      if @is_ready(piece, pieces) {
        any candidate in @candidates { @stands_for(candidate, piece, pieces) }
      }
    })
    and if @next_wall is some(index) {
      pieces.get(index) is some(wall)
        and wall.starts.is_one_slot()
        and @slot < wall.starts.first
        and (@soonest_free else @slot) <= wall.starts.first
    } else {
      true
    }
}

// Whether its jam rules out every move that it has tried.
spec fn Choice.has_failed_so_far(self, pieces: [Piece]) -> Bool {
  @rules_out(@tried, pieces)
    and if @soonest_free is some(free) { is_jam(@jam, pieces, @unplaced, free) } else { true }
}

spec fn Choice.rules_out(self, moves: [Move], pieces: [Piece]) -> Bool {
  every move in moves {
    if move is :place(piece) {
      piece < pieces.size and is_jam_but(piece, @jam, pieces, @unplaced, @slot + pieces[piece].size)
    }
  }
}

// Whether something has been tried, and no jammed piece arrives before that try has ended.
spec fn Choice.has_kept_none_waiting(self, pieces: [Piece]) -> Bool {
  @soonest_free is some(free) and every piece: Size {
    if @jam.has(piece) and piece < pieces.size { not @slot < pieces[piece].starts.first < free }
  }
}

spec fn Choice.has_nothing_to_try(self, pieces: [Piece]) -> Bool {
  @has_kept_none_waiting(pieces) and every candidate in @candidates {
    @tried.has(:place(candidate))
      or @is_walled_off(candidate, pieces)
      or not @stands_for_jammed(candidate, pieces)
  }
}

// Whether the wider jam has what stopped this candidate: the wall in its way, or else itself.
spec fn Choice.is_stopped(self, candidate: Size, wider: BitSet, pieces: [Piece]) -> Bool {
  if @is_walled_off(candidate, pieces) {
    @next_wall is some(wall) and wider.has(wall)
  } else {
    wider.has(candidate) and @tried.has(:place(candidate))
  }
}

spec fn Choice.is_exhausted(self, wider: BitSet, pieces: [Piece]) -> Bool {
  @is_complete(pieces)
    and @has_failed_so_far(pieces)
    and @has_kept_none_waiting(pieces)
    and is_subset(@jam, wider)
    and every candidate in @candidates {
      if @stands_for_jammed(candidate, pieces) { @is_stopped(candidate, wider, pieces) }
    }
}

proof fn exhausted_choice_is_jammed(choice: Choice, wider: BitSet, pieces: [Piece]) {
  require are_by_size_and_urgency(pieces), choice.is_exhausted(wider, pieces)
  claim is_jam(wider, pieces, choice.unplaced, choice.slot)

  prove every packing: Packing {
    if packing.holds(wider, pieces) { packing.has_early_start(wider, choice.unplaced, choice.slot) }
  } by {
    free = choice.soonest_free else 0
    prove every piece: Size {
      if piece < pieces.size
          and choice.jam.has(piece)
          and choice.unplaced.has(piece)
          and packing.start(piece) < free {
        packing.has_early_start(wider, choice.unplaced, choice.slot)
      }
    } by {
      another_starts_earlier(piece, packing, choice, wider, pieces)
    }
  }
}

proof fn another_starts_earlier(
  piece: Size,
  packing: Packing,
  choice: Choice,
  wider: BitSet,
  pieces: [Piece],
) {
  require are_by_size_and_urgency(pieces),
    choice.is_exhausted(wider, pieces),
    packing.holds(wider, pieces)
  require piece < pieces.size, choice.jam.has(piece), choice.unplaced.has(piece)
  require choice.soonest_free is some(free) and packing.start(piece) < free
  decreases max(packing.start(piece) - choice.slot + 1, 0)
  claim packing.has_early_start(wider, choice.unplaced, choice.slot)

  if packing.has_early_start(wider, choice.unplaced, choice.slot) { return }
  if choice.candidates.first_where(one => choice.stands_for(one, piece, pieces))
      is some(candidate) {
    tried_size_is_not_first(piece, candidate, packing, choice, wider, pieces)
    prove every other: Size {
      if other < pieces.size
          and choice.jam.has(other)
          and choice.unplaced.has(other)
          and packing.start(other) < packing.start(piece) {
        packing.has_early_start(wider, choice.unplaced, choice.slot)
      }
    } by {
      another_starts_earlier(other, packing, choice, wider, pieces)
    }
  }
}

proof fn tried_size_is_not_first(
  piece: Size,
  candidate: Size,
  packing: Packing,
  choice: Choice,
  wider: BitSet,
  pieces: [Piece],
) {
  require packing.holds(wider, pieces),
    is_subset(choice.jam, wider),
    choice.jam.has(piece),
    wider.has(candidate)
  require choice.is_ready(candidate, pieces), choice.stands_for(candidate, piece, pieces)
  require pieces[candidate].starts.last <= pieces[piece].starts.last
  require choice.slot <= packing.start(piece), choice.slot <= packing.start(candidate)
  require is_jam_but(
    candidate,
    choice.jam,
    pieces,
    choice.unplaced,
    choice.slot + pieces[candidate].size,
  )
  claim packing.has_early_start(choice.jam, choice.unplaced, packing.start(piece))

  if packing.start(candidate) <= packing.start(piece) { return }

  // The candidate is as urgent and the same size, so each can have the other's start.
  swapped = Packing {
    starts: packing.starts
      .with_item_at(piece, packing.start(candidate))
      .with_item_at(candidate, packing.start(piece)),
  }

  prove swapped.holds(choice.jam, pieces)
}
