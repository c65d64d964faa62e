// Why a crowd is a jam: however its pieces are packed, no gap holds more units than it measures.

part of crowding

// The whole units that fit between slots `from` and `end`, around these walls.
spec fn room(walls: [Size], pieces: [Piece], from: Int, end: Int, unit: Int) -> Int {
  require unit >= 1

  if walls.last() is some(index) and pieces.get(index) is some(wall) {
    room(walls[..walls.size - 1], pieces, from, wall.starts.first, unit)
      + max(end - (wall.starts.first + wall.size), 0) / unit
  } else {
    max(end - from, 0) / unit
  }
}

// The slots from `start` up to `end`, which isn't included.
spec data Span { start: Int, end: Int }

spec fn are_apart(spans: [Span]) -> Bool {
  every at, span in spans {
    span.start < span.end and every other in 0..at {
      span.end <= spans[other].start or spans[other].end <= span.start
    }
  }
}

spec fn Span.units_by(self, slot: Int, unit: Int) -> Int {
  if unit >= 1 and @start < @end <= slot { (@end - @start) / unit } else { 0 }
}

// The whole units in the spans that have ended by this slot.
spec fn units_by(slot: Int, spans: [Span], unit: Int) -> Int {
  spans.sum(span => span.units_by(slot, unit))
}

proof fn whole_units_add_up(a: Int, b: Int, unit: Int) {
  require a >= 0, b >= 0, unit >= 1
  claim 0 <= a / unit, 0 <= b / unit, a / unit + b / unit <= (a + b) / unit
}

proof fn gap_is_not_overfull(spans: [Span], start: Int, end: Int, unit: Int) {
  require unit >= 1, are_apart(spans)
  require every span in spans { span.end <= start or start <= span.start }
  decreases max(end - start, 0)
  claim units_by(end, spans, unit) <= units_by(start, spans, unit) + max(end - start, 0) / unit

  if end <= start { return }

  // Take off the span that ends last, or else the last slot, which is empty.
  if spans.find_where(span => span.end == end) is some(at) {
    last = spans[at]
    gap_is_not_overfull(spans, start, last.start, unit)
    whole_units_add_up(last.start - start, end - last.start, unit)
  } else {
    gap_is_not_overfull(spans, start, end - 1, unit)
  }
}

proof fn gaps_are_not_overfull(
  spans: [Span],
  walls: [Size],
  pieces: [Piece],
  from: Int,
  end: Int,
  unit: Int,
) {
  require unit >= 1, are_apart(spans), every span in spans { from <= span.start }
  require every index in walls {
    pieces.get(index) is some(wall) and every span in spans {
      span.end <= wall.starts.first or wall.starts.first + wall.size <= span.start
    }
  }

  decreases walls.size
  claim units_by(end, spans, unit) <= room(walls, pieces, from, end, unit)

  if walls.last() is some(index) {
    top = pieces[index].starts.first
    bottom = top + pieces[index].size
    gaps_are_not_overfull(spans, walls[..walls.size - 1], pieces, from, top, unit)
    gap_is_not_overfull(spans, bottom, end, unit)
  } else {
    gap_is_not_overfull(spans, from, end, unit)
  }
}

spec fn units_in(entries: [Entry], unit: Int) -> Int {
  require unit >= 1

  entries.sum(entry => entry.piece.size / unit)
}

// Whether the crowd has these walls, and these other entries with the walls that they end above.
spec fn is_made_of(
  crowd: BitSet,
  walls: [Size],
  counted: [Entry],
  pieces: [Piece],
  unplaced: BitSet,
) -> Bool {
  are_walls(walls, pieces)
    and (every wall in walls { crowd.has(wall) })
    and counted.all_distinct(entry => entry.index)
    and every entry in counted {
      entry.is_for(pieces)
        and not entry.piece.starts.is_one_slot()
        and crowd.has(entry.index)
        and unplaced.has(entry.index)
        and every wall in entry.walls { crowd.has(wall) }
    }
}

proof fn packed_crowd_has_room(
  packing: Packing,
  crowd: BitSet,
  walls: [Size],
  counted: [Entry],
  pieces: [Piece],
  unplaced: BitSet,
  from: Int,
  end: Int,
  unit: Int,
) {
  require unit >= 1,
    is_made_of(crowd, walls, counted, pieces, unplaced),
    packing.holds(crowd, pieces)
  require every entry in counted { from <= packing.start(entry.index) and entry.deadline <= end }
  claim units_in(counted, unit) <= room(walls, pieces, from, end, unit)

  spans = counted.map(entry => Span {
    start: packing.start(entry.index),
    end: packing.start(entry.index) + entry.piece.size,
  })

  prove every entry in counted {
    packing.start(entry.index) + entry.piece.size <= entry.deadline
  } by {
    prove entry.misses_walls(packing.start(entry.index), pieces)
  }

  gaps_are_not_overfull(spans, walls, pieces, from, end, unit)
}

proof fn overfull_crowd_is_jam(
  crowd: BitSet,
  walls: [Size],
  counted: [Entry],
  pieces: [Piece],
  unplaced: BitSet,
  from: Int,
  end: Int,
  unit: Int,
) {
  require unit >= 1, is_made_of(crowd, walls, counted, pieces, unplaced)
  require every entry in counted { entry.deadline <= end }
  require units_in(counted, unit) > room(walls, pieces, from, end, unit)
  claim is_jam(crowd, pieces, unplaced, from)

  prove every packing: Packing {
    if packing.holds(crowd, pieces) {
      any entry in counted { packing.start(entry.index) < from }
    }
  } by {
    packed_crowd_has_room(packing, crowd, walls, counted, pieces, unplaced, from, end, unit)
  }
}
