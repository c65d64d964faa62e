// Finds jams by counting, which spares the search from trying every way to overfill some gaps.

part proofs/crowding

import bitset { BitSet }

import ./proofs/fit { Packing, is_jam }
import ./packing { Piece }

// The pieces of one search, in the order that they have to end.
pub type Deadlines { entries: List<Entry>, pub readonly pieces: ProofOnly<List<Piece>> }
  claim every entry in @entries { entry.is_for(@pieces) }
  claim @entries.all_distinct(entry => entry.index)
  claim every later, entry in @entries {
    every at in 0..later { @entries[at].deadline <= entry.deadline }
  }

type Entry {
  index: Size,
  piece: Piece,
  // The piece has to end before this slot.
  deadline: Int,
  // The walls that make it end sooner than its window would.
  walls: List<Size> = [],
}

// `walls` has the indexes of the pieces that can only start in one slot, from the top down.
pub fn Deadlines.new(pieces: [Piece], walls: [Size]) -> Deadlines {
  proved require are_walls(walls, pieces)
  claim result.pieces == pieces

  var entries = List.filled_by(pieces.size, index => entry_for(index, pieces, walls))
  entries.sort_by_int(entry => entry.deadline)
  Deadlines { entries, pieces: proof_only(pieces) }
}

fn entry_for(index: Size, pieces: [Piece], walls: [Size]) -> Entry {
  claim result.index == index
  claim if are_walls(walls, pieces) { result.is_for(pieces) }

  piece = pieces[index]
  var entry = Entry { index, piece, deadline: piece.starts.last + piece.size }
  if piece.starts.is_one_slot() { return entry }

  walls_above = walls[..walls.partition_point(wall => pieces[wall].starts.first < entry.deadline)]
  for wall in reverse walls_above {
    wall_start = pieces[wall].starts.first
    if wall_start + pieces[wall].size + piece.size <= entry.deadline { break }
    entry.deadline = wall_start
    entry.walls.push(wall)
  }

  entry
}

// Returns some unplaced pieces that need more room than there is between slot `from` and their
// deadlines. Both pieces and gaps are measured in whole units, so with a unit of 2, a gap of three
// slots has room for just one pair. Finding none doesn't mean that the pieces fit.
pub fn Deadlines.find_crowd(self, unplaced: BitSet, from: Int, unit: Size) -> BitSet? {
  proved require unit >= 1
  claim if result is some(crowd) { is_jam(crowd, @pieces, unplaced, from) }

  var crowd = BitSet(), needed = 0, room_above_gap = 0, gap_start = from
  spec var walls: [Size] = []
  spec var counted: [Entry] = []
  for at, entry in @entries {
    invariant is_made_of(crowd, walls, counted, @pieces, unplaced)
    invariant every earlier in counted { @entries[..at].has(earlier) }
    invariant needed == units_in(counted, unit)
    invariant every end: Int {
      room(walls, @pieces, from, end, unit) == room_above_gap + max(end - gap_start, 0) / unit
    }

    if not unplaced.has(entry.index) { continue }
    if entry.piece.starts.is_one_slot() {
      room_above_gap += units_between(gap_start, entry.piece.starts.first, unit)
      gap_start = entry.deadline
      spec walls = walls + [entry.index]
    } else if entry.piece.size >= unit {
      needed += entry.piece.size / unit
      spec counted = counted + [entry]
    } else {
      continue
    }

    crowd.add(entry.index)
    add_each(edit crowd, entry.walls)
    if needed > room_above_gap + units_between(gap_start, entry.deadline, unit) {
      proof overfull_crowd_is_jam(
        crowd, walls, counted, @pieces, unplaced, from, entry.deadline, unit,
      )
      return crowd
    }
  }

  none
}

fn add_each(edit crowd: BitSet, pieces: [Size]) {
  claim every piece: Size {
    crowd.has(piece) == ((old crowd).has(piece) or pieces.has(piece))
  }

  for piece in pieces { crowd.add(piece) }
}

fn units_between(start: Int, end: Int, unit: Size) -> Int { max(end - start, 0) / unit }

pub spec fn are_walls(walls: [Size], pieces: [Piece]) -> Bool {
  every wall in walls { wall < pieces.size and pieces[wall].starts.is_one_slot() }
}

// Whether it has the piece at its index, which meets the deadline from any start that misses the
// walls.
spec fn Entry.is_for(self, pieces: [Piece]) -> Bool {
  if pieces.get(@index) != @piece { return false }
  if @piece.starts.is_one_slot() { return @deadline == @piece.starts.first + @piece.size }
  are_walls(@walls, pieces) and every start in @piece.starts.first..=@piece.starts.last {
    if @misses_walls(start, pieces) { start + @piece.size <= @deadline }
  }
}

spec fn Entry.misses_walls(self, start: Int, pieces: [Piece]) -> Bool {
  every index in @walls {
    pieces.get(index) is some(wall)
      and (start + @piece.size <= wall.starts.first or wall.starts.first + wall.size <= start)
  }
}
