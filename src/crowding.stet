// Finds jams by counting, which spares the search from trying every way to overfill some gaps.

import bitset { BitSet }

import ./packing { Piece }

// The pieces of one search, in the order that they have to end.
pub type Deadlines { entries: List<Entry> }

type Entry {
  index: Size,
  piece: Piece,
  // The piece has to end before this slot.
  deadline: Int,
  // The walls that make it end sooner than its window would.
  walls: List<Size> = [],
}

// `walls` has the indexes of the pieces that can only start in one slot, from the top down.
pub fn Deadlines.new(pieces: [Piece], walls: [Size]) -> Deadlines {
  var entries = List.filled_by(pieces.size, index => entry_for(index, pieces, walls))
  entries.sort_by_int(entry => entry.deadline)
  Deadlines { entries }
}

fn entry_for(index: Size, pieces: [Piece], walls: [Size]) -> Entry {
  piece = pieces[index]
  var entry = Entry { index, piece, deadline: piece.starts.last + piece.size }
  if piece.starts.is_one_slot() { return entry }

  walls_above = walls[..walls.partition_point(wall => pieces[wall].starts.first < entry.deadline)]
  for wall in reverse walls_above {
    wall_start = pieces[wall].starts.first
    if wall_start + pieces[wall].size + piece.size <= entry.deadline { break }
    entry.deadline = wall_start
    entry.walls.push(wall)
  }

  entry
}

// Returns some unplaced pieces that need more room than there is between slot `from` and their
// deadlines. Both pieces and gaps are measured in whole units, so with a unit of 2, a gap of three
// slots has room for just one pair. Finding none doesn't mean that the pieces fit.
pub fn Deadlines.find_crowd(self, unplaced: BitSet, from: Int, unit: Size) -> BitSet? {
  var crowd = BitSet(), needed = 0, room_above_gap = 0, gap_start = from
  for entry in @entries {
    if not unplaced.has(entry.index) { continue }
    if entry.piece.starts.is_one_slot() {
      room_above_gap += units_between(gap_start, entry.piece.starts.first, unit)
      gap_start = entry.deadline
    } else if entry.piece.size >= unit {
      needed += entry.piece.size / unit
    } else {
      continue
    }

    crowd.add(entry.index)
    for wall in entry.walls { crowd.add(wall) }
    if needed > room_above_gap + units_between(gap_start, entry.deadline, unit) { return crowd }
  }

  none
}

fn units_between(start: Int, end: Int, unit: Size) -> Int { max(end - start, 0) / unit }
