// Builds the final list. From the top down, each slot goes to the best-ranked item that can have it
// and still leave room for every block. Only a block's first item competes for a slot.

import bitset { BitSet }

import ./block { Block }
import ./packing { Piece }

// Returns the rank of the item in each slot. There has to be room for all the blocks.
pub fn lay_out(unsorted: [Block], size: Size) -> List<Size> {
  blocks = unsorted.sorted_by(block => block.head())
  var order = List<Size>(), loose = loose_ranks(blocks, size), waiting = Waiting(blocks, size)
  while order.size < size {
    waiting.open_windows(order.size)
    rival = if order.size < waiting.last_chance { loose.last() } else { none }
    next_block =
      waiting.remove_first_to_start(order.size, id => blocks[id].head() < (rival else size))

    if next_block is some(id) {
      order.extend(blocks[id].ranks)
    } else {
      order.push(loose.pop() else panic("the blocks fit, so some item can take each slot"))
    }
  }

  order
}

// Returns the ranks that are in no block, with the best last.
fn loose_ranks(blocks: [Block], size: Size) -> List<Size> {
  BitSet.of(blocks.flat_map(block => block.ranks)).complement(size).list().reversed()
}

// The blocks that aren't in the list yet. A lower id is a better rank.
type Waiting {
  // Those whose windows have opened, by id.
  ready: List<Piece> = [],
  // The others, with the next to open last.
  upcoming: List<Piece>,
  list_size: Size,
  // The last slot from which they all still fit. Loose items can only have the slots before it.
  last_chance: Int = 0,
}

fn Waiting.new(blocks: [Block], list_size: Size) -> Waiting {
  upcoming = block.pieces_of(blocks).sorted_by(piece => -piece.starts.first)
  var waiting = Waiting { upcoming, list_size }
  waiting.postpone_last_chance()
  waiting
}

fn Waiting.open_windows(edit self, slot: Int) {
  while @upcoming.last() is some(piece) and piece.starts.first <= slot {
    @ready.insert(@ready.partition_point(other => other.id < piece.id), piece)
    _ = @upcoming.pop()
  }
}

// Pieces that don't fit from this slot on, or from any later one.
type Jam { from: Int, ids: BitSet }

// Removes the best-ranked block that can start in this slot and leave room for the rest, and
// returns its id. It gives up at the first block that isn't wanted.
fn Waiting.remove_first_to_start(edit self, slot: Int, is_wanted: fn(Size) -> Bool) -> Size? {
  var jams = List<Jam>()
  for at in 0..@ready.size {
    piece = @ready[at]
    if not is_wanted(piece.id) { break }

    end = slot + piece.size
    if end > @last_chance {
      if jams.any(jam => jam.from <= end and not jam.ids.has(piece.id)) { continue }
      others = @ready[..at] + @ready[at + 1..] + @upcoming[..]
      if packing.pack(others, end) is :jammed(ids) {
        jams.push(Jam { from: end, ids: BitSet.of(ids) })
        continue
      }

      @last_chance = end
    }

    _ = @ready.remove(at)
    @postpone_last_chance()
    return piece.id
  }

  none
}

// A binary search. It begins with the last slot that counting allows, since that's usually the
// answer, and always is for lone items.
fn Waiting.postpone_last_chance(edit self) {
  pieces = @ready + @upcoming
  var limit = last_chance_by_counting(pieces, @list_size)
  var guess = limit
  while @last_chance < limit {
    if packing.pack(pieces, guess) is :fits(_) { @last_chance = guess } else { limit = guess - 1 }
    guess = limit - (limit - @last_chance) / 2
  }
}

// Stacks the pieces up from the bottom, each as low as it may go, and returns the top of the stack.
fn last_chance_by_counting(take pieces: List<Piece>, list_size: Size) -> Int {
  pieces.sort_by_int(piece => piece.starts.last + piece.size)
  var top: Int = list_size
  for piece in reverse pieces { top = min(top - piece.size, piece.starts.last) }
  top
}
