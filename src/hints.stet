// It can take a long search to fit groups between other items, and one more rule seldom has to move
// them. So after one long search, each trial begins with the groups where they last fit.

import ./block
import ./packing
import ./proofs/seating { is_clash, name_only_ranks_below }
import ./rule { Rule, Window }
import ./trial { Placement, Trial, try_briefly }

// Where each group started, by the rank of its first item. It's empty until there's a long search.
pub data Hints { starts: Map<Size, Int> = Map() }

// The hints may change which placement this finds, but never whether it finds one, or the clash.
pub fn Hints.try_together(edit self, newcomer: Rule, others: [Rule], size: Size) -> Trial {
  proved require name_only_ranks_below(size, others + [newcomer])
  claim if result is :clashes(clash) { is_clash(clash.ranks, others + [newcomer], size) }

  brief = @try_briefly(others + [newcomer], size)
  was_long = brief is none
  found = brief else trial.try_together(newcomer, others, size)
  if found is :fits(placement) and (was_long or not @starts.is_empty()) {
    @starts.clear()
    for spot in placement.spots {
      one = placement.blocks[spot.id]
      if one.size() > 1 { @starts[one.head()] = spot.start }
    }
  }

  found
}

// Returns none if it would take a long search.
pub fn Hints.try_briefly(self, rules: [Rule], size: Size) -> Trial? {
  proved require name_only_ranks_below(size, rules)
  claim if result is some(:clashes(clash)) { is_clash(clash.ranks, rules, size) }

  if @place_as_before(rules, size) is some(placement) { return :fits(placement) }
  try_briefly(rules, size)
}

// Looks for a placement that has each group where it was, if its rules still allow that.
fn Hints.place_as_before(self, rules: [Rule], size: Size) -> Placement? {
  proved require name_only_ranks_below(size, rules)

  if @starts.is_empty() { return none }
  blocks = block.join(rules, size) catch _ { return none }
  var pieces = block.pieces_of(blocks)
  for edit piece in pieces {
    if piece.size == 1 { continue }
    if @starts.get(blocks[piece.id].head()) is some(start) and piece.starts.has(start) {
      piece.starts = Window { first: start, last: start }
    }
  }

  :fits(spots) = packing.pack(pieces, 0) else return none
  Placement { blocks, spots }
}
