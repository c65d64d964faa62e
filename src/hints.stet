// It can take a long search to fit groups between other items, and one more rule seldom has to move
// them. So after one long search, each trial begins with the groups where they last fit.

import ./block
import ./packing
import ./proofs/seating { is_clash, name_only_ranks_below }
import ./rule { Rule, Window }
import ./trial { Placement, Trial, try_together }

// Where each group started, by the rank of its first item. It's empty until there's a long search.
pub data Hints { starts: Map<Size, Int> = Map() }

// Makes a full trial, with the help of the hints, and keeps them up to date. They may change which
// placement it finds, but never whether it finds one, or the clash.
pub fn Hints.try_and_remember(edit self, rules: [Rule], size: Size) -> Trial {
  proved require name_only_ranks_below(size, rules)
  claim if result is :clashes(clash) { is_clash(clash.ranks, rules, size) }
  claim result is not :gave_up

  if @place_as_before(rules, size) is some(placement) {
    @remember(placement)
    return :fits(placement)
  }

  // A brief trial comes first only to tell whether the search is a long one.
  brief = try_together(rules, size, :brief)
  was_long = brief is :gave_up
  found = if was_long { try_together(rules, size) } else { brief }
  if found is :fits(placement) and (was_long or not @starts.is_empty()) { @remember(placement) }
  found
}

fn Hints.remember(edit self, placement: Placement) {
  @starts.clear()
  for spot in placement.spots {
    one = placement.blocks[spot.id]
    if one.size() > 1 { @starts[one.head()] = spot.start }
  }
}

// Looks for a placement that has each group where it was, if its rules still allow that. Finding
// none doesn't mean that the rules clash. Its search has no limit, and is short only because the
// groups are held in place.
pub fn Hints.place_as_before(self, rules: [Rule], size: Size) -> Placement? {
  proved require name_only_ranks_below(size, rules)

  if @starts.is_empty() { return none }
  blocks = block.join(rules, size) catch _ { return none }
  var pieces = block.pieces_of(blocks)
  for edit piece in pieces {
    if piece.size == 1 { continue }
    if @starts.get(blocks[piece.id].head()) is some(start) and piece.starts.has(start) {
      piece.starts = Window { first: start, last: start }
    }
  }

  :fits(spots) = packing.pack(pieces, 0) else return none
  Placement { blocks, spots }
}
