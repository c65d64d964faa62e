// A shortcut to a loser's winners, for when a long run of its suspects is being dropped.
//
// `winners.winners_over` drops each suspect that the loser would lose without, weakest first. If
// that were all, a binary search would find where each run ends. But it also drops the blocks that
// each new clash leaves out, and which those are can be up to the search. That makes no difference
// so long as no clash *could* leave out a winner's block. So this finds the winners by binary
// search, and then tries to show that.

import bitset { BitSet }

import ../block { Block }
import ../hints { Hints }
import ../proofs/seating { name_only_ranks_below }
import ../rule { Rule, Window, named_ranks, slots_left_by }
import ../trial { Placement, Trial, try_together }
import ./blame
import ./needed { add_needed, add_needed_from_loser }

// Each half gives up after this many binary searches, which bounds what a failed forecast costs.
const max_rounds = 6

// Returns the sources of all the suspects that would be dropped, or none if it can't tell. The
// rules are strongest first, and include the winners so far, which are `known` to be needed.
pub fn all_dropped(loser: Rule, rules: [Rule], known: Set<Size>, size: Size) -> List<Size>? {
  proved require name_only_ranks_below(size, rules + [loser])

  var forecast = Forecast { loser, rules, needed: known, size }
  if not forecast.find_winners() or not forecast.keeps_winners(known) { return none }
  rules.map(rule => rule.source).filter(source => not forecast.needed.has(source))
}

type Forecast { loser: Rule, rules: List<Rule>, needed: Set<Size>, size: Size }
  claim name_only_ranks_below(@size, @rules + [@loser])

// The rules that are left when all but the strongest `count` have been looked at.
fn Forecast.left_at(self, count: Size) -> List<Rule> {
  claim name_only_ranks_below(@size, result + [@loser])

  @rules[..count] + @rules[count..].filter(rule => @needed.has(rule.source))[..]
}

// These rules may include blocks that a clash would have left out, and be much harder to pack. So
// a forecast makes no long search, and takes no hints, whose search has no limit.
fn Forecast.trial_at(self, count: Size) -> Trial {
  try_together(@left_at(count) + [@loser], @size, :brief)
}

// Adds to `needed` until the loser loses to just those. Returns false if it gives up.
fn Forecast.find_winners(edit self) -> Bool {
  var enough = @rules.size
  for _ in 0..max_rounds {
    var placement = match @trial_at(0) {
      :fits(found) => found
      :clashes(_) => return true
      :gave_up => return false
    }

    var too_few: Size = 0
    while enough - too_few > 1 {
      guess = too_few + (enough - too_few) / 2
      match @trial_at(guess) {
        :fits(found) => {
          too_few = guess
          placement = found
        }
        :clashes(_) => enough = guess
        :gave_up => return false
      }
    }

    enough = too_few
    add_needed(edit @needed, @rules[enough], @left_at(enough) + [@loser], placement, @size)

    // One round is usually enough, and then there's no need to look from the loser.
    if @trial_at(0) is :clashes(_) { return true }
    add_needed_from_loser(edit @needed, @loser, @left_at(enough), @size, Hints {})
  }

  false
}

// Whether it can show that every clash on the way has each winner's block. An item is essential if
// every clash from some point on has its block, as it must if the rules that don't name it can all
// hold.
fn Forecast.keeps_winners(self, known: Set<Size>) -> Bool {
  winning = @blocks_at(0)
  var essential = named_ranks(@rules.filter(rule => known.has(rule.source)) + [@loser])
  counts = List.filled_by(@rules.size + 1, count => Size(count))
  for _ in 0..max_rounds {
    if @find_stranded(winning, essential, 0) is none { return true }

    // This is the first point at which a winner isn't tied to an item that's known to be essential.
    count = counts.partition_point(at => @find_stranded(winning, essential, at) is not none) - 1
    left = @left_at(count)
    essential.add_all(@essential_through([@loser.rank], left + [@loser]))
    stranded = @find_stranded(winning, essential, count) else continue
    more = @essential_through(winning[stranded].ranks, left + [@loser])
    if more.is_empty() { return false }
    essential.add_all(more)
  }

  false
}

// The rules can't all hold. This returns no ranks unless it finds that they can without those that
// name these items. Then it returns these, and any others whose slots a lone one could have in
// their place.
fn Forecast.essential_through(self, ranks: [Size], rules: [Rule]) -> BitSet {
  proved require name_only_ranks_below(@size, rules)

  var essential = BitSet.of(ranks)
  others = rules.filter(rule => not rule.names_any(essential))
  :fits(placement) = try_together(others, @size, :brief) else return BitSet()
  by_trades = blame.reach_of(ranks[0], rules, placement, @size) else return essential
  reach = by_trades.span(reach_by_pushing(ranks[0], rules, placement, @size))
  for rank, slot in placement.slots() {
    if reach.has(slot) { essential.add(rank) }
  }

  essential
}

// A lone stray can also go between two blocks in its window, and push the items on one side along,
// as far as one that's at the end of its own window. Returns the slots that would each make room
// for that if they were free.
fn reach_by_pushing(stray: Size, rules: [Rule], placement: Placement, size: Size) -> Window {
  own = slots_left_by(rules.filter(rule => rule.rank == stray), size)
  last_start = placement.spots.filter(spot => own.has(spot.start)).last()?.start
  first_end = placement.spots
    .map(spot => spot.start + placement.blocks[spot.id].size() - 1)
    .first_where(end => own.has(end))

  var reach = Window {
    first: if first_end is none { own.first } else { 0 },
    last: if last_start is none { own.last } else { size - 1 },
  }

  slots = placement.slots()
  for rule in rules {
    :inside(window) = rule.demand else continue
    slot = slots.get(rule.rank) else continue
    if slot == window.last and last_start is some(start) and slot >= start {
      reach.last = min(reach.last, slot)
    }

    if slot == window.first and first_end is some(end) and slot <= end {
      reach.first = max(reach.first, slot)
    }
  }

  reach
}

// Returns the index of a winning block that's tied to no essential item at this point.
fn Forecast.find_stranded(self, winning: [Block], essential: BitSet, count: Size) -> Size? {
  held = @blocks_at(count).filter(one => one.ranks.any(rank => essential.has(rank)))
  ranks = BitSet.of(held.flat_map(one => one.ranks))
  winning.find_where(one => not ranks.has(one.head()))
}

fn Forecast.blocks_at(self, count: Size) -> List<Block> {
  block.join(@left_at(count), @size) catch _ { panic("binding rules don't clash") }
}
