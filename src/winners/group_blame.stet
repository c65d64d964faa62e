// A shortcut for finding which rules a clash needs, where some of them tie items together.
//
// A clash needs a rule if all its other rules can hold. So this starts from a placement that breaks
// one rule, and looks for simple ways to mend that by breaking one rule of some block instead.

import ../block { Block }
import ../packing { Spot }
import ../rule { Rule, Window }
import ../trial { Placement }
import ./blame
import ./breakdown { Breakdown }
import ./train { Row, Train }

// Returns the sources of more rules that a clash needs, given a placement that meets all of its
// rules but `broken`. It spends no time on a block whose rules are all `known` to be needed.
pub fn also_needed(
  broken: Rule,
  others: [Rule],
  placement: Placement,
  known: Set<Size>,
  size: Size,
) -> List<Size> {
  rules = others + [broken]
  if not rules.any(rule => rule.demand is :after(_)) { return [] }

  by_rank = rules.group_by(rule => rule.rank)
  strayed = mended_ranks(broken, placement) else return []
  stray = Breakdown(strayed, by_rank, size)
  is_stray = placement.blocks.map(one => one.head() == strayed[0] or one.head() == broken.rank)

  // The stray block could break another of its own rules.
  between_parts = placement.spots.split_where(spot => is_stray[spot.id]).map(spots => {
    Row(spots.map(spot => sliding(spot, placement))).whole() else panic("they were placed")
  })

  var needed = stray.needed_among(between_parts)

  // Or it could keep them all, if another block makes way.
  spots = placement.spots.filter(spot => not is_stray[spot.id])
  reach = blame.reach_of(broken.rank, rules, placement, size)
  mending = Mending.new(stray, reach, spots, placement) else return needed
  in_doubt = Set.of(rules.filter(rule => not known.has(rule.source)).map(rule => rule.rank))
  for at, spot in spots {
    ranks = placement.blocks[spot.id].ranks
    if not ranks.any(rank => in_doubt.has(rank)) { continue }

    ways = mending.ways_without(at, Window { first: spot.start, last: spot.start + ranks.size - 1 })
    if ways.is_empty() { continue }
    own = Breakdown(ranks, by_rank, size)
    for trains in ways { needed.extend(own.needed_among(trains)) }
  }

  needed
}

// Returns the items of the block that the broken rule is on, or would make. It's none if the rule
// would give an item a second leader or follower.
fn mended_ranks(broken: Rule, placement: Placement) -> List<Size>? {
  back = ranks_with(broken.rank, placement.blocks)
  :after(leader) = broken.demand else return back
  front = ranks_with(leader, placement.blocks)
  if front.last() != leader or back[0] != broken.rank { return none }
  if front == back { back } else { front + back }
}

fn ranks_with(rank: Size, blocks: [Block]) -> List<Size> {
  if blocks.first_where(one => one.ranks.has(rank)) is some(own) { own.ranks } else { [rank] }
}

fn sliding(spot: Spot, placement: Placement) -> Train {
  one = placement.blocks[spot.id]
  Train.of(one.size(), one.starts) else panic("it was placed")
}

fn standing(spot: Spot, placement: Placement) -> Train {
  size = placement.blocks[spot.id].size()
  Train { size, earliest_end: spot.start + size, latest_start: spot.start }
}

// The stray block, which has to go back in its window, and the blocks that are placed around it.
type Mending {
  stray: Train,
  // The slots that a lone stray can pass on to some lone item.
  reach: Window?,
  standing: Row,
  sliding: Row,
  // The same, with the stray pushed in at this index, near one end of its window.
  crowded: List<(Size, Row)>,
}

// Returns none if the stray has nowhere to go, whatever the others do.
fn Mending.new(mended: Breakdown, reach: Window?, spots: [Spot], placement: Placement) -> Mending? {
  stray = try Train.of(mended.size, mended.starts)
  trains = spots.map(spot => sliding(spot, placement))
  ends = Set.of([
    spots.partition_point(spot => standing(spot, placement).earliest_end <= mended.starts.first),
    spots.partition_point(spot => spot.start <= mended.starts.last),
  ])

  Mending {
    stray,
    reach,
    standing: Row(spots.map(spot => standing(spot, placement))),
    sliding: Row(trains),
    crowded: ends.map(at => (Size(at), Row(trains[..at] + [stray] + trains[at..]))),
  }
}

// Returns some orders for the stray and the other blocks, if this one is taken out of its slots.
fn Mending.ways_without(self, at: Size, slots: Window) -> List<List<Train>> {
  var ways = List<List<Train>>()

  // The stray pushes the blocks between them toward the gap.
  for (stray_at, row) in @crowded {
    if row.around(if at < stray_at { at } else { at + 1 }) is some((above, below)) {
      ways.push([above, below])
    }
  }

  // The stray takes the gap itself.
  if @sliding.around(at) is some((above, below)) { ways.push([above, @stray, below]) }

  // Lone items trade slots, and the last takes one in the gap.
  if @reach is some(reach)
      and Train.of(1, reach.intersection(slots)) is some(last)
      and @standing.around(at) is some((above, below)) {
    ways.push([above, last, below])
  }

  ways.filter(trains => Train {}.leaves_room_for(trains, []))
}
