// Shortcuts for finding which rules a clash needs. Without them, each suspect of each loser costs a
// search. These cover lone items, which no rule ties to another, and group_blame covers the rest.

import ../block { Block }
import ../proofs/seating { name_only_ranks_below }
import ../rule { Rule, Window, named_ranks, slots_left_by }
import ../trial { Placement }

// If the clash has more items than the stretch of slots that they're kept in, it only needs the
// rules that keep them there. This drops the other suspects, weakest first.
pub fn without_idle(loser: Rule, suspects: [Rule], size: Size) -> List<Rule> {
  proved require name_only_ranks_below(size, suspects + [loser])
  claim every rule in result { suspects.has(rule) }

  rules = suspects + [loser]
  blocks = block.join(rules, size) catch _ { return suspects }
  stretch = overfull_stretch(blocks) else return suspects
  var idle = Set<Size>()
  for _, limits in limits_on_lone_items(rules) {
    idle.extend(idle_limits(limits, stretch, loser.source, size))
  }

  suspects.filter(rule => not idle.has(rule.source))
}

fn overfull_stretch(blocks: [Block]) -> Window? {
  var stretch = blocks[0].starts
  for one in blocks {
    stretch = stretch.span(one.starts).span(one.starts.shifted(one.size() - 1))
  }

  if blocks.sum(one => one.size()) > stretch.last + 1 - stretch.first { stretch } else { none }
}

// Returns the sources of limits that one item would stay in the stretch without.
fn idle_limits(limits: [Rule], stretch: Window, loser: Size, size: Size) -> List<Size> {
  // An end of the list holds an item in, just as a limit does.
  windows = limits.map(limit => limit.slots(size)) + [Window.whole_list(size)]
  var holding_top: Int = windows.count(window => window.first >= stretch.first)
  var holding_bottom: Int = windows.count(window => window.last <= stretch.last)
  var idle = List<Size>()
  for at, limit in reverse limits {
    left_at_top = holding_top - Int(windows[at].first >= stretch.first)
    left_at_bottom = holding_bottom - Int(windows[at].last <= stretch.last)
    if limit.source == loser or left_at_top == 0 or left_at_bottom == 0 { continue }
    holding_top = left_at_top
    holding_bottom = left_at_bottom
    idle.push(limit.source)
  }

  idle
}

// Returns the sources of more rules that a clash needs, given a placement that meets all of its
// rules but `broken`. That may be the loser or a winner.
//
// The broken rule's item has strayed from its window. A lone item within its reach could take the
// stray's slot. If that breaks just one rule, the clash needs that rule too.
pub fn also_needed(broken: Rule, others: [Rule], placement: Placement, size: Size) -> List<Size> {
  limits = limits_on_lone_items(others + [broken])
  reach = reach_from(broken.rank, limits, placement, size) else return []
  stray_slot = placement.slot_for(broken.rank)
  placement.spots.filter_map(spot => {
    if not reach.has(spot.start) { return none }
    own = try limits.get(placement.blocks[spot.id].head())
    [in_the_way] = own.filter(limit => not limit.slots(size).has(stray_slot)) else return none
    in_the_way.source
  })
}

// Returns the slots that would each make room for a stray if they were free, or none unless it's a
// lone item. The placement meets all the rules on other items.
pub fn reach_of(stray: Size, rules: [Rule], placement: Placement, size: Size) -> Window? {
  reach_from(stray, limits_on_lone_items(rules), placement, size)
}

// The stray could have any lone item's slot in its window, and that item could have another's, and
// so on.
fn reach_from(
  stray: Size,
  limits: Map<Size, List<Rule>>,
  placement: Placement,
  size: Size,
) -> Window? {
  window = slots_left_by(try limits.get(stray), size)
  spots = placement.spots
  var reach = window, top = spots.partition_point(spot => spot.start < window.first), bottom = top
  loop {
    // The spots from `top` up to `bottom` have been visited.
    spot = if bottom < spots.size and reach.has(spots[bottom].start) {
      bottom += 1
      spots[bottom - 1]
    } else if top > 0 and reach.has(spots[top - 1].start) {
      top -= 1
      spots[top]
    } else {
      return reach
    }

    own = limits.get(placement.blocks[spot.id].head()) else continue
    reach = reach.span(slots_left_by(own, size))
  }
}

// Returns the limits by rank, each list in the order of the rules. A limit is any rule but a tie.
fn limits_on_lone_items(rules: [Rule]) -> Map<Size, List<Rule>> {
  ties = rules.filter(rule => rule.demand is :after(_))
  tied = named_ranks(ties)
  var limits = Map<Size, List<Rule>>()
  limits.reserve(rules.size - ties.size)
  for rule in rules {
    if not tied.has(rule.rank) { limits.get_or_insert(rule.rank, []).push(rule) }
  }

  limits
}
