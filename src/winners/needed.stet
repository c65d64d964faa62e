// Finds rules that a clash needs, by looking at a placement. A clash needs a rule if all its other
// rules can hold, so such a rule is a winner, and takes no trial of its own.

import ../hints { Hints }
import ../proofs/seating { name_only_ranks_below }
import ../rule { Rule }
import ../trial { Placement, try_together }
import ./blame
import ./group_blame

// Among groups, a placement without the loser often shows more than one without a suspect does. The
// other rules are enough to shut the loser out.
//
// This is only worth a short search. So pass hints only if the rules make the groups that they
// know, since a search with hints has no limit.
pub fn add_needed_from_loser(
  edit needed: Set<Size>,
  loser: Rule,
  others: [Rule],
  size: Size,
  hints: Hints,
) {
  proved require name_only_ranks_below(size, others + [loser])

  if not others.any(rule => rule.demand is :after(_)) { return }
  if others.all(rule => needed.has(rule.source)) { return }

  if hints.place_as_before(others, size) is some(placement) {
    add_needed(edit needed, loser, others, placement, size)
  } else if try_together(others, size, :brief) is :fits(placement) {
    add_needed(edit needed, loser, others, placement, size)
  }
}

// The placement meets all of a clash's rules but `broken`, so the clash needs that one. This adds
// its source, and those of any others that the placement shows to be needed.
pub fn add_needed(
  edit needed: Set<Size>,
  broken: Rule,
  others: [Rule],
  placement: Placement,
  size: Size,
) {
  needed.add(broken.source)
  needed.extend(blame.also_needed(broken, others, placement, size))
  needed.extend(group_blame.also_needed(broken, others, placement, needed, size))
}
