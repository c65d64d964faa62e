// No outcome shows this shortcut. winners.tests checks that it drops just what the searches would.

import ../rows { inside, others_and_last, rules_of, series_through }
import ../rule { Demand }

// The last row is the loser, in a list of ten.
fn dropped_for_last(rows: [(Size, Demand)]) -> List<Size>? {
  (suspects, loser) = others_and_last(rows)
  all_dropped(loser, suspects, Set(), 10)
}

test "ties are all dropped if stronger pins fill the loser's window without them" {
  pins = List.filled_by(4, rank => (Size(rank), inside(rank, rank)))
  expect dropped_for_last(pins + series_through(3) + [(9, inside(0, 2))]) == [3, 4, 5, 6]
}

test "it can't tell if a clash could leave out a winner" {
  // Either pin is enough to shut the loser out, and a search may blame either.
  pins: List<(Size, Demand)> = [(8, inside(1, 1)), (9, inside(2, 2))]
  expect dropped_for_last(pins + series_through(3) + [(0, inside(0, 0))]) is none
}

test "an item can be pushed out through a group, as far as one that can't move" {
  rows = series_through(3) + [(0, inside(0, 1)), (4, inside(4, 4)), (5, inside(5, 6))]
  rules = rules_of(rows)
  :fits(placement) = try_together(rules[1..] + [rules[0]], 10) else panic("they fit")
  stray = Rule { source: 0, rank: 9, demand: inside(0, 1) }
  expect reach_by_pushing(9, rules + [stray], placement, 10) == Window { first: 0, last: 4 }
}
