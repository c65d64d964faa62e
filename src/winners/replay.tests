// No outcome shows this shortcut. winners.tests checks that it drops just what the searches would.

import ../rows { inside, others_and_last, series_through }
import ../rule { Demand }

// The last row is the loser, in a list of ten.
fn dropped_for_last(rows: [(Size, Demand)], known: [Size] = []) -> List<Size> {
  (suspects, loser) = others_and_last(rows)
  dropped_next(loser, suspects, Set.of(known), 10)
}

test "a series is cut back until it no longer fills the loser's window" {
  expect dropped_for_last([(0, inside(0, 0))] + series_through(4) + [(9, inside(0, 2))]) == [3, 4]
}

test "it goes on past a rule that's known to be needed, and stops at one that isn't" {
  rows = series_through(4) + [(0, inside(0, 0)), (9, inside(0, 2))]
  expect dropped_for_last(rows).is_empty()
  expect dropped_for_last(rows, known: [4]) == [2, 3]
}

test "a part that's cut off takes its stronger rules with it" {
  rows: List<(Size, Demand)> = [(4, :after(3)), (1, :after(0)), (2, :after(1)), (3, :after(2))]
  expect dropped_for_last(rows + [(2, inside(0, 1))]) == [0, 3]
}

test "blocks are in the order that a trial would have them" {
  rules = List.filled_by(5, at => Rule { source: at, rank: at, demand: inside(0, 3) })
  lineup = Lineup.new(rules, 10) else panic("they make blocks")

  // Two suspects are left, and then come two winners and the loser.
  expect [0, 1, 2, 3, 4].sorted_by(at => lineup.first_mention(at, 2) else -1) == [0, 1, 3, 2, 4]
}
