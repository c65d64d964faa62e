// No outcome shows this shortcut, only the time that blaming a group takes. winners.tests checks
// that it never calls a rule needed by mistake.

import ../rows { inside, others_and_last, series_through }
import ../rule { Demand }

// The last row is the one that's broken, in a list of ten.
fn needed_with_last(rows: [(Size, Demand)]) -> List<Size> {
  (others, loser) = others_and_last(rows)
  :fits(placement) = trial.try_together(others[1..] + [others[0]], 10) else panic("the others fit")
  needed = also_needed(loser, others, placement, Set(), 10)
  Set.of(needed).keys().filter(source => source != loser.source).sorted()
}

test "an item that's wanted too high needs just the ties that hold it down" {
  expect needed_with_last(series_through(4) + [(3, inside(0, 1))]) == [1, 2]
}

test "a lone item needs the ties that cover its window, and the pin that holds them there" {
  expect needed_with_last(series_through(4) + [(0, inside(0, 0)), (9, inside(0, 2))]) == [0, 1, 4]
}

test "a tie that's given twice isn't needed" {
  expect needed_with_last(series_through(4) + [(2, :after(1)), (3, inside(0, 1))]) == [2]
}

test "a ring needs every tie" {
  expect needed_with_last(series_through(4) + [(0, :after(4))]) == [0, 1, 2, 3]
}

test "a pair slides up to let another in, if the pair above it is split" {
  pairs: List<(Size, Demand)> = [(1, :after(0)), (3, :after(2)), (5, :after(4))]
  limits: List<(Size, Demand)> = [(0, inside(0, 0)), (2, inside(0, 2)), (4, inside(0, 3))]
  expect needed_with_last(pairs + limits) == [0, 1, 3, 4]
}
