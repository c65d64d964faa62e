// A loser may have several collisions, any of which would shut it out. These fix which one its
// outcome names.

import pins { any_distance }

import ../test/support/series { ask_each, indexes, numbers, tie_together }
import ./letters { arranged, ask, spelled }

test "a pin whose item and place are both taken yields to the pin on its item" {
  result = arranged("abcdefgh", [ask('e', :pin(2), 9), ask('f', :pin(5), 5), ask('f', :pin(2))])
  expect spelled(result) == "aebcfdgh"
  expect result.outcomes == [:honored, :honored, :yielded([1])]
}

test "of two pins that say the same, a loser yields to the stronger" {
  result = arranged("abcdefgh", [ask('g', :pin(3)), ask('g', :pin(3), 5), ask('h', :pin(3))])
  expect spelled(result) == "abgcdefh"
  expect result.outcomes == [:honored, :honored, :yielded([1])]
}

// Items 1 to 200 are a series, whose first hundred are pinned. Two others want the top eighty.
fn boosts_against_a_pinned_series(pin_priority: Int) -> List<pins.Outcome<Int>> {
  result = pins.arrange(
    numbers(1, 300),
    tie_together(numbers(1, 200))
      + ask_each(numbers(1, 100), at => :pin(at + 1), pin_priority)
      + ask_each([300], _ => :keep_in_top(80))
      + ask_each([299], _ => :keep_in_top(80), leeway: any_distance),
  )

  expect result.items == numbers(1, 200) + [299] + numbers(201, 298) + [300]
  expect result.outcomes[..299].all(outcome => outcome is :honored)
  result.outcomes[299..]
}

test "pins that are stronger than a series' ties are named in their place" {
  expect boosts_against_a_pinned_series(20)
    == [:yielded(indexes(199, 278)), :near(121, indexes(199, 298) + indexes(99, 198))]
}

test "ties that are stronger than a series' pins are named with just one pin" {
  expect boosts_against_a_pinned_series(5)
    == [:yielded(indexes(0, 78) + [199]), :near(121, indexes(0, 199))]
}
