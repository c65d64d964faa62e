import pins { DuplicateItem }

import ./letters { arranged, ask, spelled }

test "each kind of instruction, by itself" {
  expect spelled(arranged("abcdefg", [ask('f', :pin(3))])) == "abfcdeg"
  expect spelled(arranged("abcdefg", [ask('g', :lift(5))])) == "agbcdef"
  expect spelled(arranged("abcdefg", [ask('b', :lower(2))])) == "acdbefg"
  expect spelled(arranged("abcdefg", [ask('f', :keep_in_top(2))])) == "afbcdeg"
  expect spelled(arranged("abcdefg", [ask('a', :keep_out_of_top(4))])) == "bcdeafg"
  expect spelled(arranged("abcdefg", [ask('a', :after('e'))])) == "bcdeafg"
}

test "of two pins for one place, the higher priority wins" {
  result =
    arranged("abcde", [ask('d', :pin(2), Int.min_value()), ask('e', :pin(2), Int.max_value())])
  expect spelled(result) == "aebcd"
  expect result.outcomes == [:yielded([1]), :honored]
}

test "of two equal priorities, the earlier wins" {
  result = arranged("abcde", [ask('e', :pin(2)), ask('d', :pin(2))])
  expect result.outcomes == [:honored, :yielded([0])]
}

test "a lift goes one further to let a weaker pin have its place" {
  result = arranged("abcdefg", [ask('g', :lift(4), 9), ask('e', :pin(3), 1)])
  expect spelled(result) == "agebcdf"
  expect result.outcomes == [:honored, :honored]
}

test "a pin on a follower brings its leader along" {
  expect spelled(arranged("abcde", [ask('a', :after('e')), ask('a', :pin(2))])) == "eabcd"
}

test "a lift or a lowering stops at the end of the list" {
  result = arranged("abcd", [ask('c', :lift(Int.max_value())), ask('b', :lower(Int.max_value()))])
  expect spelled(result) == "cadb"
  expect result.outcomes == [:honored, :honored]
}

test "absent items are named" {
  result = arranged("ab", [
    ask('x', :pin(9)),
    ask('a', :after('y')),
    ask('x', :after('y')),
    ask('x', :after('x')),
  ])

  expect spelled(result) == "ab"
  expect result.outcomes == [:absent(['x']), :absent(['y']), :absent(['x', 'y']), :absent(['x'])]
}

test "an instruction that no list could meet is impossible" {
  result = arranged("abc", [
    ask('a', :pin(4)),
    ask('a', :pin(Int.max_value())),
    ask('a', :keep_out_of_top(3)),
    ask('a', :keep_out_of_top(Int.max_value())),
    ask('a', :keep_in_top(0)),
    ask('a', :after('a')),
  ])

  expect spelled(result) == "abc"
  expect result.outcomes.all(outcome => outcome is :impossible)
}

test "an empty ranking stays empty" {
  result = arranged("", [ask('a', :pin(1))])
  expect result.items.is_empty() and result.outcomes == [:absent(['a'])]
}

test "a ranking with an item in it twice is refused" {
  expect arranged("abcb", []) fails DuplicateItem { first: 1, second: 3 }
  expect "{DuplicateItem { first: 1, second: 3 }}"
    == "the ranking has the same item at indexes 1 and 3"
}

test "outcomes can be printed" {
  result =
    arranged("ab", [ask('a', :pin(1)), ask('b', :pin(1)), ask('x', :after('y')), ask('a', :pin(3))])
  expect result.outcomes.map(outcome => "{outcome}") == [
    "honored",
    "yielded to instruction 0",
    "the ranking has no x or y",
    "no list of these items meets it",
  ]
}

test "an outcome names each winner, strongest first" {
  result =
    arranged("abc", [ask('a', :keep_in_top(2), 1), ask('b', :keep_in_top(2), 2), ask('c', :pin(1))])
  expect "{result.outcomes[2]}" == "yielded to instruction 1 and instruction 0"
}
