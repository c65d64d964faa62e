// Instructions that can't hold in full, and get as near as their leeway lets them.

import pins { Arrangement, Instruction, any_distance }

import ./letters { arranged, ask, spelled }

fn a_to_h(instructions: [Instruction<Char>]) -> Arrangement<Char> {
  arranged("abcdefgh", instructions)
}

fn outcomes_in_words(result: Arrangement<Char>) -> List<Text> {
  result.outcomes.map(outcome => "{outcome}")
}

fn told(result: Arrangement<Char>, letter: Char) -> Text? { result.explain(letter)?.describe() }

test "a lift stops under a pinned lead" {
  result = a_to_h([ask('a', :pin(1), 9), ask('e', :lift(5), leeway: any_distance)])
  expect spelled(result) == "aebcdfgh"
  expect outcomes_in_words(result) == ["honored", "missed by 1, held back by instruction 0"]
}

test "items stack up from the bottom, until one's leeway runs out" {
  result = a_to_h([
    ask('a', :lower(1000), leeway: any_distance),
    ask('b', :lower(1000), leeway: any_distance),
    ask('c', :lower(1000), leeway: any_distance),
    ask('d', :lower(1000), leeway: 2),
  ])

  expect spelled(result) == "defghcba"
  expect result.outcomes == [:honored, :near(1, [0]), :near(2, [0, 1]), :yielded([0, 1, 2])]
  expect "{result.outcomes[2]}" == "missed by 2, held back by instruction 0 and instruction 1"
}

test "a pin that loses its place gets the next" {
  result = a_to_h([ask('g', :pin(3), 9), ask('h', :pin(3), 5, leeway: 1)])
  expect spelled(result) == "abghcdef"
  expect result.outcomes == [:honored, :near(1, [0])]
}

test "a near pin changes sides for one weaker pin, and shuts out another" {
  result = a_to_h([
    ask('g', :pin(3), 9),
    ask('h', :pin(3), 5, leeway: 1),
    ask('f', :pin(4), 1),
    ask('e', :pin(2)),
  ])

  expect spelled(result) == "ahgfbcde"
  expect result.outcomes == [:honored, :near(1, [0]), :honored, :yielded([0, 1, 2])]
}

test "a miss counts places beyond the list" {
  near = a_to_h([ask('a', :keep_out_of_top(10), leeway: 3)])
  expect spelled(near) == "bcdefgha"
  expect outcomes_in_words(near) == ["missed by 3"]

  too_far = a_to_h([ask('a', :keep_out_of_top(10), leeway: 2)])
  expect spelled(too_far) == "abcdefgh"
  expect too_far.outcomes == [:impossible]

  above = a_to_h([ask('c', :keep_in_top(0), leeway: 1)])
  expect spelled(above) == "cabdefgh"
  expect above.outcomes == [:near(1, [])]
}

test "a stronger instruction adds to a miss that no list could avoid" {
  result = a_to_h([ask('a', :keep_out_of_top(10), leeway: any_distance), ask('b', :pin(8), 9)])
  expect spelled(result) == "cdefghab"
  expect outcomes_in_words(result) == ["missed by 4, held back by instruction 1", "honored"]
}

test "a near instruction moves its item's group" {
  result =
    a_to_h([ask('h', :pin(2), 9), ask('g', :after('f'), 5), ask('g', :keep_in_top(3), leeway: 5)])
  expect spelled(result) == "ahfgbcde"
  expect result.outcomes == [:honored, :honored, :near(1, [0, 1])]
}

test "leeway does nothing for an instruction that follows, is absent or holds in full" {
  result = a_to_h([
    ask('c', :after('a'), 9),
    ask('e', :after('a'), leeway: any_distance),
    ask('z', :pin(1), leeway: any_distance),
    ask('h', :lift(2), leeway: any_distance),
  ])

  expect spelled(result) == "acbdehfg"
  expect result.outcomes == [:honored, :yielded([0]), :absent(['z']), :honored]
}

test "any distance is enough for the largest miss" {
  most = Int.max_value()
  result = a_to_h([
    ask('a', :pin(1)),
    ask('a', :keep_out_of_top(most), leeway: any_distance),
    ask('a', :keep_out_of_top(most), leeway: most - 1),
    ask('b', :pin(most), leeway: any_distance),
  ])

  expect spelled(result) == "acdefghb"
  expect result.outcomes == [:honored, :near(most, [0]), :yielded([0]), :near(most - 8, [])]
}

test "a near pin lands below its place, though its item was ranked above" {
  result = a_to_h([ask('g', :pin(3), 9), ask('a', :pin(3), leeway: 1)])
  expect spelled(result) == "bcgadefh"
  expect outcomes_in_words(result) == ["honored", "missed by 1, held back by instruction 0"]
  expect told(result, 'a') == "4. a (was 1): pinned at 3, but missed by 1"
}

test "a pin that lands below gets the credit, though its item was ranked within its miss" {
  result = a_to_h([ask('g', :pin(3), 9), ask('b', :pin(3), leeway: any_distance)])
  expect spelled(result) == "acgbdefh"
  expect told(result, 'b') == "4. b (was 2): pinned at 3, but missed by 1"
  expect told(result, 'c') == "2. c (was 3): moved up past b"
}

test "the stronger of two near pins has the place below" {
  result = a_to_h([
    ask('g', :pin(3), 9),
    ask('b', :pin(3), 1, any_distance),
    ask('a', :pin(3), 5, any_distance),
  ])

  expect spelled(result) == "cbgadefh"
  expect result.outcomes == [:honored, :near(1, [0]), :near(1, [0])]
}

test "a near pin lands above if the list ends at its place" {
  result = a_to_h([ask('a', :pin(8), 9), ask('b', :pin(8), leeway: 1)])
  expect spelled(result) == "cdefghba"
  expect result.outcomes == [:honored, :near(1, [0])]
}

test "one place above beats two places below" {
  result =
    a_to_h([ask('g', :pin(3), 9), ask('h', :pin(4), 9), ask('a', :pin(3), leeway: any_distance)])
  expect spelled(result) == "baghcdef"
  expect result.outcomes == [:honored, :honored, :near(1, [0])]
}

test "a near pin takes its group below" {
  result = a_to_h([
    ask('g', :pin(4), 9),
    ask('h', :pin(5), 9),
    ask('b', :after('a'), 9),
    ask('a', :pin(4), leeway: 2),
  ])

  expect spelled(result) == "cdeghabf"
  expect result.outcomes == [:honored, :honored, :honored, :near(2, [0, 1, 2])]
  expect told(result, 'a') == "6. a (was 1): pinned at 4, but missed by 2"
  expect told(result, 'b') == "7. b (was 2): placed directly after a"
}

test "a near pin lands above if a stronger or a weaker instruction needs it there" {
  result = a_to_h([
    ask('g', :pin(3), 9),
    ask('h', :pin(3), 5, leeway: 1),
    ask('h', :keep_in_top(3), each(1, 7)),
  ])

  expect spelled(result) == "ahgbcdef"
  expect result.outcomes == [:honored, :near(1, [0]), :honored]
}

test "a weaker pin that needs the place below gets it" {
  result = a_to_h([ask('g', :pin(3), 9), ask('h', :pin(3), 5, leeway: 1), ask('f', :pin(4))])
  expect spelled(result) == "ahgfbcde"
  expect result.outcomes == [:honored, :near(1, [0]), :honored]
}

test "a pin that lands above gets no credit if it moved nothing" {
  result = a_to_h([ask('h', :pin(8), 9), ask('g', :pin(8), leeway: 1)])
  expect told(result, 'g') == "7. g: as ranked"
}
