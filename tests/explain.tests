import pins { Instruction, any_distance }

import ./letters { arranged, ask, spelled }

fn lines(ranked: Str, instructions: [Instruction<Char>]) -> List<Text> {
  result = arranged(ranked, instructions)
  result.items.filter_map(letter => result.explain(letter)?.describe())
}

test "bystanders are told who crossed them" {
  expect lines("abcdef", [ask('c', :pin(1)), ask('d', :keep_out_of_top(4))]) == [
    "1. c (was 3): pinned at 1",
    "2. a (was 1): passed by c",
    "3. b (was 2): passed by c",
    "4. e (was 5): moved up past d",
    "5. d (was 4): kept out of the top 4",
    "6. f: as ranked",
  ]
}

test "each item of a group has its own reason" {
  expect lines("abcd", [ask('c', :after('b')), ask('d', :after('c')), ask('d', :pin(3))])[..3] == [
    "1. b (was 2): kept together with d, which is pinned at 3",
    "2. c (was 3): placed directly after b",
    "3. d (was 4): pinned at 3",
  ]
}

test "a pair that steps around a pin says so" {
  expect lines("abcde", [ask('b', :after('a')), ask('e', :pin(2))])[2]
    == "3. a (was 1): placed where there's room for b to follow it"
}

test "the tightest instruction gets the credit, and an idle one gets none" {
  expect lines("abcde", [
    ask('e', :keep_in_top(4), 9),
    ask('e', :lift(3)),
    ask('a', :keep_in_top(3)),
  ])[..2] == ["1. a: as ranked", "2. e (was 5): lifted by 3 or more, or to the top"]
}

test "an instruction gets the credit for holding an item where it was" {
  expect lines("abc", [ask('c', :pin(1)), ask('b', :keep_in_top(2))])[1]
    == "2. b: kept in the top 2"
}

test "it keeps that credit when the item that it's held above has an idle instruction" {
  expect lines("abc", [ask('c', :pin(1)), ask('b', :keep_in_top(2)), ask('a', :keep_in_top(3))])[1]
    == "2. b: kept in the top 2"
}

test "an instruction gets no credit for a place that other items' pins forced" {
  expect lines("abcd", [ask('a', :lower(1)), ask('b', :pin(1)), ask('c', :pin(2))])[2]
    == "3. a (was 1): passed by b, c"
}

test "an item that's held down isn't told of the instruction that would lift it" {
  buried = "abcde".char_list().map(letter => ask(letter, :keep_out_of_top(5)))
  expect lines("abcdefghij", buried + [ask('f', :keep_in_top(5)), ask('f', :keep_out_of_top(2))])[2]
    == "3. f (was 6): kept out of the top 2"
}

test "a pin gets the credit even where the item was ranked" {
  expect lines("abc", [ask('b', :pin(2))])[1] == "2. b: pinned at 2"
}

test "of two equally tight instructions on a pair, each item is told its own" {
  expect lines("abcd", [ask('b', :after('a')), ask('a', :pin(2)), ask('b', :pin(3))])[1..3]
    == ["2. a (was 1): pinned at 2", "3. b (was 2): pinned at 3"]
}

test "a pair that goes early for room doesn't credit an instruction that let it stay" {
  expect lines("abcde", [ask('e', :after('d')), ask('a', :pin(4)), ask('d', :keep_in_top(4))])[1]
    == "2. d (was 4): placed where there's room for e to follow it"
}

test "the last item rises for its follower, and not for an instruction that any place meets" {
  expect lines("abcd", [ask('a', :after('d')), ask('d', :keep_in_top(4))])[2]
    == "3. d (was 4): moved up past a"
}

test "a leader that rose for its follower doesn't credit an instruction that it then meets" {
  expect lines("abcd", [ask('a', :after('c')), ask('c', :keep_in_top(2))])[1]
    == "2. c (was 3): moved up past a"
}

test "a series that pins pull apart is explained as two groups" {
  instructions = [
    ask('b', :after('a')),
    ask('c', :after('b')),
    ask('d', :after('c')),
    ask('b', :pin(2), 9),
    ask('c', :pin(6), 9),
  ]

  result = arranged("abcdefgh", instructions)
  expect spelled(result) == "abefgcdh"
  expect result.outcomes == [:honored, :yielded([3, 4]), :honored, :honored, :honored]

  told = lines("abcdefgh", instructions)
  expect told[0] == "1. a: kept together with b, which is pinned at 2"
  expect told[6] == "7. d (was 4): placed directly after c"
}

test "where three items hold each other in place, one may not be told of its instruction" {
  instructions = [ask('a', :keep_out_of_top(1)), ask('b', :keep_out_of_top(1)), ask('c', :lift(1))]
  expect arranged("abc", instructions).outcomes.all(outcome => outcome is :honored)
  expect lines("abc", instructions) == [
    "1. c (was 3): moved up past a, b",
    "2. a (was 1): kept out of the top 1",
    "3. b (was 2): passed by c",
  ]
}

test "an item may be told of an instruction that it would stay put without" {
  instructions = [ask('a', :keep_out_of_top(1)), ask('d', :pin(3)), ask('c', :after('b'))]
  result = arranged("abcd", instructions)
  expect spelled(result) == "bcda"
  expect result.outcomes.all(outcome => outcome is :honored)

  told = lines("abcd", instructions)
  expect told[0] == "1. b (was 2): moved up past a"
  expect told[3] == "4. a (was 1): kept out of the top 1"
}

test "the only item is both first and last, and is told of the earliest instruction" {
  instructions = [
    ask('a', :lift(3)),
    ask('a', :lower(3)),
    ask('a', :pin(2), leeway: 1),
    ask('a', :after('a'), leeway: any_distance),
  ]

  expect arranged("a", instructions).outcomes == [:honored, :honored, :near(1, []), :impossible]
  expect lines("a", instructions) == ["1. a: lifted by 3 or more, or to the top"]
}

test "each kind of instruction has its own words" {
  expect lines("abcde", [ask('d', :pin(2))])[1] == "2. d (was 4): pinned at 2"
  expect lines("abcde", [ask('d', :lift(2))])[1]
    == "2. d (was 4): lifted by 2 or more, or to the top"
  expect lines("abcde", [ask('b', :lower(2))])[3]
    == "4. b (was 2): lowered by 2 or more, or to the bottom"
  expect lines("abcde", [ask('d', :keep_in_top(2))])[1] == "2. d (was 4): kept in the top 2"
  expect lines("abcde", [ask('b', :keep_out_of_top(3))])[3] == "4. b (was 2): kept out of the top 3"
  expect lines("abcde", [ask('d', :after('a'))])[1] == "2. d (was 4): placed directly after a"
}

test "a near instruction is credited with its miss, and a bystander isn't told of it" {
  instructions = [ask('a', :pin(1), 9), ask('e', :lift(5), leeway: any_distance)]
  expect lines("abcdefgh", instructions)[..3] == [
    "1. a: pinned at 1",
    "2. e (was 5): lifted by 5 or more, or to the top, but missed by 1",
    "3. b (was 2): passed by e",
  ]

  result = arranged("abcdefgh", instructions)
  expect ['a', 'e', 'b'].filter_map(letter => result.explain(letter)?.miss) == [0, 1, 0]
}

test "a near pin is told with the place that it asked for" {
  expect lines("abcdefgh", [ask('g', :pin(3), 9), ask('h', :pin(3), 5, leeway: 1)])[3]
    == "4. h (was 8): pinned at 3, but missed by 1"
}

test "a leader is told the miss of the instruction that carried it" {
  expect lines("abcdefgh", [
    ask('h', :pin(2), 9),
    ask('g', :after('f'), 5),
    ask('g', :keep_in_top(3), leeway: 5),
  ])[2] == "3. f (was 6): kept together with g, which is kept in the top 3, but missed by 1"
}

test "a near instruction that allows just one place gets the credit where the item was ranked" {
  expect lines("abcdefgh", [ask('h', :pin(10), leeway: 2)])[7]
    == "8. h: pinned at 10, but missed by 2"
  expect lines("abc", [ask('a', :keep_in_top(0), leeway: 1)])[0]
    == "1. a: kept in the top 0, but missed by 1"
}

test "a near instruction that moved nothing gets no credit" {
  expect lines("abc", [ask('a', :pin(1)), ask('b', :lift(1), leeway: 1)])[1] == "2. b: as ranked"
}

test "an absent item has no explanation" {
  expect arranged("abc", [ask('x', :pin(1))]).explain('x') is none
}
