// A pair that's ranked first may go anywhere in a list of ten.
const pair = Rule { source: 0, rank: 1, demand: :after(0) }

fn pin(rank: Size, slot: Int) -> Rule {
  Rule { source: 1, rank, demand: :inside(Window { first: slot, last: slot }) }
}

fn hinting(start: Int) -> Hints { Hints { starts: Map.of_pairs([(Size(0), start)]) } }

fn start_of_pair(trial: Trial) -> Int? {
  if trial is :fits(placement) { placement.slot_for(0) } else { none }
}

test "a group stays where it was last placed, until a rule needs it to move" {
  var hints = hinting(2)
  expect start_of_pair(hints.try_and_remember([pair, pin(5, 9)], 10)) == 2
  expect start_of_pair(hints.try_and_remember([pair, pin(5, 3)], 10)) == 0
}

test "hints don't change a clash" {
  var hints = hinting(each(0..9))
  rules = [pair, pin(5, 1), Rule { ..pair, rank: 0, demand: :inside(Window { first: 0, last: 2 }) }]
  :clashes(clash) =
    hints.try_and_remember(rules + [pin(6, 3)], 10) else panic("the pair has no room")
  expect clash.ranks.sorted() == [0, 1, 5, 6]
}

test "a short search leaves no hints" {
  var hints = Hints {}
  expect start_of_pair(hints.try_and_remember([pair, pin(5, 1)], 10)) == 2
  expect hints.starts.is_empty()
}
