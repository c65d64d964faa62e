// Checks the rules that aren't proved on lists that are too long for the model. Each test asks
// `arrange` a second question, whose answer can be trusted: it's proved to honor all of some
// instructions exactly when a list can meet them.

import pins { Arrangement, Instruction }
import random

import ./letters { ask }

fn drawn(seed: Int) -> (List<Char>, List<Instruction<Char>>) {
  var rng = random.new(seed)
  ranked = "qwertyuiopasdfghjklzxcvbnm"[..8 + rng.below(19)].char_list()
  instructions = letters.random_instructions(edit rng, ranked, rng.below(50))
  (ranked, instructions)
}

fn can_all_hold(ranked: [Char], instructions: [Instruction<Char>]) -> Bool {
  pins.arrange(ranked, instructions).outcomes.all(outcome => outcome is :honored)
}

fn honored_by(
  result: Arrangement<Char>,
  instructions: [Instruction<Char>],
) -> List<Instruction<Char>> {
  var honored = List<Instruction<Char>>()
  for at, outcome in result.outcomes {
    if outcome is :honored { honored.push(instructions[at]) }
  }

  honored
}

test "an instruction could hold without any one of those that it yields to" {
  // Without groups, most winners are found by the shortcuts in blame.stet.
  has_groups = each(true, false)
  for seed in 0..1000 {
    (ranked, asked) = drawn(seed)
    instructions = asked.filter(one => has_groups or one.action is not :after(_))
    for loser, outcome in pins.arrange(ranked, instructions).outcomes {
      :yielded(winners) = outcome else continue
      expect winners == winners.sorted_by(at => (-instructions[at].priority, at))
      for dropped in 0..winners.size {
        kept = winners[..dropped] + winners[dropped + 1..] + [loser]
        expect can_all_hold(ranked, kept.map(at => instructions[at]))
      }
    }
  }
}

test "the instructions that aren't honored change no place and no explanation" {
  for seed in 0..1000 {
    (ranked, instructions) = drawn(seed)
    result = pins.arrange(ranked, instructions)
    without = pins.arrange(ranked, honored_by(result, instructions))
    expect without.items == result.items
    for letter in ranked {
      expect without.explain(letter)?.describe() == result.explain(letter)?.describe()
    }
  }
}

test "no better-ranked item could have had any place" {
  for seed in 0..200 {
    (ranked, instructions) = drawn(seed)
    result = pins.arrange(ranked, instructions)
    var settled = honored_by(result, instructions)
    for above, letter in result.items {
      for better in ranked[..letters.place_in(ranked, letter) - 1] {
        if result.items[..above].has(better) { continue }
        expect not can_all_hold(ranked, settled + [ask(better, :pin(above + 1))])
      }

      settled.push(ask(letter, :pin(above + 1)))
    }
  }
}
