// Checks the rules that aren't proved on lists that are too long for the model. Each test asks
// `arrange` a second question, whose answer can be trusted: it's proved to honor all of some
// instructions without leeway exactly when a list can meet them.

import pins { Arrangement, Instruction }
import random

import ./letters { ask, binding_in, binding_miss, place_below, without_leeway }

fn drawn(seed: Int, has_leeway: Bool) -> (List<Char>, List<Instruction<Char>>) {
  var rng = random.new(seed)
  ranked = "qwertyuiopasdfghjklzxcvbnm"[..8 + rng.below(19)].char_list()
  var instructions = letters.random_instructions(edit rng, ranked, rng.below(50))
  if has_leeway { letters.add_leeway(edit rng, edit instructions) }
  (ranked, instructions)
}

fn can_all_hold(ranked: [Char], instructions: [Instruction<Char>]) -> Bool {
  pins.arrange(ranked, instructions).outcomes.all(outcome => outcome is :honored)
}

// Returns what the honored or near instructions at these indexes hold their items to.
fn terms_of(
  indexes: [Size],
  result: Arrangement<Char>,
  ranked: [Char],
  instructions: [Instruction<Char>],
) -> List<Instruction<Char>> {
  indexes.flat_map(at => {
    miss = binding_miss(result.outcomes[at]) else panic("instruction {at} doesn't bind")
    without_leeway(miss, ranked, instructions[at])
  })
}

test "an instruction could do better without any one of its winners" {
  // Without groups, most winners are found by the shortcuts in src/winners/blame.stet.
  has_groups = each(true, false)
  has_leeway = each(false, true)
  for seed in 0..1000 {
    (ranked, asked) = drawn(seed, has_leeway)
    instructions = asked.filter(one => has_groups or one.action is not :after(_))
    result = pins.arrange(ranked, instructions)
    for loser, outcome in result.outcomes {
      (denied, winners) = match outcome {
        :yielded(indexes) => (instructions[loser].leeway, indexes)
        :near(miss, indexes) => (miss - 1, indexes)
        else => continue
      }

      expect winners == winners.sorted_by(at => (-instructions[at].priority, at))
      better = without_leeway(denied, ranked, instructions[loser])
      for dropped in 0..winners.size {
        kept = winners[..dropped] + winners[dropped + 1..]
        expect can_all_hold(ranked, terms_of(kept, result, ranked, instructions) + better)
      }
    }
  }
}

test "weaker instructions change no outcome" {
  for seed in 0..1000 {
    (ranked, asked) = drawn(seed, true)
    instructions = asked.sorted_by(one => -one.priority)
    outcomes = pins.arrange(ranked, instructions).outcomes
    count = seed % (instructions.size + 1)
    expect pins.arrange(ranked, instructions[..count]).outcomes == outcomes[..count]
  }
}

test "the instructions that are neither honored nor near change no place and no explanation" {
  has_leeway = each(false, true)
  for seed in 0..1000 {
    (ranked, instructions) = drawn(seed, has_leeway)
    result = pins.arrange(ranked, instructions)
    without = pins.arrange(ranked, binding_in(result).map(at => instructions[at]))
    expect without.items == result.items
    for letter in ranked {
      expect without.explain(letter)?.describe() == result.explain(letter)?.describe()
    }
  }
}

test "near pins land below if they can, and then no better-ranked item could have had any place" {
  has_leeway = each(false, true)
  for seed in 0..200 {
    (ranked, instructions) = drawn(seed, has_leeway)
    result = pins.arrange(ranked, instructions)
    var settled = terms_of(binding_in(result), result, ranked, instructions)
    for at in binding_in(result).sorted_by(index => -instructions[index].priority) {
      miss = binding_miss(result.outcomes[at]) else panic("instruction {at} doesn't bind")
      place = place_below(miss, ranked, instructions[at]) else continue
      landing = ask(instructions[at].item, :pin(place))
      if result.items[place - 1] == landing.item {
        settled.push(landing)
      } else {
        expect not can_all_hold(ranked, settled + [landing])
      }
    }

    for above, letter in result.items {
      for better in ranked[..letters.place_in(ranked, letter) - 1] {
        if result.items[..above].has(better) { continue }
        expect not can_all_hold(ranked, settled + [ask(better, :pin(above + 1))])
      }

      settled.push(ask(letter, :pin(above + 1)))
    }
  }
}
