// Compares the package with a model that looks through every order of a few letters.

import pins { Action, Instruction }
import random

import ./letters { ask, meets }

// Returns every order of the letters. One that gives a higher place to a better-ranked letter comes
// first.
fn every_order(ranked: [Char]) -> List<List<Char>> {
  if ranked.is_empty() { return [[]] }
  ranked.flat_map(
    top => every_order(ranked.filter(other => other != top)).map(rest => [top] + rest)
  )
}

fn absent_letters(ranked: [Char], instruction: Instruction<Char>) -> List<Char> {
  var named = Set.of([instruction.item])
  if instruction.action is :after(leader) { named.add(leader) }
  named.keys().filter(letter => not ranked.has(letter))
}

fn expect_as_modeled(ranked: [Char], orders: [List<Char>], instructions: [Instruction<Char>]) {
  result = pins.arrange(ranked, instructions)
  expect result.outcomes.size == instructions.size

  indexes = List.filled_by(instructions.size, index => Size(index))
  var lists = copy orders, honored = List<Size>()
  for index in indexes.sorted_by(at => -i128(instructions[at].priority)) {
    instruction = instructions[index]
    outcome = result.outcomes[index]
    absent = absent_letters(ranked, instruction)
    if not absent.is_empty() {
      expect outcome == :absent(absent)
    } else if lists.any(list => meets(list, ranked, instruction)) {
      expect outcome == :honored
      lists.retain(list => meets(list, ranked, instruction))
      honored.push(index)
    } else if not orders.any(list => meets(list, ranked, instruction)) {
      expect outcome == :impossible
    } else {
      :yielded(winners) = outcome else panic("instruction {index} should have yielded")
      expect winners == honored.filter(stronger => winners.has(stronger))

      // Every list that meets the loser breaks a winner, and for each winner, one breaks only that.
      broken = orders
        .filter(list => meets(list, ranked, instruction))
        .map(list => winners.filter(winner => not meets(list, ranked, instructions[winner])))
      expect not broken.has([])
      expect winners.all(winner => broken.has([winner]))
    }
  }

  expect result.items == lists[0]
  expect pins.arrange(ranked, honored.map(index => instructions[index])).items == result.items
}

// Returns every instruction that names these letters and whose number is at most `limit`.
fn every_instruction(named: Str, limit: Int) -> List<Instruction<Char>> {
  var actions = named.char_list().map(leader => Action<Char>.after(leader))
  for place in 1..=limit { actions.push(:pin(place)) }
  for count in 0..=limit {
    actions.extend([:lift(count), :lower(count), :keep_in_top(count), :keep_out_of_top(count)])
  }

  named.char_list().flat_map(letter => actions.map(action => ask(letter, action)))
}

test "every pair of instructions on up to four letters" {
  ranked = "cadb"[..each(0..=4)].char_list()
  orders = every_order(ranked)
  instructions = every_instruction("abcd", 5)
  for first in instructions {
    for second in instructions { expect_as_modeled(ranked, orders, [first, second]) }
  }
}

test "random instructions on up to seven letters" {
  (size, rounds) = each((4, 5000), (5, 5000), (6, 2000), (7, 500))
  ranked = "dagcfbe"[..size].char_list()
  orders = every_order(ranked)
  var rng = random.new(size)
  for _ in 0..rounds {
    instructions = letters.random_instructions(edit rng, ranked, 1 + rng.below(12))
    expect_as_modeled(ranked, orders, instructions)
  }
}

test "numbers and priorities of any size" (rows: List<(u8, Action<Char>, Int)>) {
  ranked = "cadb".char_list()
  instructions = rows.map(((pick, action, priority)) => ask(ranked[pick % 4], action, priority))
  expect_as_modeled(ranked, every_order(ranked), instructions)
}

// This is too many letters to look through every order, but one order is enough to show that
// nothing has to yield.
test "instructions that are all true of some list are all honored" {
  ranked = "qwertyuiopasdfghjklzxcvbnm0123456789".char_list()
  var rng = random.new(3)
  for _ in 0..500 {
    var hidden = copy ranked
    rng.shuffle(edit hidden)
    var instructions = letters.random_instructions(edit rng, ranked, rng.below(400))
    instructions.retain(one => ranked.has(one.item) and meets(hidden, ranked, one))
    for at in 1..hidden.size {
      if rng.below(2) == 0 { instructions.push(ask(hidden[at], :after(hidden[at - 1]))) }
      if rng.below(8) == 0 { instructions.push(ask(hidden[at], :pin(at + 1))) }
    }

    result = pins.arrange(ranked, instructions)
    expect result.outcomes.all(outcome => outcome is :honored)
    expect instructions.all(one => meets(result.items, ranked, one))
  }
}
