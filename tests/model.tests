// Compares the package with a model that looks through every order of a few letters.

import pins { Action, Count, Instruction, any_distance }
import random

import ./letters { ask, is_within, lands_below, meets, miss_in }

// Returns every order of the letters. One that gives a higher place to a better-ranked letter comes
// first.
fn every_order(ranked: [Char]) -> List<List<Char>> {
  if ranked.is_empty() { return [[]] }
  ranked.flat_map(
    top => every_order(ranked.filter(other => other != top)).map(rest => [top] + rest)
  )
}

fn absent_letters(ranked: [Char], instruction: Instruction<Char>) -> List<Char> {
  var named = Set.of([instruction.item])
  if instruction.action is :after(leader) { named.add(leader) }
  named.keys().filter(letter => not ranked.has(letter))
}

fn expect_as_modeled(ranked: [Char], orders: [List<Char>], instructions: [Instruction<Char>]) {
  result = pins.arrange(ranked, instructions)
  expect result.outcomes.size == instructions.size

  // `misses` has the honored and near instructions, strongest first.
  indexes = List.filled_by(instructions.size, index => Size(index))
  var lists = copy orders, misses = Map<Size, Int>()
  for index in indexes.sorted_by(at => -i128(instructions[at].priority)) {
    instruction = instructions[index]
    outcome = result.outcomes[index]
    absent = absent_letters(ranked, instruction)
    if not absent.is_empty() {
      expect outcome == :absent(absent)
      continue
    }

    smallest = lists.filter_map(list => miss_in(list, ranked, instruction)).min()
    if smallest is some(miss) and miss <= instruction.leeway {
      if miss == 0 {
        expect outcome == :honored
      } else {
        :near(told, winners) = outcome else panic("instruction {index} should have been near")
        expect told == miss and miss_in(result.items, ranked, instruction) == miss
        nearer = orders.filter(list => is_within(miss - 1, list, ranked, instruction))
        expect_ruled_out(nearer, winners, misses, ranked, instructions)
      }

      lists.retain(list => is_within(miss, list, ranked, instruction))
      misses[index] = miss
      continue
    }

    near_enough = orders.filter(list => is_within(instruction.leeway, list, ranked, instruction))
    if near_enough.is_empty() {
      expect outcome == :impossible
    } else {
      :yielded(winners) = outcome else panic("instruction {index} should have yielded")
      expect_ruled_out(near_enough, winners, misses, ranked, instructions)
    }
  }

  for index, miss in misses {
    below = lists.filter(list => lands_below(miss, list, ranked, instructions[index]))
    if not below.is_empty() { lists = below }
  }

  expect result.items == lists[0]
  expect pins.arrange(ranked, misses.map((index, _) => instructions[index])).items == result.items
}

// Each of the lists breaks a winner, and for each winner, one breaks only that.
fn expect_ruled_out(
  lists: [List<Char>],
  winners: [Size],
  misses: Map<Size, Int>,
  ranked: [Char],
  instructions: [Instruction<Char>],
) {
  expect winners == misses.keys().filter(stronger => winners.has(stronger))
  broken = lists.map(list => {
    winners.filter(winner => not is_within(misses[winner], list, ranked, instructions[winner]))
  })

  expect not broken.has([])
  expect winners.all(winner => broken.has([winner]))
}

// Returns every instruction that names these letters and whose number is at most `limit`.
fn every_instruction(named: Str, limit: Int) -> List<Instruction<Char>> {
  var actions = named.char_list().map(leader => Action<Char>.after(leader))
  for place in 1..=limit { actions.push(:pin(place)) }
  for count in 0..=limit {
    actions.extend([:lift(count), :lower(count), :keep_in_top(count), :keep_out_of_top(count)])
  }

  named.char_list().flat_map(letter => actions.map(action => ask(letter, action)))
}

test "every pair of instructions on up to four letters" {
  ranked = "cadb"[..each(0..=4)].char_list()
  orders = every_order(ranked)
  instructions = every_instruction("abcd", 5)
  for first in instructions {
    for second in instructions { expect_as_modeled(ranked, orders, [first, second]) }
  }
}

test "every pair of instructions with leeway on three letters" {
  ranked = "cab".char_list()
  orders = every_order(ranked)
  leeway: Count = each(1, 2, any_distance)
  instructions = every_instruction("abc", 5).map(one => Instruction { ..one, leeway })
  for first in instructions {
    for second in instructions { expect_as_modeled(ranked, orders, [first, second]) }
  }
}

test "random instructions on up to seven letters" {
  has_leeway = each(false, true)
  (size, rounds) = each((4, 5000), (5, 5000), (6, 2000), (7, 500))
  ranked = "dagcfbe"[..size].char_list()
  orders = every_order(ranked)
  var rng = random.new(size)
  for _ in 0..rounds {
    var instructions = letters.random_instructions(edit rng, ranked, 1 + rng.below(12))
    if has_leeway { letters.add_leeway(edit rng, edit instructions) }
    expect_as_modeled(ranked, orders, instructions)
  }
}

test "rival pins on up to seven letters" {
  (size, rounds) = each((5, 3000), (6, 1500), (7, 400))
  ranked = "dagcfbe"[..size].char_list()
  orders = every_order(ranked)
  var rng = random.new(size)
  for _ in 0..rounds {
    expect_as_modeled(ranked, orders, letters.rival_pins(edit rng, ranked))
  }
}

test "numbers and priorities of any size" (rows: List<(u8, Action<Char>, Int)>) {
  ranked = "cadb".char_list()
  instructions = rows.map(((pick, action, priority)) => ask(ranked[pick % 4], action, priority))
  expect_as_modeled(ranked, every_order(ranked), instructions)
}

test "leeways of any size" (rows: List<(u8, Action<Char>, Count)>) {
  ranked = "cadb".char_list()
  instructions = rows.map(((pick, action, leeway)) => ask(ranked[pick % 4], action, 0, leeway))
  expect_as_modeled(ranked, every_order(ranked), instructions)
}

// This is too many letters to look through every order, but one order is enough to show that
// nothing has to yield.
test "instructions that are all true of some list are all honored" {
  ranked = "qwertyuiopasdfghjklzxcvbnm0123456789".char_list()
  var rng = random.new(3)
  for _ in 0..500 {
    var hidden = copy ranked
    rng.shuffle(edit hidden)
    var instructions = letters.random_instructions(edit rng, ranked, rng.below(400))
    instructions.retain(one => ranked.has(one.item) and meets(hidden, ranked, one))
    for at in 1..hidden.size {
      if rng.below(2) == 0 { instructions.push(ask(hidden[at], :after(hidden[at - 1]))) }
      if rng.below(8) == 0 { instructions.push(ask(hidden[at], :pin(at + 1))) }
    }

    result = pins.arrange(ranked, instructions)
    expect result.outcomes.all(outcome => outcome is :honored)
    expect instructions.all(one => meets(result.items, ranked, one))
  }
}
