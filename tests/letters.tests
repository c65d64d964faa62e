// Helpers for tests whose items are letters.

import pins { Action, Arrangement, Count, Instruction, Outcome, any_distance }
import random { Rng }

pub fn ask(
  item: Char,
  action: Action<Char>,
  priority: Int = 0,
  leeway: Count = 0,
) -> Instruction<Char> {
  Instruction { item, action, priority, leeway }
}

pub fn arranged(letters: Str, instructions: [Instruction<Char>]) -> Arrangement<Char> {
  pins.arrange(letters.char_list(), instructions)
}

pub fn spelled(arrangement: Arrangement<Char>) -> Text {
  arrangement.items.map(letter => "{letter}").join("")
}

pub fn place_in(list: [Char], letter: Char) -> Int {
  1 + (list.find(letter) else panic("it's absent"))
}

pub fn meets(list: [Char], ranked: [Char], instruction: Instruction<Char>) -> Bool {
  was = place_in(ranked, instruction.item)
  now = place_in(list, instruction.item)
  match instruction.action {
    :pin(place) => now == place
    :lift(count) => was - now >= count or now == 1
    :lower(count) => now - was >= count or now == list.size
    :keep_in_top(count) => now <= count
    :keep_out_of_top(count) => now > count
    :after(leader) => now == place_in(list, leader) + 1
  }
}

// The distance from a place to the nearest one that the instruction asks for.
fn miss_at(place: Int, ranked: [Char], instruction: Instruction<Char>) -> Int {
  was = place_in(ranked, instruction.item)
  match instruction.action {
    :pin(wanted) => (place - wanted).abs()
    :lift(count) => max(place - max(was - count, 1), 0)
    :lower(count) => max(was + min(count, ranked.size - was) - place, 0)
    :keep_in_top(count) => max(place - count, 0)
    :keep_out_of_top(count) => max(count - (place - 1), 0)
    :after(_) => panic("it asks for no place")
  }
}

// Returns none if the instruction is all or nothing, and the list doesn't meet it.
pub fn miss_in(list: [Char], ranked: [Char], instruction: Instruction<Char>) -> Int? {
  if meets(list, ranked, instruction) { return 0 }
  if instruction.action is :after(_) { return none }
  miss_at(place_in(list, instruction.item), ranked, instruction)
}

pub fn is_within(miss: Int, list: [Char], ranked: [Char], instruction: Instruction<Char>) -> Bool {
  miss_in(list, ranked, instruction) is some(actual) and actual <= miss
}

// Returns instructions without leeway that together allow just the places within the miss.
pub fn without_leeway(
  miss: Int,
  ranked: [Char],
  instruction: Instruction<Char>,
) -> List<Instruction<Char>> {
  item = instruction.item
  if miss == 0 or instruction.action is :after(_) { return [ask(item, instruction.action)] }

  places = List
    .filled_by(ranked.size, above => above + 1)
    .filter(place => miss_at(place, ranked, instruction) <= miss)
  first = places.first() else return [ask(item, :keep_in_top(0))]
  [ask(item, :keep_out_of_top(first - 1)), ask(item, :keep_in_top(places[places.size - 1]))]
}

// The place that a pin takes if it misses by this much and lands below. It's none for an
// instruction that isn't a near pin, and if the list has no such place.
pub fn place_below(miss: Int, ranked: [Char], instruction: Instruction<Char>) -> Int? {
  :pin(place) = instruction.action else return none
  if miss > 0 and i128(place) + miss <= ranked.size { place + miss } else { none }
}

pub fn lands_below(
  miss: Int,
  list: [Char],
  ranked: [Char],
  instruction: Instruction<Char>,
) -> Bool {
  place_below(miss, ranked, instruction) == place_in(list, instruction.item)
}

// Returns the miss of an honored or near instruction, and none for any other.
pub fn binding_miss(outcome: Outcome<Char>) -> Int? {
  match outcome {
    :honored => 0
    :near(miss, _) => miss
    :yielded(_) | :absent(_) | :impossible => none
  }
}

// Returns the indexes of the honored and near instructions.
pub fn binding_in(result: Arrangement<Char>) -> List<Size> {
  List
    .filled_by(result.outcomes.size, at => Size(at))
    .filter(at => binding_miss(result.outcomes[at]) is not none)
}

// Gives most of the instructions some leeway, and has a few ask for places beyond the list.
pub fn add_leeway(edit rng: Rng, edit instructions: List<Instruction<Char>>) {
  for edit one in instructions {
    one.leeway = if rng.below(3) == 0 { any_distance } else { rng.below(4) }
    if rng.below(4) > 0 { continue }
    if one.action is :pin(place) { one.action = :pin(place + 2) }
    if one.action is :keep_out_of_top(count) { one.action = :keep_out_of_top(count + 2) }
  }
}

// Priorities often tie, and now and then a letter is absent.
pub fn random_instructions(edit rng: Rng, ranked: [Char], count: Size) -> List<Instruction<Char>> {
  List.filled_by(count, _ => {
    number = rng.below(ranked.size + 1)
    action: Action<Char> = match rng.below(8) {
      0 => :pin(number + 1)
      1 => :lift(number / 2)
      2 => :lower(number / 2)
      3 => :keep_in_top(number)
      4 => :keep_out_of_top(number)
      else => :after(ranked[rng.below(ranked.size)])
    }

    letter = if rng.below(20) == 0 { '?' } else { ranked[rng.below(ranked.size)] }
    ask(letter, action, rng.below(4) - 1)
  })
}

// Pins with leeway that compete for three places, among a few instructions of any kind.
pub fn rival_pins(edit rng: Rng, ranked: [Char]) -> List<Instruction<Char>> {
  var instructions = random_instructions(edit rng, ranked, rng.below(ranked.size))
  top = 1 + rng.below(ranked.size - 2)
  for _ in 0..2 + rng.below(ranked.size / 2 + 1) {
    letter = ranked[rng.below(ranked.size)]
    instructions.push(ask(letter, :pin(top + rng.below(3)), rng.below(4) - 1))
  }

  add_leeway(edit rng, edit instructions)
  instructions
}
