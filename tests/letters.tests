// Helpers for tests whose items are letters.

import pins { Action, Arrangement, Count, Instruction }
import random { Rng }

pub fn ask(
  item: Char,
  action: Action<Char>,
  priority: Int = 0,
  leeway: Count = 0,
) -> Instruction<Char> {
  Instruction { item, action, priority, leeway }
}

pub fn arranged(letters: Str, instructions: [Instruction<Char>]) -> Arrangement<Char> {
  pins.arrange(letters.char_list(), instructions)
}

pub fn spelled(arrangement: Arrangement<Char>) -> Text {
  arrangement.items.map(letter => "{letter}").join("")
}

pub fn place_in(list: [Char], letter: Char) -> Int {
  1 + (list.find(letter) else panic("it's absent"))
}

pub fn meets(list: [Char], ranked: [Char], instruction: Instruction<Char>) -> Bool {
  was = place_in(ranked, instruction.item)
  now = place_in(list, instruction.item)
  match instruction.action {
    :pin(place) => now == place
    :lift(count) => was - now >= count or now == 1
    :lower(count) => now - was >= count or now == list.size
    :keep_in_top(count) => now <= count
    :keep_out_of_top(count) => now > count
    :after(leader) => now == place_in(list, leader) + 1
  }
}

// Priorities often tie, and now and then a letter is absent.
pub fn random_instructions(edit rng: Rng, ranked: [Char], count: Size) -> List<Instruction<Char>> {
  List.filled_by(count, _ => {
    number = rng.below(ranked.size + 1)
    action: Action<Char> = match rng.below(8) {
      0 => :pin(number + 1)
      1 => :lift(number / 2)
      2 => :lower(number / 2)
      3 => :keep_in_top(number)
      4 => :keep_out_of_top(number)
      else => :after(ranked[rng.below(ranked.size)])
    }

    letter = if rng.below(20) == 0 { '?' } else { ranked[rng.below(ranked.size)] }
    ask(letter, action, rng.below(4) - 1)
  })
}
