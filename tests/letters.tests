// Helpers for tests whose items are letters.

import pins { Action, Arrangement, Instruction }

pub fn ask(item: Char, action: Action<Char>, priority: Int = 0) -> Instruction<Char> {
  Instruction { item, action, priority }
}

pub fn arranged(letters: Str, instructions: [Instruction<Char>]) -> Arrangement<Char> {
  pins.arrange(letters.char_list(), instructions)
}

pub fn spelled(arrangement: Arrangement<Char>) -> Text {
  arrangement.items.map(letter => "{letter}").join("")
}
