// Builds instructions on items that are numbers, for the scripts in test/ and the tests in tests/.

import pins { Action, Count, Instruction }

// The numbers from `first` to `last`, both included.
pub fn numbers(first: Int, last: Int) -> List<Int> {
  List.filled_by(last + 1 - first, at => first + at)
}

// The same, as an outcome lists them.
pub fn indexes(first: Int, last: Int) -> List<Size> {
  numbers(first, last).map(index => Size(index))
}

// Cuts the numbers from 1 on into runs, whose sizes go from `smallest` to `largest` in turn.
pub fn runs(count: Size, smallest: Size, largest: Size) -> List<List<Int>> {
  var all = List<List<Int>>(), last = 0
  for at in 0..count {
    size = smallest + at % (largest + 1 - smallest)
    all.push(numbers(last + 1, last + size))
    last += size
  }

  all
}

// Puts each item but the first directly after the one before it.
pub fn tie_together(items: [Int], priority: Int = 10) -> List<Instruction<Int>> {
  List.filled_by(items.size - 1, at => {
    Instruction { item: items[at + 1], action: :after(items[at]), priority }
  })
}

// `action_at` is given each item's index.
pub fn ask_each(
  items: [Int],
  action_at: fn(Int) -> Action<Int>,
  priority: Int = 0,
  leeway: Count = 0,
) -> List<Instruction<Int>> {
  List.filled_by(items.size, at => {
    Instruction { item: items[at], action: action_at(at), priority, leeway }
  })
}
