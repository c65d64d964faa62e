// Times calls of `arrange` against their limits.

import pins { Arrangement, Instruction }

pub type Limit =
  | fixed(Duration)
  // This many yardsticks for this category of items. A yardstick is a unit of time that suits any
  // machine, and grows with the square of the category's size.
  | yardsticks(Int, List<Int>)

fn Limit.measure(self) -> Duration {
  match self {
    :fixed(time) => time
    :yardsticks(count, category) => yardstick(category) * count
  }
}

// The time to index a category sixteen times for each of its items.
fn yardstick(category: [Int]) -> Duration {
  start = Clock.monotonic()
  for _ in 0..16 * category.size {
    if Set.of(category).size != category.size { panic("the items are distinct") }
  }

  Clock.monotonic() - start
}

// A call is too slow if it's over its limit on each of its tries.
pub data Timer { tries: Size = 1, too_slow: List<Text> = [] }

pub fn Timer.arrange(
  edit self,
  name: Str,
  ranked: [Int],
  instructions: [Instruction<Int>],
  limit: Limit,
) -> Arrangement<Int> {
  var tried = 0
  loop {
    allowed = limit.measure()
    start = Clock.monotonic()
    result = pins.arrange(ranked, instructions)
    took = Clock.monotonic() - start
    Console.print("{took.ms()} of {allowed.ms()} ms: {name}")
    if took <= allowed { return result }

    tried += 1
    if tried >= @tries {
      @too_slow.push(name)
      return result
    }
  }
}

pub data TooSlow { calls: List<Text> }

// Fails if any call was too slow. A script has to end with this.
pub fn Timer.finish(self) {
  if not @too_slow.is_empty() { fail TooSlow { calls: @too_slow } }
}
