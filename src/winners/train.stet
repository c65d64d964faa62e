// Blocks in a fixed order, each of which may slide within its window. Unlike a search, this can
// only show that blocks fit, but the time that it takes doesn't depend on how many there are.

import ../rule { Window }

// `size` counts the items, and not the gaps between them. The default has no blocks.
pub data Train { size: Int = 0, earliest_end: Int = 0, latest_start: Int = Int.max_value() }

// Returns the train of one block, or none if it has nowhere to start.
pub fn Train.of(size: Int, starts: Window) -> Train? {
  if starts.is_empty() { return none }
  Train { size, earliest_end: starts.first + size, latest_start: starts.last }
}

// Returns none if `next` can't come after this one.
pub fn Train.then(self, next: Train) -> Train? {
  if @earliest_end > next.latest_start { return none }
  Train {
    size: @size + next.size,
    earliest_end: max(@earliest_end + next.size, next.earliest_end),
    latest_start: min(@latest_start, next.latest_start - @size),
  }
}

// Whether the trains can follow this one in order, with up to two loose ones anywhere among them.
// allow(may-not-terminate): each call has one train fewer, and callers pass only a few.
pub fn Train.leaves_room_for(self, trains: [Train], loose: [Train]) -> Bool {
  require loose.size <= 2

  if trains.first() is some(next) {
    longer = @then(next) else return false
    if longer.leaves_room_for(trains[1..], loose) { return true }
  }

  for at, next in loose {
    left = if at == 0 { loose[1..] } else { loose[..1] }
    if @then(next) is some(longer) and longer.leaves_room_for(trains, left) { return true }
  }

  trains.is_empty() and loose.is_empty()
}

// A row of trains that may only fit once one of them is taken out.
pub type Row {
  // By index: all the trains before it, and all from it on. They're none if they don't fit.
  before: List<Train?>,
  from: List<Train?>,
}

pub fn Row.new(trains: [Train]) -> Row {
  var before = List<Train?>.filled(trains.size + 1, Train {}), from = copy before
  for at, one in trains { before[at + 1] = before[at]?.then(one) }
  for at, one in reverse trains {
    from[at] = if from[at + 1] is some(rest) { one.then(rest) } else { none }
  }

  Row { before, from }
}

// Returns all the trains as one, if they fit.
pub fn Row.whole(self) -> Train? { @from[0] }

// Returns what's above and below the train at this index, if they fit without it.
pub fn Row.around(self, at: Size) -> (Train, Train)? { (try @before[at], try @from[at + 1]) }
