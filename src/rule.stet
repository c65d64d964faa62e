// What instructions ask of the final list, in numbers. An item is known by its rank, which is its
// index in the ranking, and a slot is an index in the final list. Both count from 0.

// The slots from `first` to `last`, both included. There are none if `first` is the greater.
pub data Window { first: Int, last: Int }

pub fn Window.has(self, slot: Int) -> Bool { @first <= slot <= @last }

pub fn Window.is_empty(self) -> Bool { @first > @last }

pub fn Window.is_one_slot(self) -> Bool { @first == @last }

pub fn Window.shifted(self, distance: Int) -> Window {
  Window { first: @first + distance, last: @last + distance }
}

pub fn Window.intersection(self, other: Window) -> Window {
  Window { first: max(@first, other.first), last: min(@last, other.last) }
}

// An item has to be in one of some slots, or directly after the item of some rank.
pub type Demand = inside(Window) | after(Size)

// `source` is the index of the instruction that the rule came from.
pub data Rule { source: Size, rank: Size, demand: Demand }
