// What instructions ask of the final list, in numbers. An item is known by its rank, which is its
// index in the ranking, and a slot is an index in the final list. Both count from 0.

import bitset { BitSet }

import ./instruction { Count }

// The slots from `first` to `last`, both included. There are none if `first` is the greater.
pub data Window { first: Int, last: Int }

// Every slot of a list of `size` items.
pub fn Window.whole_list(size: Size) -> Window { Window { first: 0, last: size - 1 } }

pub fn Window.has(self, slot: Int) -> Bool { @first <= slot <= @last }

pub fn Window.is_empty(self) -> Bool { @first > @last }

pub fn Window.is_one_slot(self) -> Bool { @first == @last }

pub fn Window.shifted(self, distance: Int) -> Window {
  Window { first: @first + distance, last: @last + distance }
}

pub fn Window.intersection(self, other: Window) -> Window {
  Window { first: max(@first, other.first), last: min(@last, other.last) }
}

// The narrowest window that holds both.
pub fn Window.span(self, other: Window) -> Window {
  Window { first: min(@first, other.first), last: max(@last, other.last) }
}

// An item has to be in one of some slots, or directly after the item of some rank.
pub type Demand = inside(Window) | after(Size)

// `source` is the index of the instruction that the rule came from.
pub data Rule { source: Size, rank: Size, demand: Demand, leeway: Count = 0 }

// Returns the rule that allows every slot within `miss` of this one's, in a list of `size` items.
pub fn Rule.widened(self, miss: Count, size: Size) -> Rule {
  :inside(window) = @demand else return self
  if miss == 0 { return self }

  // An end that saturates is outside the list, so it's cut off anyway.
  wide = Window { first: window.first.saturating_sub(miss), last: window.last.saturating_add(miss) }
  Rule { ..self, demand: :inside(wide.intersection(Window.whole_list(size))) }
}

// Returns the slots that it leaves its own item. A tie leaves it all of them, since what a tie
// rules out depends on the rest of the block.
pub fn Rule.slots(self, size: Size) -> Window {
  match @demand {
    :inside(window) => window.intersection(Window.whole_list(size))
    :after(_) => Window.whole_list(size)
  }
}

// Returns the slots that some rules on one item leave it.
pub fn slots_left_by(rules: [Rule], size: Size) -> Window {
  var slots = Window.whole_list(size)
  for rule in rules { slots = slots.intersection(rule.slots(size)) }
  slots
}

pub fn Rule.names_any(self, ranks: BitSet) -> Bool {
  ranks.has(@rank) or (@demand is :after(leader) and ranks.has(leader))
}

pub fn named_ranks(rules: [Rule]) -> BitSet {
  claim every rank: Size { result.has(rank) == is_named(rank, rules) }

  var named = BitSet()
  for rule in rules {
    named.add(rule.rank)
    if rule.demand is :after(leader) { named.add(leader) }
  }

  named
}

pub spec fn is_named(rank: Size, rules: [Rule]) -> Bool {
  any rule in rules { rule.rank == rank or rule.demand == :after(rank) }
}
