// What an editor can ask for, and what can come of it.

// A place in a list, counted as an editor does. The top is 1.
pub type Place = Int where it >= 1

// A number of places.
pub type Count = Int where it >= 0

pub type Action<Item: Owned> =
  // Put the item in exactly this place.
  | pin(Place)
  // Put it at least this many places above where it was ranked, or first if there aren't that many.
  | lift(Count)
  // Put it at least this many places below where it was ranked, or last if there aren't that many.
  | lower(Count)
  | keep_in_top(Count)
  | keep_out_of_top(Count)
  // Put it directly after this other item.
  | after(Item)

// Returns words that can follow "the item is", such as "pinned at 3".
pub fn Action.describe<Item: Owned + Shown>(self) -> Text {
  match self {
    :pin(place) => "pinned at {place}"
    :lift(count) => "lifted by {count} or more, or to the top"
    :lower(count) => "lowered by {count} or more, or to the bottom"
    :keep_in_top(count) => "kept in the top {count}"
    :keep_out_of_top(count) => "kept out of the top {count}"
    :after(leader) => "placed directly after {leader}"
  }
}

// A higher priority is stronger. Of two equal ones, the earlier instruction is.
pub data Instruction<Item: Owned> {
  item: Item,
  action: Action<Item>,
  priority: Int = 0,
  // The most places by which it may miss. `:after` is all or nothing, and ignores this.
  leeway: Count = 0,
}

// An instruction has no effect on the list unless it's honored or near. Those two bind weaker ones,
// a near one to keep its item within its miss.
pub type Outcome<Item: Owned> =
  // It's true of the final list.
  | honored
  // Its item is this many places from the nearest that it asks for. The instructions at these
  // indexes rule out a smaller miss, and are listed as for `yielded`. There are none if no list at
  // all gets nearer. A pin's item is below the pin's place if it can be, and otherwise above.
  | near(Count, List<Size>)
  // No list comes within its leeway along with the instructions at these indexes, though one would
  // without any one of them. They're all stronger and all binding, and the strongest is first.
  | yielded(List<Size>)
  // It names these items, which aren't in the ranking.
  | absent(List<Item>)
  // No list of these items comes within its leeway, as with a pin past the end.
  | impossible

// Returns 0 unless the outcome is near.
pub fn miss_of<Item: Owned>(outcome: Outcome<Item>) -> Count {
  if outcome is :near(miss, _) { miss } else { 0 }
}

Outcome<Item: Owned + Shown> is Shown {
  fn text(self) -> Text {
    match self {
      :honored => "honored"
      :near(miss, winners) if winners.is_empty() => "missed by {miss}"
      :near(miss, winners) => "missed by {miss}, held back by {listed(winners)}"
      :yielded(winners) => "yielded to {listed(winners)}"
      :absent(items) => "the ranking has no {items.map(item => "{item}").join(" or ")}"
      :impossible => "no list of these items meets it"
    }
  }
}

fn listed(indexes: [Size]) -> Text { indexes.map(index => "instruction {index}").join(" and ") }

// The package's claims are written in these terms.

pub spec fn Instruction.names<Item: Owned + Equal>(self, item: Item) -> Bool {
  @item == item or (@action is :after(leader) and leader == item)
}

pub spec fn Instruction.names_only<Item: Owned + Equal>(self, items: [Item]) -> Bool {
  items.has(@item) and if @action is :after(leader) { items.has(leader) } else { true }
}

// Whether it's true of a list that has its item at index `now`, if the ranking had it at `was`.
pub spec fn Instruction.is_true_at<Item: Owned + Equal>(
  self,
  list: [Item],
  was: Int,
  now: Int,
) -> Bool {
  match @action {
    :pin(place) => now + 1 == place
    :lift(count) => was - now >= count or now == 0
    :lower(count) => now - was >= count or now == list.size - 1
    :keep_in_top(count) => now < count
    :keep_out_of_top(count) => now >= count
    :after(leader) => list.get(now - 1) is some(above) and above == leader
  }
}

pub spec fn Instruction.is_true_of<Item: Owned + Equal>(
  self,
  list: [Item],
  ranked: [Item],
) -> Bool {
  ranked.find(@item) is some(was) and list.find(@item) is some(now) and @is_true_at(list, was, now)
}

// The distance from its item's place in the list to the nearest place that it asks for. It's none
// for `:after`, which asks for no place.
pub spec fn Instruction.miss_in<Item: Owned + Equal>(self, list: [Item], ranked: [Item]) -> Int? {
  was = try ranked.find(@item)
  now = try list.find(@item)
  match @action {
    :pin(place) => max(now + 1 - place, place - now - 1)
    :lift(count) => max(now - max(was - count, 0), 0)
    :lower(count) => max(min(was + count, list.size - 1) - now, 0)
    :keep_in_top(count) => max(now + 1 - count, 0)
    :keep_out_of_top(count) => max(count - now, 0)
    :after(_) => none
  }
}

pub spec fn Instruction.is_within<Item: Owned + Equal>(
  self,
  miss: Int,
  list: [Item],
  ranked: [Item],
) -> Bool {
  @is_true_of(list, ranked) or (@miss_in(list, ranked) is some(actual) and actual <= miss)
}

pub spec fn binds<Item: Owned>(outcome: Outcome<Item>) -> Bool { outcome is :honored | :near(_, _) }

// Compares the instructions at two indexes.
pub spec fn is_stronger<Item: Owned>(
  one: Int,
  other: Int,
  instructions: [Instruction<Item>],
) -> Bool {
  instructions.get(one) is some(a)
    and instructions.get(other) is some(b)
    and (a.priority > b.priority or (a.priority == b.priority and one < other))
}

// Whether no order of the items brings the instruction at index `loser` within `miss`, and keeps
// each of the winners within the miss that its outcome gives.
pub spec fn no_list_gets_within<Item: Owned + Equal>(
  miss: Int,
  loser: Int,
  winners: [Size],
  outcomes: [Outcome<Item>],
  instructions: [Instruction<Item>],
  ranked: [Item],
) -> Bool {
  opaque
  every list: List<Item> {
    if is_permutation(list, ranked) {
      (instructions.get(loser) is some(own) and not own.is_within(miss, list, ranked))
        or breaks_a_winner(list, winners, outcomes, instructions, ranked)
    }
  }
}

pub spec fn breaks_a_winner<Item: Owned + Equal>(
  list: [Item],
  winners: [Size],
  outcomes: [Outcome<Item>],
  instructions: [Instruction<Item>],
  ranked: [Item],
) -> Bool {
  any at, each in instructions {
    winners.has(at)
      and outcomes.get(at) is some(outcome)
      and not each.is_within(miss_of(outcome), list, ranked)
  }
}

// Whether the instruction at this index is a near pin, and the list has its item below the pin's
// place, by the miss that its outcome gives.
pub spec fn lands_below<Item: Owned + Equal>(
  at: Int,
  list: [Item],
  outcomes: [Outcome<Item>],
  instructions: [Instruction<Item>],
) -> Bool {
  instructions.get(at) is some(own)
    and own.action is :pin(place)
    and outcomes.get(at) is some(:near(miss, _))
    and list.find(own.item) is some(now)
    and now + 1 > place
    and now + 1 == place + miss
}

// Whether each order of the items that lands this pin below would break an honored or near
// instruction, or take the place below from a stronger pin that has it in the `chosen` list.
pub spec fn cannot_land_below<Item: Owned + Equal>(
  pin: Int,
  chosen: [Item],
  outcomes: [Outcome<Item>],
  instructions: [Instruction<Item>],
  ranked: [Item],
) -> Bool {
  opaque
  every list: List<Item> {
    if is_permutation(list, ranked) and lands_below(pin, list, outcomes, instructions) {
      breaks_an_outcome(list, outcomes, instructions, ranked) or any other in 0..instructions.size {
        is_stronger(other, pin, instructions)
          and lands_below(other, chosen, outcomes, instructions)
          and not lands_below(other, list, outcomes, instructions)
      }
    }
  }
}

pub spec fn breaks_an_outcome<Item: Owned + Equal>(
  list: [Item],
  outcomes: [Outcome<Item>],
  instructions: [Instruction<Item>],
  ranked: [Item],
) -> Bool {
  any at, each in instructions {
    outcomes.get(at) is some(outcome)
      and binds(outcome)
      and not each.is_within(miss_of(outcome), list, ranked)
  }
}
