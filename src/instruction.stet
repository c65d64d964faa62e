// What an editor can ask for, and what can come of it.

// A place in a list, counted as an editor does. The top is 1.
pub type Place = Int where it >= 1

// A number of places.
pub type Count = Int where it >= 0

pub type Action<Item: Owned> =
  // Put the item in exactly this place.
  | pin(Place)
  // Put it at least this many places above where it was ranked, or first if there aren't that many.
  | lift(Count)
  // Put it at least this many places below where it was ranked, or last if there aren't that many.
  | lower(Count)
  | keep_in_top(Count)
  | keep_out_of_top(Count)
  // Put it directly after this other item.
  | after(Item)

// A higher priority is stronger. Of two equal ones, the earlier instruction is.
pub data Instruction<Item: Owned> { item: Item, action: Action<Item>, priority: Int = 0 }

// An instruction has no effect on the list unless it's honored.
pub type Outcome<Item: Owned> =
  // It's true of the final list.
  | honored
  // No list meets it along with the instructions at these indexes, though one would without any one
  // of them. They're all stronger and all honored, and the strongest is first.
  | yielded(List<Size>)
  // It names these items, which aren't in the ranking.
  | absent(List<Item>)
  // No list of these items meets it, as with a pin past the end.
  | impossible
