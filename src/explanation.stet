// Why an item is where it is, as data and in words.

import ./instruction { Count, Instruction, Place }

pub data Explanation<Item: Owned> {
  item: Item,
  ranked_place: Place,
  place: Place,
  reason: Reason<Item>,
  // The miss of the instruction that the reason names, if that's near. Otherwise it's 0.
  miss: Count = 0,
}

// The first three cases hold an honored or near instruction, after its index in the caller's list.
// The last two list their items in ranked order.
pub type Reason<Item: Owned> =
  // This instruction on the item put it there.
  | instructed(Size, Instruction<Item>)
  // It leads some items that are kept together, and this instruction on one of them put it there.
  | carried(Size, Instruction<Item>)
  // This instruction gives it a follower, and they went where there was room to stay together.
  | found_room(Size, Instruction<Item>)
  // No instruction placed it, and it's where it was ranked.
  | unmoved
  // No instruction placed it, but these items were ranked below it and are now above.
  | pushed_down(List<Item>)
  // No instruction placed it, but these items were ranked above it and are now below.
  | moved_up(List<Item>)

// Returns a line for an editor, such as "2. kettle (was 1): passed by toaster".
pub fn Explanation.describe<Item: Owned + Shown>(self) -> Text {
  why = match @reason {
    :instructed(_, cause) => cause.action.describe()
    :carried(_, cause) => "kept together with {cause.item}, which is {cause.action.describe()}"
    :found_room(_, cause) => "placed where there's room for {cause.item} to follow it"
    :unmoved => "as ranked"
    :pushed_down(items) => "passed by {listed(items)}"
    :moved_up(items) => "moved up past {listed(items)}"
  }

  was = if @place == @ranked_place { "" } else { " (was {@ranked_place})" }
  missed = if @miss == 0 { "" } else { ", but missed by {@miss}" }
  "{@place}. {@item}{was}: {why}{missed}"
}

fn listed<Item: Owned + Shown>(items: [Item]) -> Text { items.map(item => "{item}").join(", ") }
