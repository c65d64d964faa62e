# Notes

## Rules that must always hold
1. I get back exactly the items that I passed in: none lost, none added, none repeated.
2. Items that no honored or near instruction names stay in the order that they were ranked in.
3. Every instruction gets one outcome, and it's called absent exactly when it names an item that
   isn't in the ranking.
4. What I'm told about an instruction or an item's place is true of the list that I got. An honored
   instruction holds there, and a near one's item is exactly its miss away. If an explanation names
   a near instruction, it gives me the miss.
5. An instruction gets as near as any list allows that keeps the stronger honored and near ones,
   each within its miss. It's near only within its leeway, and yields only if it can't come that
   close. So with no leeway it's all or nothing, and of two pins for one place, the higher priority
   wins. A weaker instruction never changes whether it's honored or near, or its miss.
6. An instruction that's neither honored nor near changes nothing. So if the stronger of two pins
   for a place itself yields to something else, the weaker can have it.
7. If my pin misses, and its item can be that far below the pin's place, it's below and not above.
   It can if some list has it there that keeps every honored and near instruction within its miss,
   and keeps below each stronger near pin that landed below.
8. If I keep just one group together, however long, the time grows with about the square of the
   number of instructions. The exception is a call whose losers could each be blamed on many
   different sets of instructions. An outcome names the same set however long it takes to find, and
   never another that would be quicker.
9. A call never gives up, however long it takes.

## Other rules
- An instruction that the ranking already meets is honored, and binds weaker ones like any other.
- An instruction that names an absent item is `absent`, even if it would also be impossible.
- A place below 1, or a negative count or leeway, is the caller's mistake, which the types `Place`
  and `Count` refuse. There's no upper limit.
- In an explanation, a near pin that lands below allows its item no trade with another. That's only
  so for `:pin`, and not for another near instruction that asks for one place, such as
  `:keep_in_top(1)`.
- In an explanation, the places within a near instruction's miss are just those that the list has.
  So a pin at 10 that leaves its item last of eight allows one place, and gets the credit.
- If several instructions put an item where it is, its explanation names the one that leaves it the
  fewest places. A tie goes to one on the item itself, and then to the earlier one.
- An item that follows another is told so, unless the instruction that placed its group is its own.
- Where three or more items or groups hold each other in place, an item may be told that no
  instruction placed it, though it would move without one, or be told of one that it would stay put
  without. For example:
  - Of a, b and c, keep a and b out of first place, and lift c by one. The list is c, a, b, and b is
    told only that c passed it, though it would be first without its own instruction.
  - Of a to d, keep a out of first place, pin d third, and put c after b. The list is b, c, d, a,
    and a is told of its instruction, though it would be last without it too.
