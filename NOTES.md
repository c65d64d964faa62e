# Notes

## Open questions about the spec
- May an outcome name a different collision, to make every call with one group quick? The ticket on
  slow calls asks both that outcomes name the instructions that they did, and that one group takes
  about the square of the number of instructions (rules 13 and 14). Where a loser could be blamed on
  many different sets of other items, the set that it names comes from one search for each
  instruction that's left out, and I found no way to get the same set without them. Rule 13 is kept,
  so those calls are still cubic or worse. README.md gives examples, under Speed.
- Is a series "just one group" if its `:after` instructions yield, or come out of order? It's taken
  to be several, since deciding those instructions means fitting its parts between the pins.

## Rules that must always hold
1. I get back exactly the items that I passed in: none lost, none added, none repeated.
2. Items that no instruction touches stay in the order that they were ranked in. An instruction
   touches the items that it names if it's honored or near.
3. If I'm told that an instruction was honored, it's true of the list that I got.
4. If I'm told that an instruction missed by some number, its item is exactly that far off, that's
   within its leeway, and no list that keeps the stronger honored and near instructions, each within
   its miss, gets it nearer.
5. An instruction yields only when it can't come within its leeway together with stronger ones that
   are honored or near. So of two pins for one place, the higher priority wins.
6. A weaker instruction never changes whether a stronger one is honored or near, or its miss.
7. Every instruction gets one outcome, and it's called absent exactly when it names an item that
   isn't in the ranking.
8. An instruction that's neither honored nor near changes nothing.
9. What I'm told about an item's place is true of the list that I got. If it names a near
   instruction, it gives me the miss.
10. If I give no leeway, every instruction is all or nothing.
11. If my pin misses, and its item can be that far below the pin's place, it's below and not above.
    It can if some list has it there that keeps every honored and near instruction within its miss,
    and keeps below each stronger near pin that landed below.
12. If none of my pins misses, rule 11 changes no list, outcome or explanation.
13. Making a call quicker changes no list, outcome or explanation, and that includes which
    instructions an outcome names.
14. If I keep just one group together, however long, the time grows with about the square of the
    number of instructions, except where that clashes with rule 13.
15. A call never gives up, however long it takes.

## Other rules
- An instruction that the ranking already meets is honored, and binds weaker ones like any other.
- If the stronger of two pins for a place itself yields to something else, the weaker can have it.
- An instruction that names an absent item is `absent`, even if it would also be impossible.
- A place below 1, or a negative count or leeway, is the caller's mistake, which the types `Place`
  and `Count` refuse. There's no upper limit.
- In an explanation, a near pin that lands below allows just that place, so it allows its item no
  trade with another either. That's only so for `:pin`, and not for another near instruction that
  asks for one place, such as `:keep_in_top(1)`.
- In an explanation, the places within a near instruction's miss are just those that the list has.
  So a pin at 10 that leaves its item last of eight allows one place, and gets the credit.
- If several instructions put an item where it is, its explanation names the one that leaves it the
  fewest places. A tie goes to one on the item itself, and then to the earlier one.
- An item that follows another is told so, unless the instruction that placed its group is its own.
- Explanations are judged from the final list, by the three tests in README.md. Where three or more
  items or groups hold each other in place, an item may be told that no instruction placed it,
  though it would move without one, or be told of one that it would stay put without. For example:
  - Of a, b and c, keep a and b out of first place, and lift c by one. The list is c, a, b, and b is
    told only that c passed it, though it would be first without its own instruction.
  - Of a to d, keep a out of first place, pin d third, and put c after b. The list is b, c, d, a,
    and a is told of its instruction, though it would be last without it too.
