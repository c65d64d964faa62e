# Notes

## Open questions about the spec
- **Is "lift it five places" exact?** It's taken as "at least five", counted from the item's place in
  the ranking that was passed in. So a lift whose place is pinned lands just above it, and both are
  honored. An item with fewer than five places above it has to reach the top.
- **Does an instruction that yields still count for something?** It's taken to have no effect at
  all. A pin that loses third place doesn't get fourth, and a lift to a top place that's pinned
  doesn't get second. So a lifted item can end up lower: lift b, c and g of a to g by five each, and
  c yields the top to b, and is then passed by g. The alternative is to lift it as far as it can go.
- **Which of two equal priorities wins?** The one that's earlier in the caller's list.
- **What about an instruction that no list could meet,** such as keeping an item out of the top ten
  of eight? None of the spec's three outcomes is true of it, so it gets a fourth, `impossible`.
- **May the ranking hold an item twice?** It's refused, since an instruction couldn't say which one
  it means.
- **When has an instruction "put an item there"?** That's judged from the final list, by the three
  tests in README.md. Arranging the list again without the instruction would make each explanation
  as slow as `arrange`. The two can disagree where three or more items or groups hold each other in
  place, so now and then an item is told that no instruction placed it, though it would move without
  one, or is told of one that it would stay put without. For example:
  - Of a, b and c, keep a and b out of first place, and lift c by one. The list is c, a, b, and b is
    told only that c passed it, though it would be first without its own instruction.
  - Of a to d, keep a out of first place, pin d third, and put c after b. The list is b, c, d, a,
    and a is told of its instruction, though it would be last without it too.
- **Should a call give up when groups are too hard to fit?** It's taken that it never does, so a few
  dozen groups between pins can take over a minute (see Speed in README.md). The alternative is a
  limit on the search, with a failure or a fifth outcome for an instruction that wasn't decided.

## Rules that must always hold
1. I get back exactly the items that I passed in: none lost, none added, none repeated.
2. Items that no instruction touches stay in the order that they were ranked in.
3. If I'm told that an instruction was honored, it's true of the list that I got.
4. An instruction yields only when it can't hold together with stronger ones that were honored. So
   of two pins for one place, the higher priority wins.
5. Every instruction gets one outcome, and it's called absent exactly when it names an item that
   isn't in the ranking.
6. An instruction that isn't honored changes nothing.
7. What I'm told about an item's place is true of the list that I got.

## Other rules
- An instruction that the ranking already meets is honored, and binds weaker ones like any other.
- If the stronger of two pins for a place itself yields to something else, the weaker can have it.
- An instruction that names an absent item is `absent`, even if it would also be impossible.
- A place below 1 or a negative count is the caller's mistake, which the types `Place` and `Count`
  refuse. There's no upper limit.
- If several instructions put an item where it is, its explanation names the one that leaves it the
  fewest places. A tie goes to one on the item itself, and then to the earlier one.
- An item that follows another is told so, unless the instruction that placed its group is its own.
