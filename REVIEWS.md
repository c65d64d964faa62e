# Reviews

## 2027-01-08, at 4b7efaf

One bug, of speed. I saw no wrong list, outcome or explanation, and no panic.

### Bug: twelve groups among 300 pins with leeway take two minutes

**Input.** Rank the Ints from 0 to 9,999 in order, and pass these 354 instructions in this order:
1. Cut items 0 to 53 into twelve runs, of sizes 2, 3, 4, 5, 6, 7, 2, 3, 4, 5, 6, 7. Give each item
   but the first of a run `:after(item - 1)`, at priority 10.
2. For j from 0 to 11, give the first item of run j `:keep_in_top(60 + 2 * j)`, at priority 10.
3. For i from 0 to 299, give item 1000 + i `:pin(1 + (37 * i) % 151)`, at priority 0, with
   `any_distance`. No more than two pins ask for one place.

**The right answer** comes in seconds. The ticket on landing below says that "a few hundred near
pins among 10,000 items should take seconds at most". README.md warns of slow calls among groups,
but says that it "takes a few dozen" of them, and its table starts at 15. So a caller with a dozen
would see no need for a CPU limit.

**What it did.** Built by `stet build`, `arrange` took 127 s on an idle machine, for 102 honored and
252 near outcomes. It isn't new: the build before that ticket, e1955c1, takes 101 s.

| Change to the input | Time |
|-|-|
| Without step 1, or without step 2 | under 0.5 s |
| No leeway | 4 s |
| Only the first 100 pins, or the first 150 | 12 s, or 34 s |
| Only the first ten runs, with `80 + 2 * j` | 74 s, beside three other calls |

It's uncommon. Of 800 calls of this shape, with 8 to 14 groups, 17 took over 15 s.

### Known gaps, for the owner to decide
- **A weaker instruction can put the losing pin above the winner.** Of a to h, pin g at 3 (priority
  9), h at 3 (priority 5, leeway 1), and f at 4 (priority 0). The list is a h g f b c d e, so the
  loser has the better place, as the ticket complains. This is the open question in NOTES.md.
- **Near pins with followers can take most of a minute.** README.md gives 6 s for 300 pairs pinned at
  one place, and I saw 5 s at place 3. With groups of 1, 2, 3 and 4 in turn, all pinned at 5,000 of
  10,000, the 300 took 53 s. Should the ticket's "seconds at most" cover so many groups?
- **An explanation can leave out the instruction that moved an item,** or name one that didn't. Both
  examples in NOTES.md behave as it says, and an editor could remove the wrong instruction as a
  result. The ticket on leeway accepted this.

### What I tried
- 80,000 random calls on 0 to 30 items, with ties, rings, absent items, and the largest numbers,
  leeways and priorities, against a separate model written from README.md. Every list, outcome, miss
  and side agreed. Each list of winners was enough and had none to spare. Each explanation was true
  of its list, though I didn't model which instruction gets the credit.
- The ticket's six cases, which all match.
- 1,500 calls built from a known list of up to 500 items. Every instruction was honored.
- About 10,000 timed calls with bulk edits, groups and leeway, which led to the bug above. A million
  items under 1,000 random instructions took 0.3 s, or 0.4 s with any leeway.
- From another project: empty, blank and look-alike names, a duplicate, an item after itself, and a
  CPU limit by `tasks.isolated`, which stopped a slow call on time.
