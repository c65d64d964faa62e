# Reviews

## 2027-01-08, at 4b7efaf

One bug, of speed. I saw no wrong list, outcome or explanation, and no panic.

### Bug: twelve groups among 300 pins with leeway take two minutes

**Input.** Rank the Ints from 0 to 9,999 in order, and pass these 354 instructions in this order:
1. Cut items 0 to 53 into twelve runs, of sizes 2, 3, 4, 5, 6, 7, 2, 3, 4, 5, 6, 7. Give each item
   but the first of a run `:after(item - 1)`, at priority 10.
2. For j from 0 to 11, give the first item of run j `:keep_in_top(60 + 2 * j)`, at priority 10.
3. For i from 0 to 299, give item 1000 + i `:pin(1 + (37 * i) % 151)`, at priority 0, with
   `any_distance`. No more than two pins ask for one place.

**The right answer** comes in seconds. The ticket on landing below says that "a few hundred near
pins among 10,000 items should take seconds at most". README.md warns of slow calls among groups,
but says that it "takes a few dozen" of them, and its table starts at 15. So a caller with a dozen
would see no need for a CPU limit.

**What it did.** Built by `stet build`, `arrange` took 127 s on an idle machine, for 102 honored and
252 near outcomes. It isn't new: the build before that ticket, e1955c1, takes 101 s.

| Change to the input | Time |
|-|-|
| Without step 1, or without step 2 | under 0.5 s |
| No leeway | 4 s |
| Only the first 100 pins, or the first 150 | 12 s, or 34 s |
| Only the first ten runs, with `80 + 2 * j` | 74 s, beside three other calls |

It's uncommon. Of 800 calls of this shape, with 8 to 14 groups, 17 took over 15 s.

### Known gaps, for the owner to decide
- **A weaker instruction can put the losing pin above the winner.** Of a to h, pin g at 3 (priority
  9), h at 3 (priority 5, leeway 1), and f at 4 (priority 0). The list is a h g f b c d e, so the
  loser has the better place, as the ticket complains. This is the open question in NOTES.md.
- **Near pins with followers can take most of a minute.** README.md gives 6 s for 300 pairs pinned at
  one place, and I saw 5 s at place 3. With groups of 1, 2, 3 and 4 in turn, all pinned at 5,000 of
  10,000, the 300 took 53 s. Should the ticket's "seconds at most" cover so many groups?
- **An explanation can leave out the instruction that moved an item,** or name one that didn't. Both
  examples in NOTES.md behave as it says, and an editor could remove the wrong instruction as a
  result. The ticket on leeway accepted this.

### What I tried
- 80,000 random calls on 0 to 30 items, with ties, rings, absent items, and the largest numbers,
  leeways and priorities, against a separate model written from README.md. Every list, outcome, miss
  and side agreed. Each list of winners was enough and had none to spare. Each explanation was true
  of its list, though I didn't model which instruction gets the credit.
- The ticket's six cases, which all match.
- 1,500 calls built from a known list of up to 500 items. Every instruction was honored.
- About 10,000 timed calls with bulk edits, groups and leeway, which led to the bug above. A million
  items under 1,000 random instructions took 0.3 s, or 0.4 s with any leeway.
- From another project: empty, blank and look-alike names, a duplicate, an item after itself, and a
  CPU limit by `tasks.isolated`, which stopped a slow call on time.

## 2027-01-08, at e89d891

A second review, of what the first left out. One more bug of speed, with a different shape of input.
I saw no wrong list, outcome or explanation, and no panic.

### Bug: lifting the items of one long group takes minutes

An editor keeps a long series in order, and another boosts each of its items.

**Input.** Rank the Ints from 0 to 9,999 in order. With n = 1,500, and no leeway, pass:
1. For each item from 1 to n - 1, `:after(item - 1)`, at priority 10.
2. For each item from 0 to n - 1, `:lift(5)`, at priority 0.

**The right answer** comes in seconds. README.md says, "Unless groups compete for places, the time
grows with about the square of the number of instructions", and that 3,000 instructions of a bulk
edit take a second. It advises a CPU limit for dozens of groups. This call has one group, and no
item outside it is named. The answer's size doesn't explain the time: its outcomes hold 1.1 million
indexes, and README.md's 2,000 in the top hundred gave 2 million in 4 s.

**What it did.** Built by `stet build`, `arrange` took 195 s on an idle machine, for 1,500 honored
and 1,499 yielded outcomes. The time grows with at least the cube of n:

| n | 250 | 500 | 1,000 | 1,500 |
|-|-|-|-|-|
| Time | 0.6 s | 6 s | 62 s | 195 s |

It isn't new: at n = 1,000, the build before leeway, e9241c1, takes 59 s. Instructions on items
outside the group are slow too. The last three rows below also pin item 0 first, at priority 10.

| Change to the input, at n = 1,000 | Time |
|-|-|
| Without step 1, or without step 2 | under 0.2 s |
| In step 2, lift only item 999 | 0.1 s |
| As step 2, give items 5,000 to 5,999 `:keep_in_top(100)` | 44 s |
| As step 2, give item 5,000 + i `:pin(3 * i + 1)` with `any_distance`, for i from 0 to 299 | 40 s |

The last row is the ticket's "a few hundred near pins among 10,000 items". If step 1 pins each item
where it was ranked, and doesn't group them, the last two rows take 0.4 s and 3 s.

It takes a group of several hundred items. Of 200 calls with one to five groups, of up to about 200
items in all, among 300 instructions with any leeway, the slowest took 12 s.

### Known gaps, for the owner to decide
No new ones. The first review's losing pin above the winner, and both explanations in NOTES.md,
still behave as it says.

### What I tried
- Which instruction gets the credit, and the wording: 840,000 explanations from 100,000 random calls
  on 2 to 40 items, against a separate model of the rules in README.md and NOTES.md. All agreed.
- The tickets' promises that nothing else changes, against the builds before them. 26,609 calls with
  no near pin, and 40,000 with no leeway, gave the same lists, outcomes and explanations.
- 20,000 calls, each changed in three ways. Weaker instructions put first, which the proof leaves
  out, changed no stronger one's kind of outcome or miss. Dropping those that don't bind, or passing
  every instruction twice, changed no list and no explanation's words.
- 2,000 timed mixes of bulk edits on 300 items each, with no group or up to three pairs. The slowest
  took 4 s. Five timings from README.md's Speed section came within three times what it says, with
  four calls running at once. Describing every one of a million items took 17 s.
- From another project: README.md's two examples, which print what it shows; items that are
  variants, tuples, lists and records; clearing the inputs before `explain`; and `stet release`,
  which passed.
