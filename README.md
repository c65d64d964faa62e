# pins

A Stet package that applies an editor's pins, boosts, burials and keep-together instructions to a
ranked list. It settles their collisions by priority, reports what came of each one, and explains
each item's final place.

Add it to your project with `stet add DIR editorial/pins`, where DIR is this folder.

```stet
import editorial/pins { Instruction }

fn main() {
  ranked: List<Text> = ["kettle", "toaster", "blender", "whisk", "teapot"]
  instructions: List<Instruction<Text>> = [
    Instruction { item: "whisk", action: :pin(2), priority: 1 },
    Instruction { item: "teapot", action: :pin(2), priority: 9 },
    Instruction { item: "juicer", action: :lift(5) },
  ]

  result = pins.arrange(ranked, instructions)
  Console.print(result.items.join(", "))
  for index, outcome in result.outcomes { Console.print("instruction {index}: {outcome}") }
  if result.explain("toaster") is some(why) { Console.print(why.describe()) }
}
```

```text
kettle, teapot, toaster, blender, whisk
instruction 0: yielded to instruction 1
instruction 1: honored
instruction 2: the ranking has no juicer
3. toaster (was 2): passed by teapot
```

An item is anything that can be a Map's key, such as a name or an id. `arrange` fails with
`DuplicateItem` if the ranking has one twice. demo/main.stet is a longer example.

## Instructions

Places count from 1.

| Action | The item has to be |
|-|-|
| `:pin(3)` | in place 3 |
| `:lift(5)` | at least five places above where it was ranked, or else first |
| `:lower(5)` | at least five places below where it was ranked, or else last |
| `:keep_in_top(10)` | in the first ten places |
| `:keep_out_of_top(10)` | below the first ten places |
| `:after(other)` | directly after `other` |

A higher priority is stronger, and of two equal ones the earlier instruction is. Taking the
strongest first, `arrange` honors each instruction that *some* list can meet along with those
that bind so far, which are the honored and near ones. So a lifted item goes one place higher if
that lets a weaker pin hold too.

It then gives each near pin its side, and fills the list from the top, giving each place to the
best-ranked item that can have it. An item that follows another goes to its leader, and a pin on
either moves both.

`result.outcomes` has one of these for each instruction, in the order that you passed them:

| Outcome | Meaning |
|-|-|
| `:honored` | It's true of the final list. |
| `:near(miss, indexes)` | It missed by this many places, which its leeway allows. These stronger, binding instructions rule out a smaller miss, and it takes each of them. There are none if no list at all gets nearer. |
| `:yielded(indexes)` | It can't come within its leeway along with these stronger, binding instructions. Each of them is part of the collision, though it may have other collisions too. |
| `:absent(items)` | It names these items, which aren't in the ranking. |
| `:impossible` | No list of these items comes within its leeway, as with a pin past the end that has none. |

Only an honored or near instruction has any effect. An outcome lists its indexes strongest first.

## Leeway

An instruction is all or nothing unless you give it a `leeway`, which is the most places by which it
may miss. `pins.any_distance` allows any miss.

```stet
result = pins.arrange(ranked, [
  Instruction { item: "kettle", action: :pin(1), priority: 9 },
  Instruction { item: "teapot", action: :lift(5), leeway: pins.any_distance },
  Instruction { item: "whisk", action: :pin(2), leeway: 1 },
])
```

```text
kettle, teapot, whisk, toaster, blender
instruction 0: honored
instruction 1: missed by 1, held back by instruction 0
instruction 2: missed by 1, held back by instruction 0 and instruction 1
```

- **The miss** is the distance from the item's place to the nearest one that the instruction asks
  for. A lift or a lowering asks for no more than the top or the bottom. The others count places
  beyond the list, so the last of eight items misses `:keep_out_of_top(10)` by 3, and the first
  misses `:keep_in_top(0)` by 1.
- An instruction that can't hold in full takes the smallest miss that the stronger ones allow. If
  that's within its leeway it's near, and otherwise it changes nothing.
- A near instruction acts as an honored one would that allowed every place within its miss. So it
  moves its item's group, and weaker instructions may yield to it.
- **A near pin lands below its place,** by its miss, wherever its item was ranked. It lands above
  only if the place below is past the end of the list, or would cost another instruction its
  outcome, even a weaker one. Where several near pins can't all land below, the strongest has first
  choice. Nearness comes first, so one place above beats two below.
- `:after` ignores its leeway.

## Explanations

`result.explain(item)` gives the item's `ranked_place`, its `place` and a `reason`, and its
`describe()` puts them in words. If the reason names a near instruction, the explanation's `miss` is
that instruction's, as in "3. whisk (was 4): pinned at 2, but missed by 1". Otherwise it's 0.

| Reason | Meaning |
|-|-|
| `:instructed(index, instruction)` | This instruction on the item put it there. |
| `:carried(index, instruction)` | It leads some items that are kept together, and this instruction on one of them put it there. |
| `:found_room(index, instruction)` | This instruction gives it a follower, and they went where there was room to stay together. |
| `:pushed_down(items)` | No instruction placed it, but these lower-ranked items are now above it. |
| `:moved_up(items)` | No instruction placed it, but these higher-ranked items are now below it. |
| `:unmoved` | No instruction placed it, and it's where it was ranked. |

An honored instruction counts as putting an item, or its group, where it is if any of these holds:
- It allows just one place, as a pin does.
- By itself it would move the item to exactly this place.
- It stops the item from trading places with an item or group that it's out of ranked order with,
  and whose own instructions allow the trade.

A near pin that lands below counts as allowing just that place. Any other near instruction is judged
by the same tests, applied to the places within its miss. They look only at the final list, so they
don't always tell whether the item would move without the instruction. NOTES.md has examples.

## Speed

| Items | Random instructions | Time |
|-|-|-|
| 1,000 | 50 | 0.5 ms |
| 1,000,000 | 1,000 | 0.3 s, in 85 MB |
| 100,000 | 10,000 | 36 s |

With no kept-together group, the time grows with about the square of the number of instructions.
Keeping 3,000 items out of the top ten takes a second, and asking for 2,000 in the top thousand
takes half of one. That goes for one group too, however long, apart from the slow calls below. Among
10,000 items:

| Instructions | Time |
|-|-|
| A group of 1,500, with each of its items lifted | 2 s |
| The same with a group of 6,000 | 30 s |
| A group of 1,000 pinned first, and 1,000 others asked for in the top hundred | 1 s |

A near instruction takes a few more searches, and its outcome can name every stronger one. With any
leeway, among 10,000 items:

| Instructions | Time |
|-|-|
| 500 pinned at one place | 0.1 s |
| 1,000 sent to the bottom | 1 s |
| 2,000 asked for in the top hundred | 3 s |
| The same, ten of which have a follower | 6 s |
| 2,000 pinned at random in the top thousand | 11 s |
| 300 pinned against a pinned group of 1,000 | 0.5 s |
| 300 pinned among twelve small groups that are kept near the top | 2 s |
| 300 pinned at one place, each with up to three followers | 1 s |
| The same with 1,000 | 21 s |

### Calls that can take minutes

There's no built-in limit. Call `arrange` inside `tasks.isolated` with a CPU limit if strangers
write the instructions, or if your editors could make one of these three kinds of call. **The fewest
groups seen to take minutes is one** for the second kind, and thirteen for the first, where twelve
took nearly a minute.

**Groups that compete for places.** Fitting groups between pins is bin packing, and the package
searches for the exact answer, so its worst case is exponential. The list needn't be long. Set a
limit from about eight groups:

| Groups | Usual time | Worst seen |
|-|-|-|
| 2 to 8 of up to 60 items, kept in the top few hundred among up to 300 pins with leeway | 50 ms | 9 s |
| 9 to 12 of those | 1 s | 56 s |
| 13 to 18 of those | 3 s | stopped after 150 s, with 13 |
| 24 that fill most of a list of 200, with every twentieth place pinned | 2 ms | 8 s |
| About 40 that fill a list of 300, pinned in the same way | 50 ms | stopped after a minute |
| About 70, each with a range within the top hundred, among twenty pins | under 1 s | 10 s |
| 300 in the top thousand | | stopped after 20 s |

**One long group whose items each collide with many others.** If hundreds of a group's items have
instructions that lose, and each could be blamed on many different sets of other items, choosing the
set can take the cube of the number of instructions, or more. Most such calls are quick, but set a
limit if a group of several hundred shares its places with hundreds of other instructed items:

| A group of | The other items | Each of the group's items | Time |
|-|-|-|-|
| 1,000 | 500 fill the top 500 | is asked for in the top 100 | 3 s |
| 4,000 | 2,000 fill the top 2,000 | is asked for in the top 400 | 155 s |
| 800 | 400 are pinned at random in the top 3,200 | is asked for in the top 400, with any leeway | 64 s |

**One series that's really many groups.** A series falls into several groups if some of its `:after`
instructions yield. It's also several for a while if they aren't taken in the series' own order.
Those groups can compete like any others: one series that filled a list of 120, tied in random order
among pins, took most of a minute. So give a series' `:after` instructions in order, at one priority
that's above the rest.

## What's proved, and what's tested

The proofs cover calls that return, on items that are Ints or Texts. Below, an instruction is
*binding* if it's honored or near. A list *keeps* it if it holds there, or is within its miss.

**Checked on every call.** The code that fills the list isn't proved. Instead, `arrange` checks the
list before returning it, and would panic if it failed. A list that passes is proved to keep these
promises, and the proofs below about the final list rely on that check.
- The result holds exactly the input items.
- Items that no binding instruction names keep their relative order.
- Every honored instruction is true of the final list, and every near one is within its miss.

**Proved of outcomes:**
- `arrange` fails exactly when the ranking has an item twice, and then gives two indexes that hold
  the same item.
- Every instruction gets one outcome, which is `:absent` exactly when it names an item that isn't in
  the ranking. It then lists just those items.
- An instruction yields to, or is held back by, only stronger, binding ones.
- An instruction yields only if no list that keeps the ones it yields to comes within its leeway.
  It's `:impossible` only if no list at all does.
- A near instruction's item is exactly its miss away, which is at least 1 and within its leeway. No
  list that keeps the instructions that hold it back gets it nearer.
- Adding, removing or changing weaker instructions doesn't change whether one is honored or near, or
  its miss. This is proved just for Texts, and where it and the stronger ones keep their indexes.

**Proved of pins,** the last two just for Texts:
- A near pin's item lands below the pin's place if it can. It can if some list has it there, keeps
  every binding instruction, and leaves below each stronger pin that landed below.
- If a pin's item and place are both in the list, the item gets that place, unless a stronger,
  binding instruction names it or the item that got the place.
- If two ranked items are pinned at one place, the lower priority isn't honored, unless a third
  instruction interferes. That one has to be binding, name one of the two items, and have at least
  the higher pin's priority.

**Proved of explanations:**
- Every item in the list has an explanation, with its true places, and no other item has one.
- An explanation names only a binding instruction, and gives that instruction's miss.
- An `:instructed` reason names an instruction on the item itself. A `:carried` one names an
  instruction on an item below it, and `:found_room` names one that gives it a follower.
- An item that's `:unmoved` is where it was ranked. One that's `:pushed_down` or `:moved_up` went
  that way, and is told of exactly the items that passed it, or that it passed.

**Only tested:**
- An outcome names no instruction that the collision doesn't need, and lists them strongest first.
  So it names none if no list could do better.
- An instruction that isn't binding changes nothing.
- Once near pins have their sides, each place goes to the best-ranked item that can have it.
- An item's reason is the one that the rules under Explanations give, and a `:carried` one names an
  instruction on its own group. The proofs don't say that the named instruction is what moved it.
- The order of the items that an outcome or an explanation lists, and all the wording.
- Which collision an outcome names, if it has several. The shortcuts that choose it are compared
  with a model that makes a search for each instruction.
- A call finishes, and doesn't panic. The scripts in test/ limit the time of bulk edits, with and
  without groups, but some calls take minutes. See Speed.

The first three are compared with a model that looks through every order of up to seven items. On up
to 26, they're tested by arranging again with instructions added or taken away. Reasons are compared
with a model of their own.

The claims are in pins.stet and proved.stet, and the lemmas behind them are in src/proofs/. The
proofs assume the claims of Stet's own libraries.
