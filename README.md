# pins

Editors like to adjust an automatic ranking by hand, and their instructions often collide. This Stet
package applies their pins, boosts, burials and keep-together instructions to a ranked list. It
settles the collisions by priority, reports what came of each instruction, and explains each item's
final place.

## Getting started

These commands make a project and add the package to it. DIR is the full path of the folder that
holds this README. If you already have a project, run just the last one there.

```sh
stet new shop tool empty
cd shop
stet add DIR editorial/pins
```

The package's main job is done by `pins.arrange`. Save this program as src/main.stet:

```stet
import editorial/pins { Instruction }

fn main() {
  ranked: List<Text> = ["kettle", "toaster", "blender", "whisk", "teapot"]
  instructions: List<Instruction<Text>> = [
    Instruction { item: "whisk", action: :pin(2), priority: 1 },
    Instruction { item: "teapot", action: :pin(2), priority: 9 },
    Instruction { item: "juicer", action: :lift(5) },
  ]

  result = pins.arrange(ranked, instructions)
  Console.print(result.items.join(", "))
  for index, outcome in result.outcomes { Console.print("instruction {index}: {outcome}") }
  if result.explain("toaster") is some(why) { Console.print(why.describe()) }
}
```

Then run it with `stet run`. It prints the final list, the outcome of each instruction, and the
explanation of one item:

```text
kettle, teapot, toaster, blender, whisk
instruction 0: yielded to instruction 1
instruction 1: honored
instruction 2: the ranking has no juicer
3. toaster (was 2): passed by teapot
```

An item is anything that can be a Map's key, such as a name or an id. `arrange` fails with
`DuplicateItem` if the ranking has one twice. There is a longer example in demo/main.stet.

## Instructions

An instruction names an item and one of these actions. Places count from 1.

| Action | The item has to be |
|-|-|
| `:pin(3)` | in place 3 |
| `:lift(5)` | at least five places above where it was ranked, or else first |
| `:lower(5)` | at least five places below where it was ranked, or else last |
| `:keep_in_top(10)` | in the first ten places |
| `:keep_out_of_top(10)` | below the first ten places |
| `:after(other)` | directly after `other` |

Items that `:after` instructions would put one after another are a *series*. Items that really are
kept together, because those instructions were honored, are a *group*. A group moves as one: an item
that follows another goes to its leader, and a pin on either moves both.

A higher priority is stronger, and of two equal ones the earlier instruction is. An instruction is
*honored* if it holds in full, and *near* if it misses by no more than you allow (see Leeway). In
either case it's *binding*, and only a binding instruction has any effect.

Taking the strongest first, `arrange` honors each instruction that *some* list can meet along with
the binding ones so far. So a lifted item goes one place higher if that lets a weaker pin hold too.
It then puts each near pin above or below its place, and fills the list from the top, giving each
place to the best-ranked item that can have it.

`result.outcomes` has one of these for each instruction, in the order that you passed them:

| Outcome | Meaning |
|-|-|
| `:honored` | It's true of the final list. |
| `:near(miss, indexes)` | It missed by this many places, which its leeway allows. These stronger, binding instructions rule out a smaller miss, and it takes each of them. There are none if no list at all gets nearer. |
| `:yielded(indexes)` | It can't come within its leeway along with these stronger, binding instructions. Each of them is part of the collision, though it may have other collisions too. |
| `:absent(items)` | It names these items, which aren't in the ranking. |
| `:impossible` | No list of these items comes within its leeway, as with a pin past the end that has none. |

An outcome lists its indexes strongest first.

## Leeway

An instruction is all or nothing unless you give it a `leeway`, which is the most places by which it
may miss. `pins.any_distance` allows any miss. Try these instructions in the program above:

```stet
instructions: List<Instruction<Text>> = [
  Instruction { item: "kettle", action: :pin(1), priority: 9 },
  Instruction { item: "teapot", action: :lift(5), leeway: pins.any_distance },
  Instruction { item: "whisk", action: :pin(2), leeway: 1 },
]
```

```text
kettle, teapot, whisk, toaster, blender
instruction 0: honored
instruction 1: missed by 1, held back by instruction 0
instruction 2: missed by 1, held back by instruction 0 and instruction 1
4. toaster (was 2): passed by whisk, teapot
```

- **The miss** is the distance from the item's place to the nearest one that the instruction asks
  for. A lift or a lowering asks for no more than the top or the bottom. The others count places
  beyond the list, so the last of eight items misses `:keep_out_of_top(10)` by 3, and the first
  misses `:keep_in_top(0)` by 1.
- An instruction that can't hold in full takes the smallest miss that the stronger ones allow. If
  that's within its leeway it's near, and otherwise it changes nothing.
- A near instruction acts as an honored one would that allowed every place within its miss. So it
  moves its item's group, and weaker instructions may yield to it.
- **A near pin lands below its place,** by its miss, wherever its item was ranked. It lands above
  only if the place below is past the end of the list, or would cost another instruction its
  outcome, even a weaker one. Where several near pins can't all land below, the strongest has first
  choice. Nearness comes first, so one place above beats two below.
- `:after` ignores its leeway.

## Explanations

`result.explain(item)` gives the item's `ranked_place`, its `place` and a `reason`, and its
`describe()` puts them in words. If the reason names a near instruction, the explanation's `miss` is
that instruction's, as in "3. whisk (was 4): pinned at 2, but missed by 1". Otherwise it's 0.

| Reason | Meaning |
|-|-|
| `:instructed(index, instruction)` | This instruction on the item put it there. |
| `:carried(index, instruction)` | It leads a group, and this instruction on another of its items put it there. |
| `:found_room(index, instruction)` | This instruction gives it a follower, and they went where there was room to stay together. |
| `:pushed_down(items)` | No instruction placed it, but these lower-ranked items are now above it. |
| `:moved_up(items)` | No instruction placed it, but these higher-ranked items are now below it. |
| `:unmoved` | No instruction placed it, and it's where it was ranked. |

An honored instruction counts as putting an item, or its group, where it is if any of these holds:
- It allows just one place, as a pin does.
- By itself it would move the item to exactly this place.
- It stops the item from trading places with an item or group that it's out of ranked order with,
  and whose own instructions allow the trade.

A near pin that lands below counts as allowing just that place. Any other near instruction is judged
by the same tests, applied to the places within its miss. They look only at the final list, so they
don't always tell whether the item would move without the instruction. NOTES.md has examples.

## Speed

Most calls are quick. A thousand items under 50 random instructions take half a millisecond, and a
million items under 1,000 take 0.3 s. With one group or none, the time grows with about the square
of the number of instructions. So a bulk edit of a thousand or two takes seconds, and 10,000 random
instructions take about half a minute. Near instructions take several times as long as others.

Three kinds of call can take minutes:

1. **Many groups compete for places.** Fitting groups between pins is bin packing, and the package
   searches for the exact answer, so even a short list can be slow. Among a few hundred pins, eight
   groups have taken 9 s, twelve have taken 56 s, and thirteen were stopped after 150 s. Set a time
   limit from about eight groups.
2. **One long group's items each collide with many others.** If hundreds of them have instructions
   that lose, and each could be blamed on many different sets of other items, choosing the sets can
   take the cube of the number of instructions, or more. A group of 800 has taken 64 s, and one of
   4,000 has taken 155 s. Set a time limit if a group of several hundred shares its places with
   hundreds of other instructed items.
3. **One series is really many groups.** A series counts as several groups if some of its `:after`
   instructions yield, or aren't taken in the series' own order, and those groups can compete like
   any others. One that filled a list of 120 has taken most of a minute. Give a series' `:after`
   instructions in order, at one priority that's above the rest, or else set a time limit.

Always set a time limit if strangers write the instructions. The package has none of its own, so
add `import tasks` and make the call like this. It fails with a `tasks.StopReport` if time runs out.

```stet
limits = tasks.Limits { cpu: :total(2s) }
result = tasks.isolated(limits: limits, () => pins.arrange(ranked, instructions))
```

## What's proved, and what's tested

The proofs cover calls that return, on items that are Ints or Texts. Below, a list *keeps* a
binding instruction if the instruction holds there, or is within its miss.

**Checked on every call.** The code that fills the list isn't proved. Instead, `arrange` checks the
list before returning it, and would panic if it failed. A list that passes is proved to keep these
promises, and the proofs below about the final list rely on that check.
- The result holds exactly the input items.
- Items that no binding instruction names keep their relative order.
- Every honored instruction is true of the final list, and every near one is within its miss.

**Proved of outcomes:**
- `arrange` fails exactly when the ranking has an item twice, and then gives two indexes that hold
  the same item.
- Every instruction gets one outcome, which is `:absent` exactly when it names an item that isn't in
  the ranking. It then lists just those items.
- An instruction yields to, or is held back by, only stronger, binding ones.
- An instruction yields only if no list that keeps the ones it yields to comes within its leeway.
  It's `:impossible` only if no list at all does.
- A near instruction's item is exactly its miss away, which is at least 1 and within its leeway. No
  list that keeps the instructions that hold it back gets it nearer.
- Adding, removing or changing weaker instructions doesn't change whether one is honored or near, or
  its miss. This is proved just for Texts, and where it and the stronger ones keep their indexes.

**Proved of pins,** the last two just for Texts:
- A near pin's item lands below the pin's place if it can. It can if some list has it there, keeps
  every binding instruction, and leaves below each stronger pin that landed below.
- If a pin's item and place are both in the list, the item gets that place, unless a stronger,
  binding instruction names it or the item that got the place.
- If two ranked items are pinned at one place, the lower priority isn't honored, unless a third
  instruction interferes. That one has to be binding, name one of the two items, and have at least
  the higher pin's priority.

**Proved of explanations:**
- Every item in the list has an explanation, with its true places, and no other item has one.
- An explanation names only a binding instruction, and gives that instruction's miss.
- An `:instructed` reason names an instruction on the item itself. A `:carried` one names an
  instruction on an item below it, and `:found_room` names one that gives it a follower.
- An item that's `:unmoved` is where it was ranked. One that's `:pushed_down` or `:moved_up` went
  that way, and is told of exactly the items that passed it, or that it passed.

**Only tested:**
- An outcome names no instruction that the collision doesn't need, and lists them strongest first.
  So it names none if no list could do better.
- An instruction that isn't binding changes nothing.
- Once near pins have their sides, each place goes to the best-ranked item that can have it.
- An item's reason is the one that the rules under Explanations give, and a `:carried` one names an
  instruction on its own group. The proofs don't say that the named instruction is what moved it.
- The order of the items that an outcome or an explanation lists, and all the wording.
- Which collision an outcome names, if it has several. The shortcuts that choose it are compared
  with a model that makes a search for each instruction.
- A call finishes, and doesn't panic. The scripts in test/ limit the time of bulk edits, with and
  without groups, but some calls take minutes. See Speed.

The first three are compared with a model that looks through every order of up to seven items. On up
to 26, they're tested by arranging again with instructions added or taken away. Reasons are compared
with a model of their own.

The claims are in pins.stet and proved.stet, and the lemmas behind them are in src/proofs/. The
proofs assume the claims of Stet's own libraries. To check it all, run `stet prove --thorough` and
then `stet test --thorough --scripts` in this folder.
