# pins

A Stet package that applies an editor's pins, boosts, burials and keep-together instructions to a
ranked list. It settles their collisions by priority, reports what came of each one, and explains
each item's final place.

Add it to your project with `stet add DIR editorial/pins`, where DIR is this folder.

```stet
import editorial/pins { Instruction }

fn main() {
  ranked: List<Text> = ["kettle", "toaster", "blender", "whisk", "teapot"]
  instructions: List<Instruction<Text>> = [
    Instruction { item: "whisk", action: :pin(2), priority: 1 },
    Instruction { item: "teapot", action: :pin(2), priority: 9 },
    Instruction { item: "juicer", action: :lift(5) },
  ]

  result = pins.arrange(ranked, instructions)
  Console.print(result.items.join(", "))
  for index, outcome in result.outcomes { Console.print("instruction {index}: {outcome}") }
  if result.explain("toaster") is some(why) { Console.print(why.describe()) }
}
```

```text
kettle, teapot, toaster, blender, whisk
instruction 0: yielded to instruction 1
instruction 1: honored
instruction 2: the ranking has no juicer
3. toaster (was 2): passed by teapot
```

An item is anything that can be a Map's key, such as a name or an id. `arrange` fails with
`DuplicateItem` if the ranking has one twice. demo/main.stet is a longer example.

## Instructions

Places count from 1.

| Action | The item has to be |
|-|-|
| `:pin(3)` | in place 3 |
| `:lift(5)` | at least five places above where it was ranked, or else first |
| `:lower(5)` | at least five places below where it was ranked, or else last |
| `:keep_in_top(10)` | in the first ten places |
| `:keep_out_of_top(10)` | below the first ten places |
| `:after(other)` | directly after `other` |

A higher priority is stronger, and of two equal ones the earlier instruction is. Taking the
strongest first, `arrange` honors each instruction that *some* list can meet along with those
honored so far. So a lifted item goes one place higher if that lets a weaker pin hold too.

It then fills the list from the top, giving each place to the best-ranked item that can have it. An
item that follows another goes to its leader, and a pin on either moves both.

`result.outcomes` has one of these for each instruction, in the order that you passed them:

| Outcome | Meaning |
|-|-|
| `:honored` | It's true of the final list. |
| `:yielded(indexes)` | It can't hold along with these stronger, honored instructions. Each of them is part of the collision, though it may have other collisions too. |
| `:absent(items)` | It names these items, which aren't in the ranking. |
| `:impossible` | No list of these items meets it, as with a pin past the end. |

Only an honored instruction has any effect. For a second choice, add a weaker instruction.

## Explanations

`result.explain(item)` gives the item's `ranked_place`, its `place` and a `reason`, and its
`describe()` puts them in words.

| Reason | Meaning |
|-|-|
| `:instructed(index, instruction)` | This instruction on the item put it there. |
| `:carried(index, instruction)` | It leads some items that are kept together, and this instruction on one of them put it there. |
| `:found_room(index, instruction)` | This instruction gives it a follower, and they went where there was room to stay together. |
| `:pushed_down(items)` | No instruction placed it, but these lower-ranked items are now above it. |
| `:moved_up(items)` | No instruction placed it, but these higher-ranked items are now below it. |
| `:unmoved` | No instruction placed it, and it's where it was ranked. |

An honored instruction counts as putting an item, or its group, where it is if any of these holds:
- It allows just one place, as a pin does.
- By itself it would move the item to exactly this place.
- It stops the item from trading places with an item or group that it's out of ranked order with,
  and whose own instructions allow the trade.

## Speed

| Items | Random instructions | Time |
|-|-|-|
| 1,000 | 50 | 0.5 ms |
| 1,000,000 | 1,000 | 0.3 s, in 85 MB |
| 100,000 | 10,000 | 36 s |

Fitting groups between pins is bin packing, and the package searches for the exact answer, so its
worst case is exponential. That takes dozens of kept-together groups competing for the same places.
Some seventy groups that each had a range within the top hundred, among twenty pins, took under a
second on average and ten at worst. Three hundred in the top thousand were stopped after twenty
seconds. There's no built-in limit, so if strangers write the instructions, call `arrange` inside
`tasks.isolated` with a CPU limit.

## What's proved, and what's tested

**Proved,** for items that are Ints or Texts:
- `arrange` fails exactly when the ranking has an item twice.
- Every instruction gets one outcome, which is `:absent` exactly when it names an item that isn't in
  the ranking.

**Checked on every call.** The list is checked before it's returned, and one that passes is proved
to keep these promises. One that didn't pass would be a panic.
- The result holds exactly the input items.
- Items that no honored instruction names keep their relative order.
- Every instruction reported as honored is true of the final list.

**Only tested:**
- That the higher priority wins, that an instruction yields only when it must and to the right
  ones, that it then changes nothing, and which list is chosen. All of these are compared with a
  model that looks through every order of up to seven items.
- That explanations are true of the list.
- That a call finishes, and doesn't panic.
