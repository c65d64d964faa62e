// A shop's editors adjust its best sellers, and are told what came of each instruction.

import pins { Instruction, Outcome, any_distance }

const best_sellers: List<Text> = [
  "kettle", "toaster", "blender", "grinder", "whisk", "teapot", "beans", "scales",
]

const instructions: List<Instruction<Text>> = [
  Instruction { item: "teapot", action: :pin(3), priority: 9 },
  Instruction { item: "whisk", action: :pin(3), priority: 1 },
  Instruction { item: "scales", action: :lift(5) },
  Instruction { item: "kettle", action: :keep_out_of_top(4) },
  Instruction { item: "beans", action: :after("grinder") },
  Instruction { item: "juicer", action: :keep_in_top(2) },
  Instruction { item: "grinder", action: :pin(3), leeway: any_distance },
]

fn main() {
  result = pins.arrange(best_sellers, instructions)
  for item in result.items {
    if result.explain(item) is some(explanation) { Console.print(explanation.describe()) }
  }

  Console.print("")
  for index, outcome in result.outcomes { Console.print("{request(index)}: {verdict(outcome)}") }
}

fn request(index: Size) -> Text {
  "{instructions[index].item} {instructions[index].action.describe()}"
}

fn verdict(outcome: Outcome<Text>) -> Text {
  match outcome {
    :yielded(winners) => "yielded to {requests(winners)}"
    :near(miss, winners) if not winners.is_empty() =>
      "missed by {miss}, held back by {requests(winners)}"
    else => "{outcome}"
  }
}

fn requests(indexes: [Size]) -> Text { indexes.map(request).join(" and ") }
