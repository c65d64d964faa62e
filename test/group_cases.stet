// Calls that keep items together among 10,000. Each has to give its answer within ten seconds.

import pins { Arrangement, Instruction, any_distance }

import ./support/series { ask_each, indexes, numbers, runs, tie_together }
import ./support/timer { Timer }

const item_count = 10_000
const time_limit = 10s

fn timed(edit timer: Timer, name: Str, instructions: [Instruction<Int>]) -> Arrangement<Int> {
  timer.arrange(name, numbers(1, item_count), instructions, :fixed(time_limit))
}

fn confirm(is_right: Bool) { require is_right }

fn honors_first(count: Size, result: Arrangement<Int>) -> Bool {
  result.outcomes[..count].all(outcome => outcome is :honored)
}

fn place_of(item: Int, result: Arrangement<Int>) -> Int? { result.explain(item)?.place }

fn twelve_groups_among_near_pins(edit timer: Timer) {
  groups = runs(12, 2, 7)
  result = timed(
    edit timer,
    "twelve groups among near pins",
    groups.flat_map(group => tie_together(group))
      + ask_each(groups.map(group => group[0]), at => :keep_in_top(60 + 2 * at), 10)
      + ask_each(numbers(1001, 1300), at => :pin(1 + 37 * at % 151), 0, any_distance),
  )

  confirm(honors_first(54, result))
  confirm(result.outcomes[54..].count(outcome => outcome is :honored) == 48)
  confirm(result.outcomes[54..].count(outcome => outcome is :near(_, _)) == 252)
  confirm(result.items[..16] == [1001] + numbers(6, 14) + numbers(37, 41) + [1030])
  confirm(result.items[354..] == numbers(55, 1000) + numbers(1301, item_count))
  confirm(place_of(1300, result) == 354)
  confirm(result.outcomes[353] == :near(313, indexes(0, 352)))
}

fn lifts_within_a_series(edit timer: Timer) {
  items = numbers(1, 1500)
  result =
    timed(edit timer, "lifts within a series", tie_together(items) + ask_each(items, _ => :lift(5)))
  confirm(result.items == numbers(1, item_count))
  confirm(honors_first(1500, result))
  confirm(result.outcomes[1500..].all(outcome => outcome is :yielded(_)))
  confirm(result.outcomes[1500] == :yielded([0]))
  confirm(result.outcomes[2998] == :yielded(indexes(4, 1498)))
}

fn series_pinned_first() -> List<Instruction<Int>> {
  tie_together(numbers(1, 1000)) + ask_each([1], _ => :pin(1), 10)
}

fn boosts_against_a_series(edit timer: Timer) {
  boosts = ask_each(numbers(5001, 6000), _ => :keep_in_top(100))
  result = timed(edit timer, "boosts against a series", series_pinned_first() + boosts)
  confirm(result.items == numbers(1, item_count))
  confirm(honors_first(1000, result))
  confirm(result.outcomes[1000..].all(outcome => outcome == :yielded(indexes(0, 98) + [999])))
}

fn near_pins_against_a_series(edit timer: Timer) {
  rivals = ask_each(numbers(5001, 5300), at => :pin(3 * at + 1), 0, any_distance)
  result = timed(edit timer, "near pins against a series", series_pinned_first() + rivals)
  confirm(result.items[..1300] == numbers(1, 1000) + numbers(5001, 5300))
  confirm(result.items[1300..] == numbers(1001, 5000) + numbers(5301, item_count))
  confirm(honors_first(1000, result))
  for at in 0..300 {
    confirm(result.outcomes[1000 + at] == :near(1000 - 2 * at, indexes(0, 999 + at)))
  }
}

fn small_groups_pinned_at_one_place(edit timer: Timer) {
  groups = runs(300, 1, 4)
  result = timed(
    edit timer,
    "small groups pinned at one place",
    groups.flat_map(group => tie_together(group))
      + ask_each(groups.map(group => group[0]), _ => :pin(5000), 0, any_distance),
  )

  confirm(honors_first(451, result))
  confirm(result.outcomes[451..].all(outcome => outcome is :near(_, _)))
  confirm(result.items[..4627] + result.items[5377..] == numbers(751, item_count))
  for (item, place) in [(1, 5000), (2, 5001), (4, 4997), (7, 5003), (747, 5374)] {
    confirm(place_of(item, result) == place)
  }

  confirm(result.outcomes[749] is :near(374, _))
}

fn main() {
  var timer = Timer {}
  twelve_groups_among_near_pins(edit timer)
  lifts_within_a_series(edit timer)
  boosts_against_a_series(edit timer)
  near_pins_against_a_series(edit timer)
  small_groups_pinned_at_one_place(edit timer)
  timer.finish()
}
