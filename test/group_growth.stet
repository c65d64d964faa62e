// Makes bulk edits that collide with kept-together items, in each combination, and checks that the
// time stays within a multiple of the square of the number of instructions.

import pins { Instruction, any_distance }
import random

import ./support/series { ask_each, numbers, runs, tie_together }
import ./support/timer { Limit, Timer }

const series_size = 320
const max_yardsticks = 120

fn check_time(edit timer: Timer, name: Str, item_count: Size, instructions: [Instruction<Int>]) {
  limit: Limit = :yardsticks(max_yardsticks, numbers(1, series_size))
  _ = timer.arrange(name, numbers(1, item_count), instructions, limit)
}

// The order in which the instructions that tie a series together are passed.
type Tying = forward | backward | shuffled

fn Tying.links(self, items: [Int]) -> List<Instruction<Int>> {
  var links = tie_together(items), rng = random.new(1)
  match self {
    :forward => {}
    :backward => links.reverse()
    :shuffled => rng.shuffle(edit links)
  }

  links
}

// What limits a series, which is ranked first, before the bulk edit comes.
type Holding =
  | nothing
  | pinned_first
  | pinned_lower
  | each_in_top
  | each_in_top_before_tying
  | each_near_top
  | two_others_pinned

fn Holding.instructions(self, items: [Int]) -> List<Instruction<Int>> {
  match self {
    :nothing => []
    :pinned_first => ask_each(items[..1], _ => :pin(1), 10)
    :pinned_lower => ask_each(items[..1], _ => :pin(items.size / 4), 10)
    :each_in_top => ask_each(items, _ => :keep_in_top(items.size), 5)
    :each_in_top_before_tying => ask_each(items, _ => :keep_in_top(items.size), 20)
    :each_near_top => ask_each(items, _ => :keep_in_top(items.size * 5 / 4), 5)
    :two_others_pinned => ask_each(numbers(items.size + 1, items.size + 2), at => :pin(at + 1), 20)
  }
}

type Edit =
  | lift_members
  | lower_members
  | boost_others
  | near_pin_others
  | crowd_others
  | close_ring

fn Edit.instructions(self, items: [Int]) -> List<Instruction<Int>> {
  others = numbers(items.size + 3, items.size + 2 + items.size / 2)
  match self {
    :lift_members => ask_each(items, _ => :lift(5))
    :lower_members => ask_each(items, _ => :lower(items.size), 0, any_distance)
    :boost_others => ask_each(others, _ => :keep_in_top(items.size / 2))
    :near_pin_others => ask_each(others, at => :pin(2 * at + 1), 0, any_distance)
    :crowd_others => ask_each(others, _ => :pin(items.size / 2), 0, any_distance)
    :close_ring => ask_each(items.map(_ => items[0]), _ => :after(items[items.size - 1]))
  }
}

fn time_one_series(edit timer: Timer) {
  items = numbers(1, series_size)
  for tying in Tying.all {
    for holding in Holding.all {
      for bulk in Edit.all {
        // The list is too short to have room for a second copy of the series.
        check_time(
          edit timer,
          "{tying}, {holding}, {bulk}",
          series_size * 7 / 4,
          tying.links(items) + holding.instructions(items) + bulk.instructions(items),
        )
      }
    }
  }
}

fn time_small_groups(edit timer: Timer) {
  for (smallest, largest) in [(1, 4), (2, 2), (2, 7)] {
    groups = runs(series_size / 2, smallest, largest)
    for place in [1, 2500, 5000] {
      check_time(
        edit timer,
        "groups of {smallest} to {largest} pinned at {place}",
        5000,
        groups.flat_map(group => tie_together(group))
          + ask_each(groups.map(group => group[0]), _ => :pin(place), 0, any_distance),
      )
    }
  }
}

fn time_groups_among_pins(edit timer: Timer) {
  for count in [8, 10, 12] {
    groups = runs(count, 2, 7)
    for step in [7, 37] {
      check_time(
        edit timer,
        "{count} groups among pins {step} apart",
        5000,
        groups.flat_map(group => tie_together(group))
          + ask_each(groups.map(group => group[0]), at => :keep_in_top(5 * count + 2 * at), 10)
          + ask_each(numbers(1001, 1150), at => :pin(1 + step * at % 151), 0, any_distance),
      )
    }
  }
}

fn main() {
  // Other scripts run beside this one, so a call that seems slow is timed a second time.
  var timer = Timer { tries: 2 }
  time_one_series(edit timer)
  time_small_groups(edit timer)
  time_groups_among_pins(edit timer)
  timer.finish()
}
