// Compares explanations with a model of the README's rules, and with what happens to an item when
// the instruction that it was told of is taken away.

import pins { Action, Arrangement, Count, Explanation, Instruction, Reason }
import random { Rng }

import ./letters { ask, binding_in, binding_miss, is_within, lands_below, place_in, without_leeway }

// One call of `arrange`.
data Call { ranked: List<Char>, instructions: List<Instruction<Char>>, result: Arrangement<Char> }

fn Call.of(ranked: [Char], instructions: [Instruction<Char>]) -> Call {
  Call { ranked, instructions, result: pins.arrange(ranked, instructions) }
}

fn random_call(edit rng: Rng, has_leeway: Bool = false) -> Call {
  ranked = "qwertyuiopasdfghjklzxcvbnm"[..1 + rng.below(26)].char_list()
  var instructions = letters.random_instructions(edit rng, ranked, rng.below(30))
  if has_leeway { letters.add_leeway(edit rng, edit instructions) }
  Call.of(ranked, instructions)
}

fn Call.was(self, letter: Char) -> Int { place_in(@ranked, letter) }

fn Call.now(self, letter: Char) -> Int { place_in(@result.items, letter) }

fn Call.miss_of(self, at: Size) -> Int {
  binding_miss(@result.outcomes[at]) else panic("instruction {at} doesn't bind")
}

// The honored instruction that puts this letter after another.
fn Call.tie_of(self, letter: Char) -> Size? {
  binding_in(@result)
    .first_where(at => @instructions[at].item == letter and @instructions[at].action is :after(_))
}

// The binding instructions that limit the places of these letters.
fn Call.limits_on(self, group: [Char]) -> List<Size> {
  binding_in(@result)
    .filter(at => group.has(@instructions[at].item) and @instructions[at].action is not :after(_))
}

// The final list, cut into the runs that are kept together.
fn Call.groups(self) -> List<List<Char>> {
  var groups = List<List<Char>>()
  for letter in @result.items {
    if @tie_of(letter) is none { groups.push([]) }
    groups[groups.size - 1].push(letter)
  }

  groups
}

fn Call.has_landed_below(self, at: Size) -> Bool {
  lands_below(@miss_of(at), @result.items, @ranked, @instructions[at])
}

fn Call.allows(self, at: Size, list: [Char]) -> Bool {
  item = @instructions[at].item
  if @has_landed_below(at) { return place_in(list, item) == @now(item) }
  is_within(@miss_of(at), list, @ranked, @instructions[at])
}

// The list in which a group has changed places with a partner.
data Trade { partner: List<Char>, list: List<Char> }

fn Call.trades(self, groups: [List<Char>], own: Size) -> List<Trade> {
  var trades = List<Trade>()
  for at, partner in groups {
    if (at < own) == (@was(partner[0]) < @was(groups[own][0])) { continue }
    var traded = copy groups
    traded.swap(at, own)
    list = traded.flat_map(group => group)
    if @limits_on(partner).all(limit => @allows(limit, list)) {
      trades.push(Trade { partner, list })
    }
  }

  trades
}

// The places that an instruction leaves the group's leader, found by trying the group in each.
fn Call.places_left(self, limit: Size, group: [Char]) -> List<Int> {
  others = @ranked.filter(letter => not group.has(letter))
  List
    .filled_by(others.size + 1, above => others[..above] + group + others[above..])
    .filter(list => @allows(limit, list))
    .map(list => place_in(list, group[0]))
}

fn Call.has_placed(self, limit: Size, group: [Char], trades: [Trade]) -> Bool {
  if @places_left(limit, [@instructions[limit].item]).size == 1 { return true }
  if trades.any(trade => not @allows(limit, trade.list)) { return true }

  ties = group.filter_map(letter => @tie_of(letter)).map(at => @instructions[at])
  place_without = Call.of(@ranked, ties).now(group[0])
  terms = without_leeway(@miss_of(limit), @ranked, @instructions[limit])
  place_with = Call.of(@ranked, ties + terms).now(group[0])
  place_with != place_without and place_with == @now(group[0])
}

fn Call.modeled_reason(self, letter: Char, group: [Char], trades: [Trade]) -> Reason<Char> {
  placing = @limits_on(group).filter(at => @has_placed(at, group, trades))
  tightest = placing.min_by(at => (@places_left(at, group).size, @instructions[at].item != letter))
  if tightest is some(at) and @instructions[at].item == letter {
    return :instructed(at, @instructions[at])
  }

  if @tie_of(letter) is some(at) { return :instructed(at, @instructions[at]) }
  if tightest is some(at) { return :carried(at, @instructions[at]) }
  if trades.any(trade => trade.partner.size < group.size) and @tie_of(group[1]) is some(at) {
    return :found_room(at, @instructions[at])
  }

  (was, now) = (@was(letter), @now(letter))
  if now > was {
    return :pushed_down(@ranked[was..].filter(other => @now(other) < now))
  }

  if now < was {
    return :moved_up(@ranked[..was].filter(other => @now(other) > now))
  }

  :unmoved
}

fn expect_explained_as_modeled(call: Call) {
  groups = call.groups()
  for own, group in groups {
    trades = call.trades(groups, own)
    for item in group {
      reason = call.modeled_reason(item, group, trades)
      miss = if reason is :instructed(at, _) | :carried(at, _) { call.miss_of(at) } else { 0 }
      expect call.result.explain(item)
        == Explanation { item, ranked_place: call.was(item), place: call.now(item), reason, miss }
    }
  }
}

test "every explanation is the one that the model gives" {
  var rng = random.new(7 + each(0..5))
  has_leeway = each(false, true)
  for _ in 0..1000 {
    expect_explained_as_modeled(random_call(edit rng, has_leeway))
  }
}

test "explanations among rival pins are the ones that the model gives" {
  var rng = random.new(11)
  for _ in 0..2000 {
    ranked = "qwertyuiopasdfghjklzxcvbnm"[..4 + rng.below(16)].char_list()
    expect_explained_as_modeled(Call.of(ranked, letters.rival_pins(edit rng, ranked)))
  }
}

test "explanations of numbers of any size" (rows: List<(u8, Action<Char>)>) {
  ranked = "cadb".char_list()
  instructions = rows.map(((pick, action)) => ask(ranked[pick % 4], action))
  expect_explained_as_modeled(Call.of(ranked, [ask('b', :after('a'))] + instructions))
}

test "explanations of leeways of any size" (rows: List<(u8, Action<Char>, Count)>) {
  ranked = "cadb".char_list()
  instructions = rows.map(((pick, action, leeway)) => ask(ranked[pick % 4], action, 0, leeway))
  expect_explained_as_modeled(Call.of(ranked, [ask('b', :after('a'))] + instructions))
}

fn pushes_down(instruction: Instruction<Char>) -> Bool {
  instruction.action is :lower(_) | :keep_out_of_top(_)
}

// Among groups, a trade can be ruled out by a third group as well, so the item may stay put.
test "without groups, an instruction that gets the credit is enough or else is needed" {
  var rng = random.new(8), needed = 0
  for _ in 0..2000 {
    drawn = random_call(edit rng)
    call = Call.of(drawn.ranked, drawn.instructions.filter(one => one.action is not :after(_)))
    for letter in call.ranked {
      some(:instructed(at, cause)) = call.result.explain(letter)?.reason else continue
      if call.places_left(at, [letter]).size == 1 { continue }
      has_moved = call.now(letter) != call.was(letter)
      if has_moved and Call.of(call.ranked, [cause]).now(letter) == call.now(letter) { continue }

      // Another that pushes the same way could stand in for it, so those go too.
      others = binding_in(call.result)
        .map(index => call.instructions[index])
        .filter(other => other.item != letter or pushes_down(other) != pushes_down(cause))
      expect Call.of(call.ranked, others).now(letter) != call.now(letter)
      needed += 1
    }
  }

  expect needed > 500
}

test "an instruction that every list meets changes no explanation" {
  var rng = random.new(9)
  for _ in 0..2000 {
    call = random_call(edit rng)
    idle = call.ranked.map(letter => ask(letter, :keep_in_top(call.ranked.size + 1)))
    padded = pins.arrange(call.ranked, call.instructions + idle)
    for letter in call.ranked { expect padded.explain(letter) == call.result.explain(letter) }
  }
}
