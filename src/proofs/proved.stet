// Why two calls with the same stronger instructions agree: each one's list shows that the other
// could have got as near.

part of proved

data Call {
  instructions: List<Instruction<Text>>,
  items: List<Text>,
  outcomes: List<Outcome<Text>>,
}

// What `arrange` claims of its result.
spec fn Call.is_settled(self, ranked: [Text]) -> Bool {
  is_permutation(@items, ranked)
    and @outcomes.size == @instructions.size
    and pins.blame_only_stronger(@outcomes, @instructions)
    and every at, each in @instructions {
      pins.is_as_near_as_can_be(at, @outcomes, @instructions, ranked) and match @outcomes[at] {
        :honored => each.names_only(ranked) and each.is_true_of(@items, ranked)
        :near(miss, _) => each.names_only(ranked)
          and 1 <= miss <= each.leeway
          and each.miss_in(@items, ranked) == miss
        :absent(_) => not each.names_only(ranked)
        :yielded(_) | :impossible => true
      }
    }
}

proof fn calls_agree(at: Size, one: Call, other: Call, ranked: [Text]) {
  require one.is_settled(ranked), other.is_settled(ranked)
  require differ_only_in_weaker(at, one.instructions, other.instructions)
  decreases (Int.max_value() - one.instructions[at].priority, at)
  claim have_same_effect(one.outcomes[at], other.outcomes[at])

  prove every index in 0..one.instructions.size {
    if is_stronger(index, at, one.instructions) {
      index < other.outcomes.size and have_same_effect(one.outcomes[index], other.outcomes[index])
    }
  } by {
    calls_agree(index, one, other, ranked)
  }

  // Each gets at least as near as the other.
  gets_as_near(at, one, other, ranked)
  gets_as_near(at, other, one, ranked)
}

proof fn gets_as_near(at: Size, call: Call, rival: Call, ranked: [Text]) {
  require call.is_settled(ranked), rival.is_settled(ranked)
  require differ_only_in_weaker(at, call.instructions, rival.instructions)
  require every index in 0..call.instructions.size {
    if is_stronger(index, at, call.instructions) {
      index < rival.outcomes.size and have_same_effect(call.outcomes[index], rival.outcomes[index])
    }
  }

  claim if binds(rival.outcomes[at]) {
    binds(call.outcomes[at]) and miss_of(call.outcomes[at]) <= miss_of(rival.outcomes[at])
  }

  // The rival's list keeps all the winners, so they can't rule out what it does for this one.
  if call.outcomes[at] is :near(_, winners) | :yielded(winners) {
    prove not breaks_a_winner(rival.items, winners, call.outcomes, call.instructions, ranked)
  }
}
