// A shortcut through a long run of suspects that a loser would lose without.
//
// It makes the very searches that `winners.winners_over` would, on the same pieces in the same
// order, so it ends up with the same suspects. But it keeps the blocks from one search to the next.
// Joining them anew takes a step for each rule, and a long group has many rules for just one piece.

import bitset { BitSet }

import ../block
import ../packing { Piece }
import ../proofs/seating { name_only_ranks_below }
import ../rule { Rule, Window, slots_left_by }
import ./overlaps { Overlaps }

// Returns the sources of the suspects that are dropped before one is found to be needed. The rules
// are strongest first, and include the winners so far, which are `known` to be needed.
pub fn dropped_next(loser: Rule, rules: [Rule], known: Set<Size>, size: Size) -> List<Size> {
  proved require name_only_ranks_below(size, rules + [loser])

  var lineup = Lineup.new(rules + [loser], size) else return []
  for at, weakest in reverse rules {
    if lineup.dropped.has(at) or known.has(weakest.source) { continue }
    if not lineup.try_to_drop(at) { break }
  }

  lineup.dropped.list().map(at => rules[at].source)
}

// The items of a clash, with its blocks laid end to end. An item is known by its position here, and
// a rule by its index in `rules`, where the loser is last.
type Lineup {
  rules: List<Rule>,
  dropped: BitSet = BitSet(),
  list_size: Size,
  // By rank.
  positions: Map<Size, Size>,
  // By position: the rules that name the item.
  naming: List<List<Size>>,
  // By position: the item's slots less its position, so that a block's items can be compared.
  shifted_slots: Overlaps,
  // The blocks that are still in the clash.
  spans: List<Span>,
}

// The positions from `from` up to `to`, which isn't included.
type Span { from: Size, to: Size }

// Returns none if the ties don't make blocks, as in a ring.
fn Lineup.new(take rules: List<Rule>, list_size: Size) -> Lineup? {
  proved require name_only_ranks_below(list_size, rules)

  // With their real windows, the blocks might have nowhere to start.
  anywhere = Window.whole_list(list_size)
  loosened = rules.map(rule => {
    if rule.demand is :after(_) { rule } else { Rule { ..rule, demand: :inside(anywhere) } }
  })

  blocks = block.join(loosened, list_size) catch _ { return none }
  var positions = Map<Size, Size>(), spans = List<Span>()
  for one in blocks {
    spans.push(Span { from: positions.size, to: positions.size + one.size() })
    for rank in one.ranks { positions[rank] = positions.size }
  }

  var naming = List.filled(positions.size, List<Size>())
  for at, rule in rules {
    naming[positions[rule.rank]].push(at)
    if rule.demand is :after(leader) { naming[positions[leader]].push(at) }
  }

  shifted_slots = Overlaps(List.filled(positions.size, anywhere))
  var lineup = Lineup { rules, list_size, positions, naming, shifted_slots, spans }
  for position in 0..lineup.naming.size { lineup.update_slots(position) }
  lineup
}

// Drops the rule, along with the blocks that the next jam leaves out. Returns false if there's no
// jam without it, and then only `dropped` is still right.
fn Lineup.try_to_drop(edit self, weakest: Size) -> Bool {
  @dropped.add(weakest)
  position = @positions[@rules[weakest].rank]
  if @rules[weakest].demand is :inside(_) {
    @update_slots(position)
  } else if not @is_tied(position) {
    cut = @spans.find_where(span => span.from < position < span.to) else panic("it was tied")
    @spans.push(Span { from: position, to: @spans[cut].to })
    @spans[cut].to = position
  }

  var in_order = @spans.filter_map(span => (try @first_mention(span.from, weakest), span))
  in_order.sort_by_int(((mention, _)) => mention)
  jam = @jam_among(in_order.map(((_, span)) => span)) else {
    @dropped.remove(weakest)
    return false
  }

  @spans.clear()
  for id, (_, span) in in_order {
    if jam.has(id) { @spans.push(span) } else { @drop_rules_on(span) }
  }

  true
}

fn Lineup.update_slots(edit self, position: Size) {
  // A tie that names the item as a leader is among these, but no tie takes a slot away.
  left = @naming[position].filter_map(at => if @dropped.has(at) { none } else { @rules[at] })
  @shifted_slots.set(position, slots_left_by(left, @list_size).shifted(-position))
}

// Whether a rule still ties the item to the one before it.
fn Lineup.is_tied(self, position: Size) -> Bool {
  @naming[position].any(at => {
    not @dropped.has(at) and @rules[at].demand is :after(leader) and @positions[leader] < position
  })
}

// Which jam a search finds can depend on the order of its pieces. A trial has its blocks in the
// order that their first items are named: by the suspects, then by the winners from the weakest up,
// and then by the loser. An item that no rule names is in no block.
fn Lineup.first_mention(self, position: Size, weakest: Size) -> Int? {
  loser = @rules.size - 1
  var first: Int? = none
  for at in @naming[position] {
    if @dropped.has(at) { continue }
    mention = if at < weakest { at } else if at < loser { 2 * loser - at } else { 2 * loser }
    first = min(mention, first else mention)
  }

  first
}

// Returns the indexes of some spans that can't all fit, or none if they can.
fn Lineup.jam_among(self, spans: [Span]) -> BitSet? {
  pieces = List.filled_by(spans.size, id => {
    Span { from, to } = spans[id]
    Piece { id, size: to - from, starts: @shifted_slots.of_run(from, to).shifted(from) }
  })

  if pieces.find_where(piece => piece.starts.is_empty()) is some(id) { return BitSet.of([id]) }
  if packing.pack(pieces, 0) is :jammed(ids) { BitSet.of(ids) } else { none }
}

fn Lineup.drop_rules_on(edit self, span: Span) {
  for position in span.from..span.to {
    for at in @naming[position] { @dropped.add(at) }
  }
}
