// Works out why an item is where it is. That's only done when asked, since a long ranking has many
// more items than anyone looks at.

import bitset { BitSet }

import ./block { Block, hold_each_named }
import ./order { Order, keeps_unnamed_in_order }
import ./rule { Rule, Window, is_named, named_ranks }

// A Reason, with sources in place of instructions and ranks in place of items.
pub type Cause =
  | instructed(Size)
  | carried(Size)
  | found_room(Size)
  | unmoved
  | pushed_down(List<Size>)
  | moved_up(List<Size>)

pub type Explainer {
  pub readonly order: Order,
  // The binding rules, and one more for each near pin that landed below, which holds it there.
  pub readonly rules: List<Rule>,
  blocks: List<Block>,
  touched: BitSet,
}
  claim is_built_from(@order, @rules, @blocks)
  claim every rank: Size { @touched.has(rank) == is_named(rank, @rules) }

pub fn Explainer.new(
  take order: Order,
  take rules: List<Rule>,
  take blocks: List<Block>,
) -> Explainer {
  proved require is_built_from(order, rules, blocks)
  claim result.order == old order and result.rules == old rules

  touched = named_ranks(rules)
  Explainer { order, rules, blocks, touched }
}

pub fn Explainer.slot_of(self, rank: Size) -> Size { @order.slots[rank] }

pub fn Explainer.cause_of(self, rank: Size) -> Cause {
  proved require rank < @order.slots.size
  claim @is_true_cause(result, rank)

  if @blocks.first_where(block => block.ranks.has(rank)) is some(own_block)
      and @cause_in_block(rank, own_block) is some(cause) {
    return cause
  }

  // What's left has kept its order with the untouched items, so only touched ones have crossed it.
  crossed =
    @blocks.flat_map(block => block.ranks.filter(other => @have_crossed(rank, other))).sorted()
  prove every other in crossed { @has_passed(rank, other) or @has_passed(other, rank) }
  prove every block in @blocks {
    every other in block.ranks {
      if @has_passed(rank, other) or @has_passed(other, rank) { crossed.has(other) }
    }
  }

  prove every other: Size {
    crossed.has(other) == (@has_passed(rank, other) or @has_passed(other, rank))
  }

  if @slot_of(rank) > rank { return :pushed_down(crossed.filter(other => other > rank)) }
  if @slot_of(rank) < rank { return :moved_up(crossed.filter(other => other < rank)) }
  :unmoved
}

// Returns none for the head of a block that sits just where an untouched item would.
fn Explainer.cause_in_block(self, rank: Size, block: Block) -> Cause? {
  proved require @blocks.has(block) and block.ranks.has(rank)
  claim if result is some(cause) {
    @is_true_cause(cause, rank)
  } else {
    @has_crossed_only_touched(rank)
  }

  trades = @missed_trades(block)
  deciding = @deciding_rule(rank, block, trades)
  if deciding is some(rule) and rule.rank == rank { return :instructed(rule.source) }
  if rank != block.head() { return :instructed(@source_of_tie(rank)) }
  if deciding is some(rule) { return :carried(rule.source) }
  if trades.all(trade => trade.partner_size > block.size()) { return none }

  // A lone item would have traded with another lone one, unless a rule decided otherwise.
  :found_room(@source_of_tie(block.ranks[1]))
}

// A block is out of ranked order with a partner, whose own rules would let the two change places.
// `start` is where the block would then start.
type Trade { start: Int, partner_size: Size }

fn Explainer.missed_trades(self, block: Block) -> List<Trade> {
  var trades = @blocks.filter_map(partner => @trade_with(partner, block))
  if @furthest_untouched_trade(block) is some(start) {
    trades.push(Trade { start, partner_size: 1 })
  }

  trades
}

fn Explainer.trade_with(self, partner: Block, block: Block) -> Trade? {
  if not @have_crossed(block.head(), partner.head()) { return none }
  if not partner.starts.has(@start_in_place_of(block, partner)) { return none }
  Trade { start: @start_in_place_of(partner, block), partner_size: partner.size() }
}

// A block that moves up starts where the other did, and one that moves down ends where it did.
fn Explainer.start_in_place_of(self, other: Block, mover: Block) -> Int {
  start = @slot_of(other.head())
  if start < @slot_of(mover.head()) { start } else { start + other.size() - mover.size() }
}

// Returns the block's start after a trade with the furthest untouched item that it has crossed. A
// window that allows that one allows the nearer ones too.
fn Explainer.furthest_untouched_trade(self, block: Block) -> Int? {
  claim if result is none { @has_crossed_only_touched(block.head()) }

  head = block.head()
  start = @slot_of(head)
  if @order.ranks[..start].find_where(other => other > head and not @touched.has(other))
      is some(slot) {
    return slot
  }

  last_passed =
    try @order.ranks[start..].find_last_where(other => other < head and not @touched.has(other))
  start + last_passed + 1 - block.size()
}

// Returns the tightest rule that would send the block just here by itself, or that rules out one of
// the trades. A tie goes to a rule on the item of this rank.
fn Explainer.deciding_rule(self, rank: Size, block: Block, trades: [Trade]) -> Rule? {
  claim if result is some(rule) {
    @rules.has(rule) and 0 <= @slot_of(rule.rank) - @slot_of(block.head()) < block.size()
  }

  anywhere = Window { first: 0, last: @order.ranks.size - block.size() }
  start = @slot_of(block.head())

  // A follower that was ranked above the head leaves its place, so the head rises by one.
  ranked_start = block.head() - block.ranks.count(follower => follower < block.head())
  deciding = @rules.filter_map(rule => {
    :inside(window) = rule.demand else return none
    offset = @slot_of(rule.rank) - start
    if not 0 <= offset < block.size() { return none }

    starts = window.shifted(-offset).intersection(anywhere)
    sends_here = start != ranked_start and start == ranked_start.clamp(starts.first, starts.last)
    allows_ranking = not sends_here and trades.all(trade => starts.has(trade.start))
    if allows_ranking and not window.is_one_slot() { return none }
    (rule, starts.last - starts.first)
  })

  (tightest, _) = try deciding.min_by(((rule, slack)) => (slack, rule.rank != rank))
  tightest
}

fn Explainer.source_of_tie(self, follower: Size) -> Size {
  tie = @rules.first_where(rule => rule.rank == follower and rule.demand is :after(_))
  tie?.source else panic("a rule ties each follower to its leader")
}

fn Explainer.have_crossed(self, rank: Size, other: Size) -> Bool {
  (other < rank) != (@slot_of(other) < @slot_of(rank))
}

spec fn is_built_from(order: Order, rules: [Rule], blocks: [Block]) -> Bool {
  (every rule in rules { order.meets(rule) })
    and keeps_unnamed_in_order(order.ranks, rules)
    and hold_each_named(blocks, rules)
    and every block in blocks { block.follows_from(rules, order.ranks.size) }
}

// Whether the first item was ranked below the second, and is now above it.
spec fn Explainer.has_passed(self, rank: Size, other: Size) -> Bool {
  other < rank < @order.slots.size and @order.slots[rank] < @order.slots[other]
}

spec fn Explainer.has_crossed_only_touched(self, rank: Size) -> Bool {
  every other: Size {
    if @has_passed(rank, other) or @has_passed(other, rank) { @touched.has(other) }
  }
}

spec fn Explainer.is_true_cause(self, cause: Cause, rank: Size) -> Bool {
  slot = @order.slots.get(rank) else return false
  match cause {
    :instructed(source) => any rule in @rules { rule.source == source and rule.rank == rank }
    :carried(source) => any rule in @rules {
      rule.source == source and @order.slots.get(rule.rank) is some(below) and slot < below
    }
    :found_room(source) => any rule in @rules {
      rule.source == source and rule.demand == :after(rank)
    }
    :unmoved => slot == rank
    :pushed_down(ranks) => slot > rank
      and every other: Size { ranks.has(other) == @has_passed(other, rank) }
    :moved_up(ranks) => slot < rank
      and every other: Size { ranks.has(other) == @has_passed(rank, other) }
  }
}
