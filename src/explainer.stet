// Works out why an item is where it is. That's only done when asked, since a long ranking has many
// more items than anyone looks at.

import bitset { BitSet }

import ./block { Block }
import ./order { Order }
import ./rule { Rule, Window, named_ranks }

// A Reason, with sources in place of instructions and ranks in place of items.
pub type Cause =
  | instructed(Size)
  | carried(Size)
  | found_room(Size)
  | unmoved
  | pushed_down(List<Size>)
  | moved_up(List<Size>)

pub type Explainer { order: Order, honored: List<Rule>, blocks: List<Block>, touched: BitSet }

pub fn Explainer.new(
  take order: Order,
  take honored: List<Rule>,
  take blocks: List<Block>,
) -> Explainer {
  touched = named_ranks(honored)
  Explainer { order, honored, blocks, touched }
}

pub fn Explainer.slot_of(self, rank: Size) -> Size { @order.slots[rank] }

pub fn Explainer.cause_of(self, rank: Size) -> Cause {
  if @blocks.first_where(block => block.ranks.has(rank)) is some(own_block)
      and @cause_in_block(rank, own_block) is some(cause) {
    return cause
  }

  // What's left has kept its order with the untouched items, so only touched ones have crossed it.
  crossed =
    @blocks.flat_map(block => block.ranks.filter(other => @have_crossed(rank, other))).sorted()
  if @slot_of(rank) > rank { return :pushed_down(crossed.filter(other => other > rank)) }
  if @slot_of(rank) < rank { return :moved_up(crossed.filter(other => other < rank)) }
  :unmoved
}

// Returns none for the head of a block that sits just where an untouched item would.
fn Explainer.cause_in_block(self, rank: Size, block: Block) -> Cause? {
  missed_start = @missed_start(block)
  deciding = @deciding_rule(rank, block, missed_start)
  if deciding is some(rule) and rule.rank == rank { return :instructed(rule.source) }
  if rank != block.head() { return :instructed(@source_of_tie(rank)) }
  if deciding is some(rule) { return :carried(rule.source) }
  if missed_start is none { return none }

  // A lone item could have swapped with the one that it crossed, unless a rule decided otherwise.
  :found_room(@source_of_tie(block.ranks[1]))
}

// If the block's head has crossed an untouched item, returns where it would have had to start not
// to.
fn Explainer.missed_start(self, block: Block) -> Int? {
  head = block.head()
  start = @slot_of(head)
  if @order.ranks[..start].find_where(other => other > head and not @touched.has(other))
      is some(slot) {
    return slot
  }

  last_passed =
    try @order.ranks[start..].find_last_where(other => other < head and not @touched.has(other))
  start + last_passed + 1 - block.size()
}

// Returns the tightest rule that fixes the block's start, or rules out a start that the ranking
// would give it. A tie goes to a rule on the item of this rank.
fn Explainer.deciding_rule(self, rank: Size, block: Block, missed_start: Int?) -> Rule? {
  anywhere = Window { first: 0, last: @order.ranks.size - block.size() }
  ranked_start = min(block.head(), anywhere.last)
  start = @slot_of(block.head())
  deciding = @honored.filter_map(rule => {
    :inside(window) = rule.demand else return none
    offset = @slot_of(rule.rank) - start
    if not 0 <= offset < block.size() { return none }

    starts = window.shifted(-offset).intersection(anywhere)
    allows_ranking = starts.has(ranked_start) and starts.has(missed_start else start)
    if allows_ranking and not window.is_one_slot() { return none }
    (rule, starts.last - starts.first)
  })

  (tightest, _) = try deciding.min_by(((rule, leeway)) => (leeway, rule.rank != rank))
  tightest
}

fn Explainer.source_of_tie(self, follower: Size) -> Size {
  tie = @honored.first_where(rule => rule.rank == follower and rule.demand is :after(_))
  tie?.source else panic("a rule ties each follower to its leader")
}

fn Explainer.have_crossed(self, rank: Size, other: Size) -> Bool {
  (other < rank) != (@slot_of(other) < @slot_of(rank))
}
