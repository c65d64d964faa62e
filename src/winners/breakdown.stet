// Works out what would be left of a block without each of its rules, all in one pass.

import ../rule { Rule, Window }
import ./train { Train }

// A block, and what remains of it without each rule. Unlike a Block, it may have nowhere to start,
// as when its ties make a ring.
pub type Breakdown { pub readonly size: Size, pub readonly starts: Window, remains: List<Remains> }

// A block falls into two parts without a tie. Otherwise the second part is empty.
type Remains { source: Size, parts: [Train; 2] }

// A rule on the item at this offset in a block, and the starts that it leaves the block.
type Term { source: Size, offset: Int, is_tie: Bool, starts: Window }

fn Term.new(rule: Rule, offset: Int, size: Size) -> Term {
  starts = rule.slots(size).shifted(-offset)
  Term { source: rule.source, offset, is_tie: rule.demand is :after(_), starts }
}

// `by_rank` has the rules on each item, for a list of `size` items.
pub fn Breakdown.new(ranks: [Size], by_rank: Map<Size, List<Rule>>, size: Size) -> Breakdown {
  terms = terms_on(ranks, by_rank, size)
  is_ring = by_rank.get(ranks[0])?.any(rule => rule.demand is :after(_)) == true

  // The starts that the bottom of the list allows, along with the terms from each index on.
  var later = List.filled(terms.size + 1, Window { first: -ranks.size, last: size - ranks.size })
  for at, term in reverse terms { later[at] = later[at + 1].intersection(term.starts) }

  var earlier = Window.whole_list(size), remains = List<Remains>()
  for at, term in terms {
    if parts_without(term, earlier, later[at + 1], ranks.size, is_ring, size) is some(parts) {
      remains.push(Remains { source: term.source, parts })
    }

    earlier = earlier.intersection(term.starts)
  }

  starts = if is_ring { Window { first: 0, last: -1 } } else { earlier.intersection(later[0]) }
  Breakdown { size: ranks.size, starts, remains }
}

// Returns the terms from the top of the block down. It leaves out a tie that's given twice. Each
// rule has its own term, so that it can be left out by itself.
fn terms_on(ranks: [Size], by_rank: Map<Size, List<Rule>>, size: Size) -> List<Term> {
  var terms = List<Term>()
  for offset, rank in ranks {
    own = by_rank.get(rank) else continue
    if own.filter(rule => rule.demand is :after(_)) is [tie] { terms.push(Term(tie, offset, size)) }
    for rule in own {
      if rule.demand is :inside(_) { terms.push(Term(rule, offset, size)) }
    }
  }

  terms
}

// `earlier` and `later` are the starts that the terms on each side of this one leave the block.
fn parts_without(
  term: Term,
  earlier: Window,
  later: Window,
  length: Size,
  is_ring: Bool,
  size: Size,
) -> [Train; 2]? {
  if not term.is_tie {
    if is_ring { return none }
    return [try Train.of(length, earlier.intersection(later)), Train {}]
  }

  front = earlier.intersection(Window { first: 0, last: size - term.offset })
  back = later.shifted(term.offset)
  if is_ring {
    return [try Train.of(length, back.intersection(front.shifted(term.offset - length))), Train {}]
  }

  [try Train.of(term.offset, front), try Train.of(length - term.offset, back)]
}

// Returns the sources of the rules that it would fit among these trains without.
pub fn Breakdown.needed_among(self, trains: [Train]) -> List<Size> {
  @remains.filter(left => Train {}.leaves_room_for(trains, left.parts)).map(left => left.source)
}
