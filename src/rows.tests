// Helpers for tests that write their rules as rows. Each row is a rank and a demand on it.

import ./rule { Demand, Rule, Window }

pub fn inside(first: Int, last: Int) -> Demand { :inside(Window { first, last }) }

// Returns the rows that tie the items of ranks 0 to `last` together, in that order.
pub fn series_through(last: Size) -> List<(Size, Demand)> {
  List.filled_by(last, leader => (Size(leader + 1), Demand.after(leader)))
}

// A rule's source is the index of its row.
pub fn rules_of(rows: [(Size, Demand)]) -> List<Rule> {
  List.filled_by(rows.size, source => Rule { source, rank: rows[source].0, demand: rows[source].1 })
}

// Returns the rules for all the rows but the last, and the rule for that one.
pub fn others_and_last(rows: [(Size, Demand)]) -> (List<Rule>, Rule) {
  var others = rules_of(rows)
  last = others.pop() else panic("there are rows")
  (others, last)
}
