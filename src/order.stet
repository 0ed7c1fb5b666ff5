// Puts the tables in order, best first.
import ./fraction { Fraction, at_most, is_less, is_same }
import ./odds { TableOdds }
import ./standing { Standing, benefit, judge, never_breaks }

pub fn rank(tables: [TableOdds], limit: Fraction) -> List<Standing> {
  require tables.size > 0

  // Every table is ranked, once.
  claim is_permutation(result, tables.map(table => judge(table, limit)))

  // No table is listed below one that it's better than.
  claim is_in_order(result)

  // If a table keeps the limit, then so does the first, and its benefit is at least as great.
  claim every other in result {
    if never_breaks(other.odds, limit) {
      result[0].keeps_limit and at_most(benefit(other), benefit(result[0]))
    }
  }

  var standings = tables.map(table => judge(table, limit))
  sort(edit standings)
  standings
}

// The order that NOTES.md gives. Two tables tie if neither is better than the other.
spec fn is_better(a: Standing, b: Standing) -> Bool {
  if a.keeps_limit != b.keeps_limit { return a.keeps_limit }

  same_benefit = is_same(benefit(a), benefit(b))
  same_shortage = is_same(a.worst_shortage, b.worst_shortage)
  if same_benefit and same_shortage {
    is_less(a.most_spill, b.most_spill)
  } else if same_shortage or (a.keeps_limit and not same_benefit) {
    is_less(benefit(b), benefit(a))
  } else {
    is_less(a.worst_shortage, b.worst_shortage)
  }
}

// Tables that keep the limit come first, by their income or else their turbine water, and the
// others follow by how near they come to keeping it.
fn is_ahead(a: Standing, b: Standing) -> Bool {
  claim result == is_better(a, b)

  if a.keeps_limit != b.keeps_limit { return a.keeps_limit }

  by_benefit = b.figure().compare(a.figure())
  by_shortage = a.worst_shortage.compare(b.worst_shortage)
  by_spill = a.most_spill.compare(b.most_spill)
  if a.keeps_limit {
    (by_benefit, by_shortage, by_spill) < (0, 0, 0)
  } else {
    (by_shortage, by_benefit, by_spill) < (0, 0, 0)
  }
}

pub spec fn is_in_order(standings: [Standing]) -> Bool {
  every lower in 0..standings.size {
    every upper in 0..lower { not is_better(standings[lower], standings[upper]) }
  }
}

// An insertion sort, so tables that tie stay in the plan's order.
fn sort(edit standings: List<Standing>) {
  claim is_permutation(standings, old standings)
  claim is_in_order(standings)

  var sorted = List<Standing>()
  for done, standing in standings {
    invariant is_permutation(sorted, standings[..done])
    invariant is_in_order(sorted)

    place = sorted.find_where(other => is_ahead(standing, other)) else sorted.size
    prove every later in place..sorted.size { is_better(standing, sorted[later]) } by {
      better_carries_down(standing, sorted[place], sorted[later])
    }

    sorted.insert(place, standing)
  }

  standings = sorted
}

// If `a` is better than `b`, and `c` isn't, then `a` is better than `c`.
proof fn better_carries_down(a: Standing, b: Standing, c: Standing) {
  claim if is_better(a, b) and not is_better(c, b) { is_better(a, c) }
}
