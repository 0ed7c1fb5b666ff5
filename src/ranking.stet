// Ranks the tables, and decides which one to recommend.
import ./fraction { Fraction, at_most }
import ./odds { TableOdds }

// A table, judged on each count by the worst of the patterns that it can settle into.
pub data Standing {
  odds: TableOdds,
  keeps_limit: Bool,
  worst_shortage: Fraction,  // in any season
  least_turbine: Fraction,   // in an average year
  most_spill: Fraction,      // in an average year
}

// The standings are best first. If there's a recommendation, it's the first one's name.
pub data Ranking { standings: List<Standing>, recommended: Text? }

spec fn never_breaks(table: TableOdds, limit: Fraction) -> Bool {
  every outlook in table.outlooks {
    every season in outlook.seasons { at_most(season.shortage, limit) }
  }
}

pub fn rank(tables: [TableOdds], limit: Fraction) -> Ranking {
  require tables.size > 0

  // Every table is ranked, once.
  claim is_permutation(result.standings, tables.map(table => judge(table, limit)))

  // A table that breaks the limit, in any season of any pattern, is never recommended.
  claim if result.recommended is some(name) {
    name == result.standings[0].odds.name and never_breaks(result.standings[0].odds, limit)
  }

  // If a table keeps the limit, then one is recommended, and it gives the turbine at least as much.
  claim every other in result.standings {
    if never_breaks(other.odds, limit) {
      result.recommended is not none
        and at_most(other.least_turbine, result.standings[0].least_turbine)
    }
  }

  var standings = tables.map(table => judge(table, limit))
  sort(edit standings)
  recommended: Text? = if standings[0].keeps_limit { standings[0].odds.name } else { none }
  Ranking { standings, recommended }
}

fn judge(table: TableOdds, limit: Fraction) -> Standing {
  claim result.odds == table
  claim result.keeps_limit == never_breaks(table, limit)

  // The turbine is credited with what the worst pattern gives it.
  claim every outlook in table.outlooks { at_most(result.least_turbine, outlook.yearly_turbine()) }
  claim any outlook in table.outlooks { result.least_turbine == outlook.yearly_turbine() }

  shortages = table.outlooks.flat_map(outlook => outlook.seasons.map(season => season.shortage))
  Standing {
    odds: table,
    keeps_limit: table.outlooks.all(outlook => {
      outlook.seasons.all(season => season.shortage.is_at_most(limit))
    }),
    worst_shortage: fraction.greatest(shortages),
    least_turbine: fraction.least(table.outlooks.map(outlook => outlook.yearly_turbine())),
    most_spill: fraction.greatest(table.outlooks.map(outlook => outlook.yearly_spill())),
  }
}

// Tables that keep the limit come first, by their turbine water, and the others follow by how
// near they come to keeping it.
fn is_ahead(a: Standing, b: Standing) -> Bool {
  if a.keeps_limit != b.keeps_limit { return a.keeps_limit }

  by_turbine = b.least_turbine.compare(a.least_turbine)
  by_shortage = a.worst_shortage.compare(b.worst_shortage)
  by_spill = a.most_spill.compare(b.most_spill)
  if a.keeps_limit {
    (by_turbine, by_shortage, by_spill) < (0, 0, 0)
  } else {
    (by_shortage, by_turbine, by_spill) < (0, 0, 0)
  }
}

// What the recommendation relies on: if `other` keeps the limit, then `leader` does too, with at
// least as much turbine water.
spec fn is_as_good(leader: Standing, other: Standing) -> Bool {
  if other.keeps_limit {
    leader.keeps_limit and at_most(other.least_turbine, leader.least_turbine)
  } else {
    true
  }
}

// An insertion sort, so tables that tie stay in the plan's order.
fn sort(edit standings: List<Standing>) {
  claim is_permutation(standings, old standings)
  claim every other in standings { is_as_good(standings[0], other) }

  var sorted = List<Standing>()
  for done, standing in standings {
    invariant is_permutation(sorted, standings[..done])
    invariant every other in sorted { is_as_good(sorted[0], other) }

    place = sorted.find_where(other => is_ahead(standing, other)) else sorted.size
    prove every other in sorted {
      if place == 0 { is_as_good(standing, other) }
    } by {
      fraction.at_most_is_transitive(
        other.least_turbine,
        sorted[0].least_turbine,
        standing.least_turbine,
      )
    }

    sorted.insert(place, standing)
  }

  standings = sorted
}
