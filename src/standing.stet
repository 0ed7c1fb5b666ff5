// Judges one table by its odds.
import ./fraction { Fraction, at_most }
import ./odds { TableOdds }

// A table, judged on each count by the worst of the patterns that it can settle into.
pub data Standing {
  odds: TableOdds,
  keeps_limit: Bool,
  worst_shortage: Fraction,  // in any season
  least_income: Fraction?,   // in an average year, if the plan has prices
  least_turbine: Fraction,   // in an average year
  most_spill: Fraction,      // in an average year
}

// What the committee wants most of: income if there are prices, and otherwise turbine water.
pub spec fn benefit(standing: Standing) -> Fraction {
  if standing.least_income is some(income) { income } else { standing.least_turbine }
}

// The code's own version of `benefit`. They're kept apart so that one slip can't change both.
pub fn Standing.figure(self) -> Fraction { @least_income else @least_turbine }

pub spec fn never_breaks(table: TableOdds, limit: Fraction) -> Bool {
  opaque
  every outlook in table.outlooks {
    every season in outlook.seasons { at_most(season.shortage, limit) }
  }
}

// Each figure is that of some pattern, and no pattern's is worse.
spec fn has_worst_shortage(standing: Standing) -> Bool {
  never_breaks(standing.odds, standing.worst_shortage) and any outlook in standing.odds.outlooks {
    any season in outlook.seasons { season.shortage == standing.worst_shortage }
  }
}

pub fn judge(table: TableOdds, limit: Fraction) -> Standing {
  claim result.odds == table
  claim result.keeps_limit == never_breaks(table, limit)

  // The turbine is credited with what the worst pattern gives it.
  claim every outlook in table.outlooks { at_most(result.least_turbine, outlook.yearly_turbine()) }
  claim any outlook in table.outlooks { result.least_turbine == outlook.yearly_turbine() }

  // So is the income, though its worst pattern may be another one.
  claim every outlook in table.outlooks {
    if outlook.yearly_income() is some(income) {
      result.least_income is some(least) and at_most(least, income)
    }
  }

  claim any outlook in table.outlooks { result.least_income == outlook.yearly_income() }

  // The shortage and the spill are the worst of any pattern too.
  claim has_worst_shortage(result)
  claim every outlook in table.outlooks { at_most(outlook.yearly_spill(), result.most_spill) }
  claim any outlook in table.outlooks { result.most_spill == outlook.yearly_spill() }

  shortages = table.outlooks.flat_map(outlook => outlook.seasons.map(season => season.shortage))
  worst_shortage = fraction.greatest(shortages)

  // No season of any pattern is left out.
  prove every outlook in table.outlooks {
    every season in outlook.seasons { shortages.has(season.shortage) }
  }

  // The worst is one of them.
  prove any outlook in table.outlooks {
    outlook.seasons.map(season => season.shortage).has(worst_shortage)
  }

  incomes = table.outlooks.filter_map(outlook => outlook.yearly_income())
  Standing {
    odds: table,
    keeps_limit: table.outlooks.all(outlook => {
      outlook.seasons.all(season => season.shortage.is_at_most(limit))
    }),
    worst_shortage,
    least_income: if incomes.is_empty() { none } else { fraction.least(incomes) },
    least_turbine: fraction.least(table.outlooks.map(outlook => outlook.yearly_turbine())),
    most_spill: fraction.greatest(table.outlooks.map(outlook => outlook.yearly_spill())),
  }
}
