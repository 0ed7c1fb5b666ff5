// Ranks the tables, and decides which one to recommend.
import ./fraction { Fraction, Ratio, at_most, is_less }
import ./odds { TableOdds }
import ./order { is_in_order }
import ./plan { InUse, Plan }
import ./standing { Standing, benefit, judge, never_breaks }

// The standings are best first. If there's a recommendation, it's the name of the first one or of
// the table in use.
pub data Ranking { standings: List<Standing>, recommended: Text? }

spec fn supplies_village(table: TableOdds, plan: Plan) -> Bool {
  opaque
  every outlook in table.outlooks {
    every season in outlook.seasons {
      if plan.has_needs() {
        season.village_short is some(chance) and at_most(chance, plan.shortage_limit)
      }
    }
  }
}

// Whether the gain from `own` to `best` is no more than the margin's share of `own`.
spec fn is_within_margin(best: Fraction, own: Fraction, margin: Fraction) -> Bool {
  to = best.ratio()
  from = own.ratio()
  share = margin.ratio()
  gain = Ratio {
    above: to.above * from.below - from.above * to.below,
    below: to.below * from.below,
  }

  allowed = Ratio { above: share.above * from.above, below: share.below * from.below }
  gain.above * allowed.below <= allowed.above * gain.below
}

spec fn should_stay(standings: [Standing], in_use: InUse) -> Bool {
  any own in standings {
    own.odds.name == in_use.name
      and own.keeps_limit
      and is_within_margin(benefit(standings[0]), benefit(own), in_use.margin)
  }
}

// Rule 5 of NOTES.md.
spec fn is_right_advice(name: Text, standings: [Standing], in_use: InUse?) -> Bool {
  if in_use is some(current) and should_stay(standings, current) { return name == current.name }
  standings.size > 0 and name == standings[0].odds.name
}

// Works out the odds of each of the plan's tables, and ranks them under the plan's limit.
pub fn rank_plan(plan: Plan) -> Ranking {
  // Each table is there once, with its own odds.
  claim result.standings.size == plan.tables.size
  claim every table in plan.tables {
    any standing in result.standings { standing.odds.are_odds_of(plan, table) }
  }

  // They're judged by the plan's limit, and listed best first.
  claim every standing in result.standings { standing == judge(standing.odds, plan.shortage_limit) }
  claim is_in_order(result.standings)

  // If any table keeps the limit, the first is recommended, unless we should stay with the one in
  // use.
  claim (result.recommended is not none) == result.standings.any(standing => standing.keeps_limit)
  claim if result.recommended is some(name) { is_right_advice(name, result.standings, plan.in_use) }

  // What's recommended is one of the plan's tables, and its own odds keep the plan's limit.
  // Whatever it earns, and even if it's in use, it doesn't leave the village short more often than
  // that.
  claim if result.recommended is some(name) {
    any chosen in result.standings {
      chosen.odds.name == name
        and never_breaks(chosen.odds, plan.shortage_limit)
        and supplies_village(chosen.odds, plan)
        and any table in plan.tables { chosen.odds.are_odds_of(plan, table) }
    }
  }

  // Income counts for every table if there are prices, and for none otherwise. No table that keeps
  // the limit does better than the first.
  claim every standing in result.standings {
    (standing.least_income is not none) == plan.has_prices()
      and if standing.keeps_limit { at_most(benefit(standing), benefit(result.standings[0])) }
  }

  // Nobody is called to a meeting for nothing. A table in use that keeps the limit is only left for
  // one that gives more.
  claim if plan.in_use is some(current) and result.recommended != current.name {
    every own in result.standings {
      if own.odds.name == current.name and own.keeps_limit {
        is_less(benefit(own), benefit(result.standings[0]))
      }
    }
  }

  assessed = plan.tables.map(table => odds.assess(plan, table))
  standings = order.rank(assessed, plan.shortage_limit)

  // Every place goes to odds that were worked out here.
  prove every standing in standings { assessed.has(standing.odds) }
  prove every standing in standings {
    if standing.keeps_limit { supplies_village(standing.odds, plan) }
  } by {
    keeping_limit_supplies_village(standing.odds, plan)
  }

  prove every standing in standings {
    (standing.least_income is not none) == plan.has_prices()
  } by {
    prices_give_income(standing, plan)
  }

  Ranking { standings, recommended: recommend(standings, plan.in_use) }
}

// The standings are best first.
fn recommend(standings: [Standing], in_use: InUse?) -> Text? {
  require standings.size > 0
  claim (result is not none) == standings[0].keeps_limit
  claim if result is some(name) { is_right_advice(name, standings, in_use) }

  // No margin excuses a table that breaks the limit.
  claim if result is some(name) {
    any chosen in standings { chosen.odds.name == name and chosen.keeps_limit }
  }

  first = standings[0]
  if not first.keeps_limit { return none }

  current = in_use else return first.odds.name
  stays = standings.any(own => {
    own.odds.name == current.name and not is_worth_leaving(own, first, current.margin)
  })

  if stays { current.name } else { first.odds.name }
}

fn is_worth_leaving(own: Standing, first: Standing, margin: Fraction) -> Bool {
  claim result == not (own.keeps_limit and is_within_margin(benefit(first), benefit(own), margin))
  claim if result and own.keeps_limit { is_less(benefit(own), benefit(first)) }

  not own.keeps_limit or gains_more_than(first.figure(), own.figure(), margin)
}

fn gains_more_than(best: Fraction, own: Fraction, margin: Fraction) -> Bool {
  claim result == not is_within_margin(best, own, margin)
  claim if result { is_less(own, best) }

  not best.is_at_most(own.raised_by(margin))
}

proof fn prices_give_income(standing: Standing, plan: Plan) {
  require standing.odds.counts_needs_and_prices(plan)
  require standing == judge(standing.odds, plan.shortage_limit)
  claim (standing.least_income is not none) == plan.has_prices()

  prove every outlook in standing.odds.outlooks {
    (outlook.seasons[0].mean_income is not none) == plan.has_prices()
  }
}

proof fn keeping_limit_supplies_village(table: TableOdds, plan: Plan) {
  require table.counts_needs_and_prices(plan)
  claim if never_breaks(table, plan.shortage_limit) { supplies_village(table, plan) }
}
