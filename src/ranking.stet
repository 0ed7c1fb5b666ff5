// Takes a plan through each step: its tables' odds, their standings, their order and the advice.
part proofs/ranking

import ./advice { is_right_advice }
import ./fraction { at_most, is_less }
import ./odds { TableOdds }
import ./order { is_in_order }
import ./plan { Plan }
import ./standing { Standing, benefit, judge, never_breaks }

// The standings are best first. If there's a recommendation, it's the name of the first one or of
// the table in use.
pub data Ranking { standings: List<Standing>, recommended: Text? }

spec fn supplies_village(table: TableOdds, plan: Plan) -> Bool {
  opaque
  every outlook in table.outlooks {
    every season in outlook.seasons {
      if plan.has_needs() {
        season.village_short is some(chance) and at_most(chance, plan.shortage_limit)
      }
    }
  }
}

// Works out the odds of each of the plan's tables, and ranks them under the plan's limit.
pub fn rank_plan(plan: Plan) -> Ranking {
  // Each table is there once, with its own odds.
  claim result.standings.size == plan.tables.size
  claim every table in plan.tables {
    any standing in result.standings { standing.odds.are_odds_of(plan, table) }
  }

  // They're judged by the plan's limit, and listed best first.
  claim every standing in result.standings { standing == judge(standing.odds, plan.shortage_limit) }
  claim is_in_order(result.standings)

  // If any table keeps the limit, the first is recommended, unless we should stay with the one in
  // use.
  claim (result.recommended is not none) == result.standings.any(standing => standing.keeps_limit)
  claim if result.recommended is some(name) { is_right_advice(name, result.standings, plan.in_use) }

  // What's recommended is one of the plan's tables, and its own odds keep the plan's limit.
  // Whatever it earns, and even if it's in use, it doesn't leave the village short more often than
  // that.
  claim if result.recommended is some(name) {
    any chosen in result.standings {
      chosen.odds.name == name
        and never_breaks(chosen.odds, plan.shortage_limit)
        and supplies_village(chosen.odds, plan)
        and any table in plan.tables { chosen.odds.are_odds_of(plan, table) }
    }
  }

  // Income counts for every table if there are prices, and for none otherwise. No table that keeps
  // the limit does better than the first.
  claim every standing in result.standings {
    (standing.least_income is not none) == plan.has_prices()
      and if standing.keeps_limit { at_most(benefit(standing), benefit(result.standings[0])) }
  }

  // Nobody is called to a meeting for nothing. A table in use that keeps the limit is only left for
  // one that gives more.
  claim if plan.in_use is some(current) and result.recommended != current.name {
    every own in result.standings {
      if own.odds.name == current.name and own.keeps_limit {
        is_less(benefit(own), benefit(result.standings[0]))
      }
    }
  }

  assessed = plan.tables.map(table => odds.assess(plan, table))
  standings = order.rank(assessed, plan.shortage_limit)

  // Every place goes to odds that were worked out here.
  prove every standing in standings { assessed.has(standing.odds) }
  prove every standing in standings {
    if standing.keeps_limit { supplies_village(standing.odds, plan) }
  } by {
    keeping_limit_supplies_village(standing.odds, plan)
  }

  prove every standing in standings {
    (standing.least_income is not none) == plan.has_prices()
  } by {
    prices_give_income(standing, plan)
  }

  Ranking { standings, recommended: advice.recommend(standings, plan.in_use) }
}
