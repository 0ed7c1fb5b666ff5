// Why what's known of each table's odds carries over to its standing.
part of ranking

proof fn keeping_limit_supplies_village(table: TableOdds, plan: Plan) {
  require table.counts_needs_and_prices(plan)
  claim if never_breaks(table, plan.shortage_limit) { supplies_village(table, plan) }
}

proof fn prices_give_income(standing: Standing, plan: Plan) {
  require standing.odds.counts_needs_and_prices(plan)
  require standing == judge(standing.odds, plan.shortage_limit)
  claim (standing.least_income is not none) == plan.has_prices()

  prove every outlook in standing.odds.outlooks {
    (outlook.seasons[0].mean_income is not none) == plan.has_prices()
  }
}
