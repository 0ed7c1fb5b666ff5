import ./fraction { nat }
import ./samples { SmallPlan, plan_of }
import ./water

fn exact_odds(season: SeasonOdds) -> Text {
  [season.shortage, season.fields_short, season.empty, season.spill, season.mean_turbine]
    .map(value => value.exact_text())
    .join(" ")
}

// A wet season leaves 1 or 2, whatever it starts with: from 1, an inflow of 1 leaves 1 too, since
// the table then releases 1. The dry season asks for 2, and gets 0 or 1. So it's short only from
// 1 with no inflow, and leaves 1 only from 2 with an inflow.
test "two seasons, worked by hand" {
  plan = plan_of("""
    capacity 2
    season wet; inflows 1 3 3; irrigation 0
    season dry; inflows 0 1; irrigation 1
    table t; level 0 release 0 1; levels 1-2 release 1
    """)
  table = assess(plan, plan.tables[0])
  [only] = table.outlooks else panic("there's one pattern")
  expect table.level_chances(only).map(chances => chances.map(chance => chance.exact_text()))
    == [["2/3", "1/3", "0"], ["0", "1/3", "2/3"]]
  expect only.seasons.map(season => exact_odds(season)) == ["0 0 0 2/3 1/3", "1/6 0 2/3 0 5/6"]
  expect only.yearly_turbine().exact_text() == "7/6"
  expect only.yearly_spill().exact_text() == "2/3"
}

test "with no storage, a season depends only on its own inflow" {
  plan = plan_of("capacity 0; season a; inflows 0 2 3 9; irrigation 2; table t; level 0 release 1")
  expect exact_odds(assess(plan, plan.tables[0]).outlooks[0].seasons[0]) == "1/2 1/4 1 1/4 1/2"
}

test "the village is short if the water runs out or the table asks for too little" {
  (need, release, shortage, village_short) = each(
    (2, 2, "1/2", "1/2"),  // The driest year is short in three ways, and counts once.
    (2, 1, "1", "1"),
    (1, 3, "3/4", "1/4"),
    (0, 0, "1/4", "0"),
  )
  plan = plan_of("""
    capacity 0; season a; inflows 0 2 3 9; irrigation 1; need {need}
    table t; level 0 release {release}
    """)
  season = assess(plan, plan.tables[0]).outlooks[0].seasons[0]
  expect season.shortage.exact_text() == shortage
  expect season.village_short.map(chance => chance.exact_text()) == village_short
}

test "the largest amounts can be added up" {
  most = water.max_units
  inflows = " {most}".repeat(20)
  plan = plan_of("capacity 0; season a; inflows{inflows}; irrigation 0; table t; level 0 release 0")
  expect assess(plan, plan.tables[0]).outlooks[0].yearly_spill().exact_text() == "{most}"
}

test "the largest incomes can be added up" {
  most = water.max_units
  plan = plan_of("""
    capacity 0; season a; inflows{" {most}".repeat(20)}; irrigation 0; price 1000000000
    table t; level 0 release {most}
    """)
  income = assess(plan, plan.tables[0]).outlooks[0].seasons[0].mean_income
  expect income?.exact_text() == "{most}000000000"
}

test "in the long run, as much water leaves as arrives" (small: SmallPlan) {
  plan = small.plan()
  arriving = fraction.sum(plan.seasons.map(season => {
    Fraction(season.inflows.sum(inflow => Int(inflow)), season.inflows.size)
  }))

  table = assess(plan, plan.tables[0])
  for found in table.outlooks {
    level_chances = table.level_chances(found)
    var leaving = found.yearly_turbine().add(found.yearly_spill())
    for index, season in plan.seasons {
      for level, chance in level_chances[index] {
        irrigated = season.inflows.sum(inflow => min(level + inflow, season.irrigation))
        leaving = leaving.add(Fraction {
          numerator: chance.numerator.mul(nat(irrigated)),
          denominator: chance.denominator.mul(nat(season.inflows.size)),
        })
      }
    }

    expect leaving.compare(arriving) == 0
  }
}

// Every pattern, level and figure that's about the water alone.
fn water_figures(plan: Plan) -> List<(Pattern, List<List<Fraction>>)> {
  plan.tables.flat_map(table => {
    found = assess(plan, table)
    found.outlooks.map(outlook => {
      by_season: List<List<Fraction>> = outlook.seasons.map(season => {
        [season.fields_short, season.empty, season.spill, season.mean_turbine, season.mean_spill]
      })

      (outlook.pattern, found.level_chances(outlook) + by_season)
    })
  })
}

test "needs and prices move no water" (small: SmallPlan) {
  plain = SmallPlan { ..small, has_needs: false, has_prices: false }
  for (has_needs, has_prices) in [(true, false), (false, true), (true, true)] {
    expect water_figures(SmallPlan { ..small, has_needs, has_prices }.plan())
      == water_figures(plain.plan())
  }
}
