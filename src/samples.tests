// Plans for the other modules' tests.
import ./chain { Chain }
import ./fraction { Fraction }
import ./plan { Band, Plan, ReleaseTable, Season }
import ./plan_file
import ./water { Units }

pub type Few = Int where 0 <= it <= 5

// A generated season. Its amounts are few, so that ties, empty and full all come up often.
pub data SmallSeason { inflow: Few, more_inflows: [Few?; 2], irrigation: Few, releases: [Few; 6] }
pub data SmallPlan { capacity: Few, season: SmallSeason, more_seasons: [SmallSeason?; 2] }

// A plan with one table.
pub fn SmallPlan.plan(self) -> Plan {
  small = [@season] + @more_seasons.filter_map(season => season)
  var seasons = List<Season>()
  for index, season in small {
    var inflows: List<Units> = [season.inflow]
    for more in season.more_inflows {
      if more is some(inflow) { inflows.push(inflow) }
    }

    seasons.push(Season { name: "s{index}", inflows, irrigation: season.irrigation / 2 })
  }

  bands = List.filled_by(@capacity + 1, level => {
    Band { low: level, high: level, releases: small.map(season => Units(season.releases[level])) }
  })

  tables: List<ReleaseTable> = [ReleaseTable { name: "t", bands }]
  Plan { capacity: @capacity, shortage_limit: Fraction(1, 4), seasons, tables }
}

pub fn first_chain(plan: Plan) -> Chain { Chain(plan, plan.tables[0]) }

// Reads a plan in which a semicolon ends a line, and gives it a shortage limit of 25%.
pub fn plan_of(text: Str) -> Plan {
  plan_file.parse("shortage limit 25%\n" + text.replace(";", "\n"))
}

pub fn chain_of(text: Str) -> Chain { first_chain(plan_of(text)) }
