// The long-run odds of one table, with an outlook for each of its patterns.
part proofs/odds

import big { Nat }
import ./chain { Chain, Weights, are_in_proportion, sum_weights, values }
import ./fraction { Fraction }
import ./patterns { Pattern }
import ./plan { Plan, ReleaseTable }
import ./routes { leads_to }
import ./season_odds { SeasonOdds }
import ./settle
import ./slowness
import ./uniqueness

// A table has one outlook for each pattern that it can settle into.
pub data TableOdds {
  name: Text,
  chain: Chain,
  outlooks: List<Outlook>,
  slow_starts: List<Int>,  // in rising order
} where outlooks.size > 0

// `weights` has each level's settled weight at the start of the year. Those of the other seasons
// would take many times the memory, so `level_chances` works them out when they're wanted.
pub data Outlook { pattern: Pattern, weights: List<Nat>, seasons: List<SeasonOdds> }
  where seasons.size > 0

// All that's claimed of a table's odds, in terms of the plan itself.
pub spec fn TableOdds.are_odds_of(self, plan: Plan, table: ReleaseTable) -> Bool {
  opaque
  @name == table.name
    and @chain.follows(plan, table)
    and @is_for(@chain)
    and @misses_nothing(@chain)
    and slowness.are_slow_starts(@chain, @settled_levels(), @slow_starts)
}

// The levels at which years come to start, in any pattern.
spec fn TableOdds.settled_levels(self) -> [Int] {
  @outlooks.flat_map(outlook => outlook.pattern.levels)
}

// Each season has the figures that the plan calls for, and the village is never short more often
// than there's a shortage.
pub spec fn TableOdds.counts_needs_and_prices(self, plan: Plan) -> Bool {
  every outlook in @outlooks {
    every season in outlook.seasons {
      (season.village_short is not none) == plan.has_needs()
        and (season.mean_income is not none) == plan.has_prices()
        and season.counts_village()
    }
  }
}

// There are several outlooks if the long run depends on the starting level, and only then. And the
// levels can't settle in any other way than as a blend of the outlooks.
spec fn TableOdds.misses_nothing(self, chain: Chain) -> Bool {
  (@outlooks.size > 1) == chain.depends_on_start() and every other: Weights {
    if chain.is_settled_at(other.by_level) { @blends_to(other.by_level) }
  }
}

// Whether there's an outlook for each of the chain's patterns, with the right odds.
spec fn TableOdds.is_for(self, chain: Chain) -> Bool {
  patterns.are_patterns_of(chain, @outlooks.map(outlook => outlook.pattern))
    and every outlook in @outlooks { outlook.is_for(chain) }
}

// Whether each level's weight is what some outlook gives it, once that's scaled to agree with
// `weights` at its pattern's lowest level. The level is a start that leads to that pattern.
spec fn TableOdds.blends_to(self, weights: [Int]) -> Bool {
  every level in 0..weights.size {
    any outlook in @outlooks { outlook.accounts_for(weights, level) }
  }
}

spec fn Outlook.accounts_for(self, weights: [Int], level: Int) -> Bool {
  own = @start_weights()
  home = @pattern.home()
  own.size == weights.size
    and 0 <= home < own.size
    and 0 <= level < own.size
    and own[home] > 0
    and (@pattern.certain_starts.has(level) or @pattern.possible_starts.has(level))
    and weights[level] * own[home] == own[level] * weights[home]
}

// Whether the year starts at the pattern's settled weights, and each season has the odds that come
// of what the seasons before it leave.
spec fn Outlook.is_for(self, chain: Chain) -> Bool {
  start = @start_weights()
  @seasons.size == chain.stages.size
    and settle.are_weights_of(chain, @pattern, start)
    and every index, season in @seasons {
      season.is_for(chain.stages[index], chain.after(start, index))
    }
}

spec fn Outlook.start_weights(self) -> [Int] { values(@weights) }

pub fn assess(plan: Plan, table: ReleaseTable) -> TableOdds {
  claim result.are_odds_of(plan, table)
  claim result.counts_needs_and_prices(plan)

  chain = Chain(plan, table)
  outlooks = patterns.find(chain).map(pattern => outlook(chain, pattern))
  settled_levels = outlooks.flat_map(outlook => outlook.pattern.levels)
  slow_starts = slowness.slow_starts(chain, settled_levels)
  found = TableOdds { name: table.name, chain, outlooks, slow_starts }
  proof no_outlook_is_missed(found.chain, found)
  proof several_if_start_matters(found.chain, found)
  found
}

fn outlook(chain: Chain, pattern: Pattern) -> Outlook {
  claim result.pattern == pattern and result.is_for(chain)

  settled = settle.weights(chain, pattern)
  var weights = copy settled, seasons = List<SeasonOdds>()
  spec start = values(settled)
  for done, stage in chain.stages {
    invariant seasons.size == done and values(weights) == chain.after(start, done)

    seasons.push(SeasonOdds(stage, weights))
    weights = stage.advance(weights)
  }

  Outlook { pattern, weights: settled, seasons }
}

// For each season, the chance that it starts at each level.
pub fn TableOdds.level_chances(self, outlook: Outlook) -> List<List<Fraction>> {
  require outlook.weights.size == @chain.capacity + 1
  claim result.size == @chain.stages.size
  claim every season, chances in result {
    are_shares_of(chances, @chain.after(outlook.start_weights(), season))
  }

  var weights = copy outlook.weights, by_season = List<List<Fraction>>()
  spec start = outlook.start_weights()
  for done, stage in @chain.stages {
    invariant by_season.size == done and values(weights) == @chain.after(start, done)

    by_season.push(shares(weights))
    weights = stage.advance(weights)
  }

  by_season
}

spec fn are_shares_of(chances: [Fraction], weights: [Int]) -> Bool {
  chances.map(chance => chance.numerator.value()) == weights
    and every chance in chances { chance.denominator.value() == weights.sum() }
}

fn shares(weights: [Nat]) -> List<Fraction> {
  claim are_shares_of(result, values(weights))

  whole = sum_weights(weights)
  weights.map(weight => Fraction { numerator: weight, denominator: whole })
}

pub fn Outlook.yearly_turbine(self) -> Fraction {
  claim result.equals(fraction.plain_sum(@seasons.map(season => season.mean_turbine)))

  fraction.sum(@seasons.map(season => season.mean_turbine))
}

pub fn Outlook.yearly_spill(self) -> Fraction {
  claim result.equals(fraction.plain_sum(@seasons.map(season => season.mean_spill)))

  fraction.sum(@seasons.map(season => season.mean_spill))
}

// This is none if the plan has no prices.
pub fn Outlook.yearly_income(self) -> Fraction? {
  claim (result is none) == every season in @seasons { season.mean_income is none }
  claim if result is some(income) {
    income.equals(fraction.plain_sum(@seasons.filter_map(season => season.mean_income)))
  }

  incomes = @seasons.filter_map(season => season.mean_income)
  if incomes.is_empty() { none } else { fraction.sum(incomes) }
}
