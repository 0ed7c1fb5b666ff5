// The long-run odds of one table, season by season.
part proofs/odds

import big { Integer, Nat }
import ./chain { Chain, Stage, Weights, are_in_proportion, total, values }
import ./fraction { Fraction, at_most, nat }
import ./patterns { Pattern }
import ./plan { Plan, ReleaseTable }
import ./routes { leads_to }
import ./settle
import ./slowness
import ./uniqueness
import ./water { Units }

// A table has one outlook for each pattern that it can settle into.
pub data TableOdds {
  name: Text,
  chain: Chain,
  outlooks: List<Outlook>,
  slow_starts: List<Int>,  // in rising order
} where outlooks.size > 0

// `weights` has each level's settled weight at the start of the year. Those of the other seasons
// would take many times the memory, so `level_chances` works them out when they're wanted.
pub data Outlook { pattern: Pattern, weights: List<Nat>, seasons: List<SeasonOdds> }
  where seasons.size > 0

pub data SeasonOdds {
  shortage: Fraction,
  fields_short: Fraction,
  village_short: Fraction? = none,  // if the season has a need
  empty: Fraction,
  spill: Fraction,
  mean_turbine: Fraction,
  mean_spill: Fraction,
  mean_income: Fraction? = none,  // if the season has a price
}

// All that's claimed of a table's odds, in terms of the plan itself.
pub spec fn TableOdds.are_odds_of(self, plan: Plan, table: ReleaseTable) -> Bool {
  opaque
  @name == table.name
    and @chain.follows(plan, table)
    and @is_for(@chain)
    and @misses_nothing(@chain)
    and slowness.are_slow_starts(@chain, @settled_levels(), @slow_starts)
}

// The levels at which years come to start, in any pattern.
spec fn TableOdds.settled_levels(self) -> [Int] {
  @outlooks.flat_map(outlook => outlook.pattern.levels)
}

// Each season has the figures that the plan calls for, and the village is never short more often
// than there's a shortage.
pub spec fn TableOdds.counts_needs_and_prices(self, plan: Plan) -> Bool {
  every outlook in @outlooks {
    every season in outlook.seasons {
      (season.village_short is not none) == plan.has_needs()
        and (season.mean_income is not none) == plan.has_prices()
        and season.counts_village()
    }
  }
}

spec fn SeasonOdds.counts_village(self) -> Bool {
  if @village_short is some(chance) { at_most(chance, @shortage) }
}

// There are several outlooks if the long run depends on the starting level, and only then. And the
// levels can't settle in any other way than as a blend of the outlooks.
spec fn TableOdds.misses_nothing(self, chain: Chain) -> Bool {
  (@outlooks.size > 1) == chain.depends_on_start() and every other: Weights {
    if chain.is_settled_at(other.by_level) { @blends_to(other.by_level) }
  }
}

// Whether there's an outlook for each of the chain's patterns, with the right odds.
spec fn TableOdds.is_for(self, chain: Chain) -> Bool {
  patterns.are_patterns_of(chain, @outlooks.map(outlook => outlook.pattern))
    and every outlook in @outlooks { outlook.is_for(chain) }
}

// Whether each level's weight is what some outlook gives it, once that's scaled to agree with
// `weights` at its pattern's lowest level. The level is a start that leads to that pattern.
spec fn TableOdds.blends_to(self, weights: [Int]) -> Bool {
  every level in 0..weights.size {
    any outlook in @outlooks { outlook.accounts_for(weights, level) }
  }
}

spec fn Outlook.accounts_for(self, weights: [Int], level: Int) -> Bool {
  own = @start_weights()
  home = @pattern.home()
  own.size == weights.size
    and 0 <= home < own.size
    and 0 <= level < own.size
    and own[home] > 0
    and (@pattern.certain_starts.has(level) or @pattern.possible_starts.has(level))
    and weights[level] * own[home] == own[level] * weights[home]
}

// Whether the year starts at the pattern's settled weights, and each season has the odds that come
// of what the seasons before it leave.
spec fn Outlook.is_for(self, chain: Chain) -> Bool {
  start = @start_weights()
  @seasons.size == chain.stages.size
    and settle.are_weights_of(chain, @pattern, start)
    and every index, season in @seasons {
      season.is_for(chain.stages[index], chain.after(start, index))
    }
}

spec fn Outlook.start_weights(self) -> [Int] { values(@weights) }

// Whether these are the stage's odds, when its starting levels have these weights.
spec fn SeasonOdds.is_for(self, stage: Stage, weights: [Int]) -> Bool {
  weights.size == stage.capacity + 1
    and is_mean(@shortage, stage, weights, :shortage)
    and is_mean(@fields_short, stage, weights, :fields_short)
    and (@village_short is none) == (stage.need is none)
    and (if @village_short is some(chance) { is_mean(chance, stage, weights, :village_short) })
    and @counts_village()
    and is_mean(@empty, stage, weights, :empty)
    and is_mean(@spill, stage, weights, :spill)
    and is_mean(@mean_turbine, stage, weights, :turbine_units)
    and is_mean(@mean_spill, stage, weights, :spilled_units)
    and (@mean_income is none) == (stage.tariff is none)
    and (if @mean_income is some(income) { is_mean(income, stage, weights, :income) })
}

spec fn is_mean(figure: Fraction, stage: Stage, weights: [Int], measure: Measure) -> Bool {
  require weights.size == stage.capacity + 1

  scale = if measure is :income { 100 } else { 1 }
  figure.numerator.value() == weighted_readings(stage, weights, weights.size, measure)
    and figure.denominator.value() == weights.sum() * stage.inflows.size * scale
}

pub fn assess(plan: Plan, table: ReleaseTable) -> TableOdds {
  claim result.are_odds_of(plan, table)
  claim result.counts_needs_and_prices(plan)

  chain = Chain(plan, table)
  outlooks = patterns.find(chain).map(pattern => outlook(chain, pattern))
  goals = outlooks.flat_map(outlook => outlook.pattern.levels)
  slow_starts = slowness.slow_starts(chain, goals)
  found = TableOdds { name: table.name, chain, outlooks, slow_starts }
  proof no_outlook_is_missed(found.chain, found)
  proof several_if_start_matters(found.chain, found)
  found
}

fn outlook(chain: Chain, pattern: Pattern) -> Outlook {
  claim result.pattern == pattern and result.is_for(chain)

  settled = settle.weights(chain, pattern)
  var weights = copy settled, seasons = List<SeasonOdds>()
  spec start = values(settled)
  for done, stage in chain.stages {
    invariant seasons.size == done and values(weights) == chain.after(start, done)

    seasons.push(season_odds(stage, weights))
    weights = stage.advance(weights)
  }

  Outlook { pattern, weights: settled, seasons }
}

// For each season, the chance that it starts at each level.
pub fn TableOdds.level_chances(self, outlook: Outlook) -> List<List<Fraction>> {
  require outlook.weights.size == @chain.capacity + 1
  claim result.size == @chain.stages.size
  claim every season, chances in result {
    are_shares_of(chances, @chain.after(outlook.start_weights(), season))
  }

  var weights = copy outlook.weights, by_season = List<List<Fraction>>()
  spec start = outlook.start_weights()
  for done, stage in @chain.stages {
    invariant by_season.size == done and values(weights) == @chain.after(start, done)

    by_season.push(shares(weights))
    weights = stage.advance(weights)
  }

  by_season
}

spec fn are_shares_of(chances: [Fraction], weights: [Int]) -> Bool {
  chances.map(chance => chance.numerator.value()) == weights
    and every chance in chances { chance.denominator.value() == weights.sum() }
}

fn shares(weights: [Nat]) -> List<Fraction> {
  claim are_shares_of(result, values(weights))

  whole = sum(weights)
  weights.map(weight => Fraction { numerator: weight, denominator: whole })
}

fn season_odds(stage: Stage, weights: [Nat]) -> SeasonOdds {
  require weights.size == stage.capacity + 1
  claim result.is_for(stage, values(weights))

  proof village_short_is_shortage(stage, values(weights), weights.size)
  SeasonOdds {
    shortage: mean(stage, weights, :shortage),
    fields_short: mean(stage, weights, :fields_short),
    village_short: stage.need.map(_ => mean(stage, weights, :village_short)),
    empty: mean(stage, weights, :empty),
    spill: mean(stage, weights, :spill),
    mean_turbine: mean(stage, weights, :turbine_units),
    mean_spill: mean(stage, weights, :spilled_units),
    mean_income: stage.tariff.map(_ => mean(stage, weights, :income)),
  }
}

// Something that can be read off one season. An event reads 1 or 0, so its mean is its chance.
type Measure =
  | shortage
  | fields_short
  | village_short
  | empty
  | spill
  | turbine_units
  | spilled_units
  | income  // which is read in hundredths

fn reading(stage: Stage, level: Int, inflow: Units, measure: Measure) -> i128 {
  require 0 <= level <= stage.capacity
  claim result == expected_reading(stage, level, inflow, measure) and result >= 0

  demand = stage.demand(level)
  flow = stage.flow(level, inflow)
  need = stage.need else 0
  are_fields_short = flow.irrigation < demand.irrigation
  is_village_short = flow.turbine < need
  match measure {
    :shortage => Int(are_fields_short or is_village_short or flow.turbine < demand.turbine)
    :fields_short => Int(are_fields_short)
    :village_short => Int(is_village_short)
    :empty => Int(flow.end_level == 0)
    :spill => Int(flow.spill > 0)
    :turbine_units => flow.turbine
    :spilled_units => flow.spill
    :income => stage.tariff?.income(flow.turbine, need) else 0
  }
}

// The same, in terms of the plan's numbers alone.
spec fn expected_reading(stage: Stage, level: Int, inflow: Int, measure: Measure) -> Int {
  require 0 <= level <= stage.capacity

  after_fields = level + inflow - stage.irrigation
  after_turbine = after_fields - stage.releases[level]
  turbine = min(max(after_fields, 0), stage.releases[level])

  // Either the water ran out, or the table asked for too little.
  need = stage.need else 0
  misses_need = need > 0 and (after_fields < need or stage.releases[level] < need)
  match measure {
    :shortage => Int(after_turbine < 0 or misses_need)
    :fields_short => Int(after_fields < 0)
    :village_short => Int(misses_need)
    :empty => Int(after_turbine <= 0 or stage.capacity == 0)
    :spill => Int(after_turbine > stage.capacity)
    :turbine_units => turbine
    :spilled_units => max(after_turbine - stage.capacity, 0)
    :income => if stage.tariff is some(tariff) { tariff.expected_income(turbine, need) } else { 0 }
  }
}

// The mean reading over the season's inflows, when its starting levels have these weights.
fn mean(stage: Stage, weights: [Nat], measure: Measure) -> Fraction {
  require weights.size == stage.capacity + 1
  claim is_mean(result, stage, values(weights), measure)

  var numerator = Nat.zero()
  for level, weight in weights {
    invariant numerator.value() == weighted_readings(stage, values(weights), level, measure)

    readings = stage.inflows.sum(inflow => reading(stage, level, inflow, measure))
    prove readings == stage.inflows.sum(inflow => expected_reading(stage, level, inflow, measure))
    numerator = numerator.add(weight.mul(Integer.from_i128(readings).magnitude))
  }

  scale = if measure is :income { 100 } else { 1 }
  Fraction { numerator, denominator: sum(weights).mul(nat(stage.inflows.size * scale)) }
}

// The weighted sum of the readings from the first `level_count` levels.
spec fn weighted_readings(stage: Stage, weights: [Int], level_count: Int, measure: Measure) -> Int {
  require 0 <= level_count <= weights.size, weights.size == stage.capacity + 1

  if level_count == 0 { return 0 }
  level = level_count - 1
  readings = stage.inflows.sum(inflow => expected_reading(stage, level, inflow, measure))
  weighted_readings(stage, weights, level, measure) + weights[level] * readings
}

fn sum(weights: [Nat]) -> Nat {
  claim result.value() == total(weights)

  var whole = Nat.zero()
  for weight in weights { whole = whole.add(weight) }
  whole
}

pub fn Outlook.yearly_turbine(self) -> Fraction {
  claim result.equals(fraction.plain_sum(@seasons.map(season => season.mean_turbine)))

  fraction.sum(@seasons.map(season => season.mean_turbine))
}

pub fn Outlook.yearly_spill(self) -> Fraction {
  claim result.equals(fraction.plain_sum(@seasons.map(season => season.mean_spill)))

  fraction.sum(@seasons.map(season => season.mean_spill))
}

// This is none if the plan has no prices.
pub fn Outlook.yearly_income(self) -> Fraction? {
  claim (result is none) == every season in @seasons { season.mean_income is none }
  claim if result is some(income) {
    income.equals(fraction.plain_sum(@seasons.filter_map(season => season.mean_income)))
  }

  incomes = @seasons.filter_map(season => season.mean_income)
  if incomes.is_empty() { none } else { fraction.sum(incomes) }
}
