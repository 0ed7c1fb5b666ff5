// The odds of one season, given the weights of the levels that it starts at.
import big { Integer, Nat }
import ./chain { Stage, sum_weights, values }
import ./fraction { Fraction, at_most, nat }
import ./tariff { income_scale }
import ./water { Units }

pub data SeasonOdds {
  shortage: Fraction,
  fields_short: Fraction,
  village_short: Fraction? = none,  // if the season has a need
  empty: Fraction,
  spill: Fraction,
  mean_turbine: Fraction,
  mean_spill: Fraction,
  mean_income: Fraction? = none,  // if the season has a price
}

// Whether these are the stage's odds, when its starting levels have these weights.
pub spec fn SeasonOdds.is_for(self, stage: Stage, weights: [Int]) -> Bool {
  weights.size == stage.capacity + 1
    and is_mean(@shortage, stage, weights, :shortage)
    and is_mean(@fields_short, stage, weights, :fields_short)
    and (@village_short is none) == (stage.need is none)
    and (if @village_short is some(chance) { is_mean(chance, stage, weights, :village_short) })
    and @counts_village()
    and is_mean(@empty, stage, weights, :empty)
    and is_mean(@spill, stage, weights, :spill)
    and is_mean(@mean_turbine, stage, weights, :turbine_units)
    and is_mean(@mean_spill, stage, weights, :spilled_units)
    and (@mean_income is none) == (stage.tariff is none)
    and (if @mean_income is some(income) { is_mean(income, stage, weights, :income) })
}

pub spec fn SeasonOdds.counts_village(self) -> Bool {
  if @village_short is some(chance) { at_most(chance, @shortage) }
}

pub fn SeasonOdds.new(stage: Stage, weights: [Nat]) -> SeasonOdds {
  require weights.size == stage.capacity + 1
  claim result.is_for(stage, values(weights))

  proof village_short_is_shortage(stage, values(weights), weights.size)
  SeasonOdds {
    shortage: mean(stage, weights, :shortage),
    fields_short: mean(stage, weights, :fields_short),
    village_short: stage.need.map(_ => mean(stage, weights, :village_short)),
    empty: mean(stage, weights, :empty),
    spill: mean(stage, weights, :spill),
    mean_turbine: mean(stage, weights, :turbine_units),
    mean_spill: mean(stage, weights, :spilled_units),
    mean_income: stage.tariff.map(_ => mean(stage, weights, :income)),
  }
}

// Something that can be read off one season. An event reads 1 or 0, so its mean is its chance. A
// reading is the true value times `scale`, so that it's a whole number.
table Measure   | scale: Int {
  shortage      | 1
  fields_short  | 1
  village_short | 1
  empty         | 1
  spill         | 1
  turbine_units | 1
  spilled_units | 1
  income        | income_scale
}

fn reading(stage: Stage, level: Int, inflow: Units, measure: Measure) -> i128 {
  require 0 <= level <= stage.capacity
  claim result == expected_reading(stage, level, inflow, measure) and result >= 0

  demand = stage.demand(level)
  flow = stage.flow(level, inflow)
  need = stage.need else 0
  are_fields_short = flow.irrigation < demand.irrigation
  is_village_short = flow.turbine < need
  match measure {
    :shortage => Int(are_fields_short or is_village_short or flow.turbine < demand.turbine)
    :fields_short => Int(are_fields_short)
    :village_short => Int(is_village_short)
    :empty => Int(flow.end_level == 0)
    :spill => Int(flow.spill > 0)
    :turbine_units => flow.turbine
    :spilled_units => flow.spill
    :income => stage.tariff?.income(flow.turbine, need) else 0
  }
}

// The same, in terms of the plan's numbers alone.
spec fn expected_reading(stage: Stage, level: Int, inflow: Int, measure: Measure) -> Int {
  require 0 <= level <= stage.capacity

  after_fields = level + inflow - stage.irrigation
  after_turbine = after_fields - stage.releases[level]
  turbine = min(max(after_fields, 0), stage.releases[level])

  // Either the water ran out, or the table asked for too little.
  need = stage.need else 0
  misses_need = need > 0 and (after_fields < need or stage.releases[level] < need)
  match measure {
    :shortage => Int(after_turbine < 0 or misses_need)
    :fields_short => Int(after_fields < 0)
    :village_short => Int(misses_need)
    :empty => Int(after_turbine <= 0 or stage.capacity == 0)
    :spill => Int(after_turbine > stage.capacity)
    :turbine_units => turbine
    :spilled_units => max(after_turbine - stage.capacity, 0)
    :income => if stage.tariff is some(tariff) { tariff.expected_income(turbine, need) } else { 0 }
  }
}

// The mean reading over the season's inflows, when its starting levels have these weights.
fn mean(stage: Stage, weights: [Nat], measure: Measure) -> Fraction {
  require weights.size == stage.capacity + 1
  claim is_mean(result, stage, values(weights), measure)

  var numerator = Nat.zero()
  for level, weight in weights {
    invariant numerator.value() == weighted_readings(stage, values(weights), level, measure)

    readings = stage.inflows.sum(inflow => reading(stage, level, inflow, measure))
    prove readings == stage.inflows.sum(inflow => expected_reading(stage, level, inflow, measure))
    numerator = numerator.add(weight.mul(Integer.from_i128(readings).magnitude))
  }

  denominator = sum_weights(weights).mul(nat(stage.inflows.size * measure.scale))
  Fraction { numerator, denominator }
}

// This has its own scale for income's hundredths, so that a slip in `Measure` fails the proof.
spec fn is_mean(figure: Fraction, stage: Stage, weights: [Int], measure: Measure) -> Bool {
  require weights.size == stage.capacity + 1

  scale = if measure is :income { 100 } else { 1 }
  figure.numerator.value() == weighted_readings(stage, weights, weights.size, measure)
    and figure.denominator.value() == weights.sum() * stage.inflows.size * scale
}

// The weighted sum of the readings from the first `level_count` levels.
spec fn weighted_readings(stage: Stage, weights: [Int], level_count: Int, measure: Measure) -> Int {
  require 0 <= level_count <= weights.size, weights.size == stage.capacity + 1

  if level_count == 0 { return 0 }
  level = level_count - 1
  readings = stage.inflows.sum(inflow => expected_reading(stage, level, inflow, measure))
  weighted_readings(stage, weights, level, measure) + weights[level] * readings
}

proof fn village_short_is_shortage(stage: Stage, weights: [Int], level_count: Int) {
  require 0 <= level_count <= weights.size, weights.size == stage.capacity + 1
  require every weight in weights { weight >= 0 }
  claim weighted_readings(stage, weights, level_count, :village_short)
    <= weighted_readings(stage, weights, level_count, :shortage)

  if level_count > 0 { village_short_is_shortage(stage, weights, level_count - 1) }
}
