// Compares the odds with a model that's written from the spec, and shares no code with the program.
// It moves water a unit at a time, and lets years pass in floating point until nothing changes.
import ./fraction { Fraction }
import ./odds
import ./plan { Plan }
import ./samples { DeepPlan, SmallPlan, plan_of }
import ./season_odds { SeasonOdds }

// One table of a plan. It has a release for each season and level, and doesn't use the bands.
data Model { plan: Plan, releases: List<List<Int>> }

fn Model.new(small: SmallPlan, table: Int) -> Model {
  plan = small.plan()
  releases = List.filled_by(plan.seasons.size, season => {
    List.filled_by(plan.capacity + 1, level => small.release(table, season, level))
  })

  Model { plan, releases }
}

// What happens in one season, or its mean. An event reads 1 or 0, so its mean is its chance.
data Readings {
  shortage: F64 = 0.0,
  fields_short: F64 = 0.0,
  village_short: F64 = 0.0,
  empty: F64 = 0.0,
  spill: F64 = 0.0,
  turbine_units: F64 = 0.0,
  spilled_units: F64 = 0.0,
  income: F64 = 0.0,
}

fn Readings.add(edit self, other: Readings, chance: F64) {
  @shortage += chance * other.shortage
  @fields_short += chance * other.fields_short
  @village_short += chance * other.village_short
  @empty += chance * other.empty
  @spill += chance * other.spill
  @turbine_units += chance * other.turbine_units
  @spilled_units += chance * other.spilled_units
  @income += chance * other.income
}

fn event(happens: Bool) -> F64 {
  if happens { 1.0 } else { 0.0 }
}

data Outcome { end_level: Int, readings: Readings }

fn Model.live_season(self, season: Int, level: Int, inflow: Int) -> Outcome {
  irrigation = @plan.seasons[season].irrigation
  need = @plan.seasons[season].need else 0
  release = @releases[season][level]
  var fields = 0, turbine = 0, stored = 0, spilled = 0, income = 0.0
  for _ in 0..level + inflow {
    if fields < irrigation {
      fields += 1
    } else if turbine < release {
      income += @price(season, turbine)
      turbine += 1
    } else if stored < @plan.capacity {
      stored += 1
    } else {
      spilled += 1
    }
  }

  readings = Readings {
    shortage: event(fields + turbine < irrigation + release or turbine < need),
    fields_short: event(fields < irrigation),
    village_short: event(turbine < need),
    empty: event(stored == 0),
    spill: event(spilled > 0),
    turbine_units: F64(turbine),
    spilled_units: F64(spilled),
    income,
  }

  Outcome { end_level: stored, readings }
}

// What the next unit earns, when the turbine has already had `so_far`.
fn Model.price(self, season: Int, so_far: Int) -> F64 {
  tariff = @plan.seasons[season].tariff else return 0.0
  is_need_met = @plan.seasons[season].need is some(need) and so_far >= need
  F64(if is_need_met { tariff.surplus_price else tariff.price } else { tariff.price })
}

// Moves the levels' chances on by a season, and returns its mean readings.
fn Model.pass_season(self, season: Int, edit chances: List<F64>) -> Readings {
  inflows = @plan.seasons[season].inflows
  var next = List.filled(chances.size, 0.0), means = Readings {}
  for level, chance in chances {
    share = chance / F64(inflows.size)
    for inflow in inflows {
      outcome = @live_season(season, level, inflow)
      next[outcome.end_level] += share
      means.add(outcome.readings, share)
    }
  }

  chances = next
  means
}

// For each starting level, the chance of each level 2^50 years on. Half of those years are skipped
// at random, which averages over any cycle.
fn Model.far_future(self) -> List<List<F64>> {
  levels = List.filled_by(@plan.capacity + 1, level => level)
  var rows = levels.map(start => {
    var chances = levels.map(level => if level == start { 1.0 } else { 0.0 })
    for season in 0..@plan.seasons.size { _ = @pass_season(season, edit chances) }
    chances[start] += 1.0
    chances
  })

  for _ in 0..50 {
    rows = rows.map(row => {
      twice = levels.map(end => levels.sum(middle => row[middle] * rows[middle][end]))
      whole = twice.sum()
      twice.map(chance => chance / whole)
    })
  }

  rows
}

// The worst shortage, the least yearly income if there are prices, the least yearly turbine water
// and the most yearly spill, from any start.
pub fn worst_figures(small: SmallPlan, table: Int) -> List<F64> {
  model = Model(small, table)
  var worst_shortage = 0.0, least_turbine = F64.infinity(), most_spill = 0.0
  var least_income = F64.infinity()
  for row in model.far_future() {
    var chances = copy row, turbine = 0.0, spill = 0.0, income = 0.0
    for season in 0..model.plan.seasons.size {
      means = model.pass_season(season, edit chances)
      worst_shortage = max(worst_shortage, means.shortage)
      turbine += means.turbine_units
      spill += means.spilled_units
      income += means.income
    }

    least_income = min(least_income, income)
    least_turbine = min(least_turbine, turbine)
    most_spill = max(most_spill, spill)
  }

  if small.has_prices {
    return [worst_shortage, least_income, least_turbine, most_spill]
  }

  [worst_shortage, least_turbine, most_spill]
}

pub fn depends_on_start(small: SmallPlan, table: Int) -> Bool {
  future = Model(small, table).far_future()
  future.any(row => not are_close(row, future[0]))
}

// The level that a year ends at, for each way that its inflows can fall.
fn Model.year_from(self, start: Int) -> List<Int> {
  var ends: List<Int> = [start]
  for index, season in @plan.seasons {
    ends = ends.flat_map(level => {
      season.inflows.map(inflow => @live_season(index, level, inflow).end_level)
    })
  }

  ends
}

// The starts from which it's less likely than not that, 30 years on, the reservoir is at a level
// that it's sure to come back to. This counts exactly, since a year can only fall in 16 ways.
pub fn slow_starts(deep: DeepPlan) -> List<Int> {
  plan = plan_of(deep.text())
  levels = List.filled_by(plan.capacity + 1, level => level)
  model = Model {
    plan,
    releases: List.filled_by(2, season => levels.map(level => deep.release(season, level))),
  }

  years = levels.map(start => model.year_from(start))
  var leads = years.map(year => levels.map(end => year.has(end)))
  for middle in levels {
    for start in levels {
      for end in levels {
        if leads[start][middle] and leads[middle][end] { leads[start][end] = true }
      }
    }
  }

  lasting = levels.filter(level => levels.all(end => leads[end][level] or not leads[level][end]))
  levels.filter(start => {
    var ways = levels.map(level => i128(Int(level == start)))
    for _ in 0..30 {
      var next = List.filled(levels.size, i128(0))
      for level, year in years {
        for end in year { next[end] += ways[level] }
      }

      ways = next
    }

    2 * lasting.sum(level => ways[level]) < ways.sum()
  })
}

fn is_close(a: F64, b: F64) -> Bool { (a - b).abs() < 1e-11 }

pub fn are_close(a: [F64], b: [F64]) -> Bool {
  a.size == b.size and every index in 0..a.size { is_close(a[index], b[index]) }
}

fn float(value: Fraction) -> F64 {
  value.numerator.to_integer().divide_to_float(value.denominator.to_integer())
    else panic("these values are small")
}

test "the odds match a model, from every starting level" (small: SmallPlan) {
  plan = small.plan()
  for index, table in plan.tables {
    expect_same_odds(odds.assess(plan, table), Model(small, index))
  }
}

fn expect_same_odds(table: odds.TableOdds, model: Model) {
  outlooks = table.outlooks
  future = model.far_future()
  expect (outlooks.size > 1) == future.any(row => not are_close(row, future[0]))

  for start, row in future {
    // A start that isn't certain to reach one pattern is listed under several.
    certain = outlooks.filter(outlook => outlook.pattern.certain_starts.has(start))
    possible = outlooks.count(outlook => outlook.pattern.possible_starts.has(start))
    expect (certain.size == 1 and possible == 0) or (certain.size == 0 and possible > 1)

    outlook = certain.first() else continue
    level_chances = table.level_chances(outlook)
    var chances = copy row
    for index, season in outlook.seasons {
      expect are_close(level_chances[index].map(chance => float(chance)), chances)
      expect_same_means(season, model.pass_season(index, edit chances))
    }
  }
}

fn expect_same_means(season: SeasonOdds, means: Readings) {
  expect is_close(float(season.shortage), means.shortage)
  expect is_close(float(season.fields_short), means.fields_short)
  expect is_close(float(season.village_short else Fraction(0, 1)), means.village_short)
  expect is_close(float(season.empty), means.empty)
  expect is_close(float(season.spill), means.spill)
  expect is_close(float(season.mean_turbine), means.turbine_units)
  expect is_close(float(season.mean_spill), means.spilled_units)
  expect is_close(float(season.mean_income else Fraction(0, 1)), means.income)
}
