// The reservoir under one table, as a Markov chain on its level.
//
// Chances are kept as whole *weights*, one for each level. A level's chance is its weight over the
// total of the weights, so a season takes only additions.
import big { Nat }
import ./fraction
import ./plan { Plan, ReleaseTable }
import ./tariff { Tariff }
import ./water { Demand, Flow, Units }

// One season under one table. `releases` has the turbine's release for each starting level.
pub data Stage {
  capacity: Units,
  irrigation: Units,
  inflows: List<Units>,
  releases: List<Units>,
  need: Units? = none,
  tariff: Tariff? = none,
} where releases.size == capacity + 1, inflows.size > 0

pub data Chain { capacity: Units, stages: List<Stage> }
  where stages.size > 0, stages.all(stage => stage.capacity == capacity)

// Whether this has the plan's seasons, in order, each with the table's own releases.
pub spec fn Chain.follows(self, plan: Plan, table: ReleaseTable) -> Bool {
  @capacity == plan.capacity
    and @stages.size == plan.seasons.size
    and every season, stage in @stages { stage.follows(plan, table, season) }
}

spec fn Stage.follows(self, plan: Plan, table: ReleaseTable, season: Int) -> Bool {
  require 0 <= season < plan.seasons.size

  @inflows == plan.seasons[season].inflows
    and @irrigation == plan.seasons[season].irrigation
    and @need == plan.seasons[season].need
    and @tariff == plan.seasons[season].tariff
    and every level, release in @releases { table.asks_for(release, season, level) }
}

pub fn Chain.new(plan: Plan, table: ReleaseTable) -> Chain {
  claim result.follows(plan, table)

  var stages = List<Stage>()
  for index, season in plan.seasons {
    stages.push(Stage {
      capacity: plan.capacity,
      irrigation: season.irrigation,
      inflows: season.inflows,
      releases: List.filled_by(plan.capacity + 1, level => table.release(index, level)),
      need: season.need,
      tariff: season.tariff,
    })
  }

  Chain { capacity: plan.capacity, stages }
}

pub fn Stage.demand(self, level: Int) -> Demand {
  require 0 <= level <= @capacity

  Demand { irrigation: @irrigation, turbine: @releases[level] }
}

// Every transition in the program comes from here.
pub fn Stage.flow(self, level: Int, inflow: Units) -> Flow {
  require 0 <= level <= @capacity

  // No water appears or vanishes, and the turbine gets none while the fields are short.
  claim level + inflow == result.irrigation + result.turbine + result.spill + result.end_level
  claim result.end_level <= @capacity
  claim if result.turbine > 0 { result.irrigation == @irrigation }

  // A need or a price moves no water.
  claim result == water.share(@capacity, level, inflow, Demand {
    irrigation: @irrigation,
    turbine: @releases[level],
  })

  water.share(@capacity, level, inflow, @demand(level))
}

// The weights at the end of this season, given those at its start.
pub fn Stage.advance(self, weights: [Nat]) -> List<Nat> {
  require weights.size == @capacity + 1

  // No chance is lost or made up: each weight is counted once for each inflow.
  claim result.size == weights.size
  claim total(result) == total(weights) * @inflows.size

  // Each weight goes to the levels that the inflows lead to.
  claim values(result) == @after(values(weights))

  spec start = values(weights)
  var next = List.filled(weights.size, Nat.zero())
  for level, weight in weights {
    invariant total(next) == total(weights[..level]) * @inflows.size
    invariant every end in 0..=@capacity { next[end].value() == @arriving(start, level, end) }

    if weight.is_zero() { continue }
    for done, inflow in @inflows {
      invariant total(next) == total(weights[..level]) * @inflows.size + weight.value() * done
      invariant every end in 0..=@capacity {
        next[end].value()
          == @arriving(start, level, end) + weight.value() * @ways(level, @inflows[..done], end)
      }

      end_level = @flow(level, inflow).end_level
      next[end_level] = next[end_level].add(weight)
    }
  }

  next
}

pub spec fn total(weights: [Nat]) -> Int { weights.sum(weight => weight.value()) }

pub fn sum_weights(weights: [Nat]) -> Nat {
  claim result.value() == total(weights)

  var whole = Nat.zero()
  for weight in weights { whole = whole.add(weight) }
  whole
}

pub spec fn values(weights: [Nat]) -> [Int] { weights.map(weight => weight.value()) }

// The level that a season ends at, in terms of the plan's numbers alone.
pub spec fn Stage.end_level(self, level: Int, inflow: Int) -> Int {
  require 0 <= level <= @capacity

  min(max(level + inflow - @irrigation - @releases[level], 0), @capacity)
}

// How many of these inflows take the reservoir from `level` to `end`.
pub spec fn Stage.ways(self, level: Int, inflows: [Units], end: Int) -> Int {
  require 0 <= level <= @capacity

  inflows.count(inflow => @end_level(level, inflow) == end)
}

// The weight that arrives at `end` from the first `level_count` levels.
pub spec fn Stage.arriving(self, weights: [Int], level_count: Int, end: Int) -> Int {
  require 0 <= level_count <= weights.size, weights.size == @capacity + 1

  if level_count == 0 { return 0 }
  level = level_count - 1
  @arriving(weights, level, end) + weights[level] * @ways(level, @inflows, end)
}

// The weights at the end of the season.
pub spec fn Stage.after(self, weights: [Int]) -> [Int] {
  require weights.size == @capacity + 1
  claim result.size == weights.size

  range_list(0, weights.size).map(end => @arriving(weights, weights.size, end))
}

// The weights after the year's first `season_count` seasons.
pub spec fn Chain.after(self, weights: [Int], season_count: Int) -> [Int] {
  require weights.size == @capacity + 1, 0 <= season_count <= @stages.size
  claim result.size == weights.size

  if season_count == 0 { return weights }
  @stages[season_count - 1].after(@after(weights, season_count - 1))
}

// How many ways the inflows of those seasons can fall.
pub spec fn Chain.ways(self, season_count: Int) -> Int {
  require 0 <= season_count <= @stages.size
  claim result > 0

  if season_count == 0 { return 1 }
  @ways(season_count - 1) * @stages[season_count - 1].inflows.size
}

// What "settled" means: a year leaves the chance of each level exactly as it was.
pub spec fn Chain.is_settled_at(self, weights: [Int]) -> Bool {
  weights.size == @capacity + 1 and every level, weight in weights {
    weight >= 0 and @after(weights, @stages.size)[level] == weight * @ways(@stages.size)
  }
}

pub spec data Weights { by_level: List<Int> }

// Whether the levels can be settled at two different sets of chances. Settled chances last for
// good, so the long run then depends on how it began.
pub spec fn Chain.depends_on_start(self) -> Bool {
  any a: Weights {
    any b: Weights {
      @is_settled_at(a.by_level)
        and @is_settled_at(b.by_level)
        and not are_in_proportion(a.by_level, b.by_level)
    }
  }
}

pub spec fn are_in_proportion(a: [Int], b: [Int]) -> Bool {
  a.size == b.size and every i in 0..a.size {
    every j in 0..a.size { a[i] * b[j] == b[i] * a[j] }
  }
}

// The weights after a whole year, given those at the start of its first season.
pub fn Chain.advance(self, weights: [Nat]) -> List<Nat> {
  require weights.size == @capacity + 1
  claim result.size == weights.size
  claim values(result) == @after(values(weights), @stages.size)

  var current = copy weights
  for stage in @stages { current = stage.advance(current) }
  current
}

// How many ways a year's inflows can fall, which is what a year multiplies the total weight by.
pub fn Chain.ways_in_year(self) -> Nat {
  claim result.value() == @ways(@stages.size)

  var count = fraction.nat(1)
  for stage in @stages { count = count.mul(fraction.nat(stage.inflows.size)) }
  count
}

// In how many of those ways a year that starts at `level` ends at each level.
pub fn Chain.year_from(self, level: Int) -> List<Nat> {
  @advance(List.filled_by(@capacity + 1, each_level => fraction.nat(Int(each_level == level))))
}
