// Finds the starting levels from which a table is slow to settle. The *goals* are the levels at
// which years come to start, in any of its patterns.
//
// This works backward from the end of the last year, so one pass covers every start. The exact
// counts grow by a few bits each season, so they're only worked out if machine words can't decide.
import big { Nat }
import ./chain { Chain, Stage }
import ./fraction { nat }

pub const years_allowed = 30

// Whether the chance of being at a goal, once those years have passed, is below one half.
pub spec fn is_slow(chain: Chain, goals: [Int], start: Int) -> Bool {
  require 0 <= start <= chain.capacity

  2 * ways_to_goal(chain, goals, 30, 0, start) < all_ways(chain, 30, 0)
}

// How many ways the inflows can fall in `years` years, leaving out the first one's earlier seasons.
spec fn all_ways(chain: Chain, years: Int, season: Int) -> Int {
  require years >= 0, 0 <= season <= chain.stages.size
  claim result > 0
  decreases (years, chain.stages.size - season)

  if years == 0 { return 1 }
  if season == chain.stages.size { return all_ways(chain, years - 1, 0) }
  all_ways(chain, years, season + 1) * chain.stages[season].inflows.size
}

// How many of those end at a goal, if that season starts at `level`.
spec fn ways_to_goal(chain: Chain, goals: [Int], years: Int, season: Int, level: Int) -> Int {
  require years >= 0, 0 <= season <= chain.stages.size, 0 <= level <= chain.capacity
  decreases (years, chain.stages.size - season)

  if years == 0 { return Int(goals.has(level)) }
  if season == chain.stages.size { return ways_to_goal(chain, goals, years - 1, 0, level) }
  stage = chain.stages[season]
  stage.inflows.sum(inflow => {
    ways_to_goal(chain, goals, years, season + 1, stage.end_level(level, inflow))
  })
}

// Returns them in rising order.
pub fn slow_starts(chain: Chain, goals: [Int]) -> List<Int> {
  verdicts = judge_by_estimate(chain, goals) else judge_by_count(chain, goals)
  List.filled_by(verdicts.size, level => level).filter(level => verdicts[level])
}

// An estimate is a chance times this, rounded down in each season.
const certain = 1 << 60
const half = certain / 2

// For each level, whether it's slow. Returns none if the rounding leaves any in doubt.
fn judge_by_estimate(chain: Chain, goals: [Int]) -> List<Bool>? {
  var estimates = List.filled_by(chain.capacity + 1, level => certain * Int(goals.has(level)))
  var most_lost = 0
  for _ in 0..years_allowed {
    // Another year only takes averages, so it can't bring any below one half again.
    if estimates.all(estimate => estimate >= half) { return estimates.map(_ => false) }

    for stage in reverse chain.stages {
      estimates = estimates_before(stage, estimates)
      most_lost += 1
    }
  }

  if estimates.any(estimate => estimate < half <= estimate + most_lost) { return none }
  estimates.map(estimate => estimate < half)
}

// The estimates at the start of a season, given those at its end.
fn estimates_before(stage: Stage, after: [Int]) -> List<Int> {
  require after.size == stage.capacity + 1

  List.filled_by(after.size, level => {
    total = stage.inflows.sum(inflow => i128(after[stage.flow(level, inflow).end_level]))
    Int(total / stage.inflows.size)
  })
}

fn judge_by_count(chain: Chain, goals: [Int]) -> List<Bool> {
  var counts = List.filled_by(chain.capacity + 1, level => nat(Int(goals.has(level))))
  var whole = nat(1)
  for _ in 0..years_allowed {
    for stage in reverse chain.stages {
      counts = counts_before(stage, counts)
      whole = whole.mul(nat(stage.inflows.size))
    }
  }

  counts.map(count => count.add(count).compare(whole) < 0)
}

// The counts at the start of a season, given those at its end.
fn counts_before(stage: Stage, after: [Nat]) -> List<Nat> {
  require after.size == stage.capacity + 1

  List.filled_by(after.size, level => {
    var total = Nat.zero()
    for inflow in stage.inflows {
      total = total.add(after[stage.flow(level, inflow).end_level])
    }

    total
  })
}
