// Finds the starting levels from which a table is slow to settle. Its *settled levels* are those at
// which years come to start, in any of its patterns.
//
// This works backward from the end of the last year, so one pass covers every start. The exact
// counts grow by a few bits each season, so they're only worked out if machine words can't decide.
part proofs/slowness

import big { Nat }
import parallel
import ./chain { Chain, Stage, values }
import ./fraction { nat }
import ./water { Units }

pub const years_allowed = 30

// Whether the chance of being at a settled level after 30 years is below one half. This doesn't use
// `years_allowed`, so that a slip in that constant fails the proof.
pub spec fn is_slow(chain: Chain, settled_levels: [Int], start: Int) -> Bool {
  require 0 <= start <= chain.capacity

  2 * ways_to_settle(chain, settled_levels, 30, 0, start) < all_ways(chain, 30, 0)
}

// How many ways the inflows can fall in `years` years, leaving out the first one's earlier seasons.
spec fn all_ways(chain: Chain, years: Int, season: Int) -> Int {
  require years >= 0, 0 <= season <= chain.stages.size
  claim result > 0
  decreases (years, chain.stages.size - season)

  if years == 0 { return 1 }
  if season == chain.stages.size { return all_ways(chain, years - 1, 0) }
  all_ways(chain, years, season + 1) * chain.stages[season].inflows.size
}

// How many of those end at a settled level, if that season starts at `level`.
spec fn ways_to_settle(
  chain: Chain,
  settled_levels: [Int],
  years: Int,
  season: Int,
  level: Int,
) -> Int {
  require years >= 0, 0 <= season <= chain.stages.size, 0 <= level <= chain.capacity
  decreases (years, chain.stages.size - season)

  if years == 0 { return Int(settled_levels.has(level)) }
  if season == chain.stages.size {
    return ways_to_settle(chain, settled_levels, years - 1, 0, level)
  }

  stage = chain.stages[season]
  stage.inflows.sum(inflow => {
    ways_to_settle(chain, settled_levels, years, season + 1, stage.end_level(level, inflow))
  })
}

// Whether `starts` has every slow start, and no other.
pub spec fn are_slow_starts(chain: Chain, settled_levels: [Int], starts: [Int]) -> Bool {
  (every start in starts { 0 <= start <= chain.capacity }) and every level in 0..=chain.capacity {
    starts.has(level) == is_slow(chain, settled_levels, level)
  }
}

spec fn are_verdicts(chain: Chain, settled_levels: [Int], verdicts: [Bool]) -> Bool {
  verdicts.size == chain.capacity + 1
    and every level, verdict in verdicts { verdict == is_slow(chain, settled_levels, level) }
}

// Returns them in rising order.
pub fn slow_starts(chain: Chain, settled_levels: [Int]) -> List<Int> {
  claim are_slow_starts(chain, settled_levels, result)

  verdicts = judge_by_estimate(chain, settled_levels) else judge_by_count(chain, settled_levels)
  List.filled_by(verdicts.size, level => level).filter(level => verdicts[level])
}

// An estimate is a chance times this, rounded down in each season.
const certain = 1 << 60
const half = certain / 2

// For each level, whether it's slow. Returns none if the rounding leaves any in doubt.
fn judge_by_estimate(chain: Chain, settled_levels: [Int]) -> List<Bool>? {
  claim if result is some(verdicts) { are_verdicts(chain, settled_levels, verdicts) }

  var estimates =
    List.filled_by(chain.capacity + 1, level => certain * Int(settled_levels.has(level)))
  var most_lost = 0
  for years in 0..years_allowed {
    invariant are_estimates(chain, settled_levels, years, 0, estimates, most_lost)

    // Another year only takes averages, so it can't bring any below one half again.
    if estimates.all(estimate => estimate >= half) {
      proof likely_stays_likely(chain, settled_levels, years, years_allowed, 0)
      return estimates.map(_ => false)
    }

    for season, stage in reverse chain.stages {
      // No estimate is above the exact chance, or more than `most_lost` below it.
      invariant are_estimates(chain, settled_levels, years + 1, season, estimates, most_lost)

      before = estimates_before(stage, estimates)
      proof season_loses_one(chain, settled_levels, years + 1, season, before, estimates, most_lost)
      estimates = before
      most_lost += 1
    }
  }

  if estimates.any(estimate => estimate < half <= estimate + most_lost) { return none }
  estimates.map(estimate => estimate < half)
}

// The estimates at the start of a season, given those at its end.
fn estimates_before(stage: Stage, after: [Int]) -> List<Int> {
  require after.size == stage.capacity + 1
  claim are_rounded_means(stage, result, after)

  List.filled_by(after.size, level => {
    total = stage.inflows.sum(inflow => i128(after[stage.flow(level, inflow).end_level]))
    Int(total / stage.inflows.size)
  })
}

fn judge_by_count(chain: Chain, settled_levels: [Int]) -> List<Bool> {
  claim are_verdicts(chain, settled_levels, result)

  var counts = List.filled_by(chain.capacity + 1, level => nat(Int(settled_levels.has(level))))
  var whole = nat(1)
  for years in 0..years_allowed {
    invariant are_counts(chain, settled_levels, years, 0, values(counts))

    for season, stage in reverse chain.stages {
      invariant whole.value() == all_ways(chain, years + 1, season)
      invariant are_counts(chain, settled_levels, years + 1, season, values(counts))

      counts = parallel.filled_by(counts.size, level => count_before(stage, counts, level))
      whole = whole.mul(nat(stage.inflows.size))
    }
  }

  counts.map(count => count.add(count).compare(whole) < 0)
}

// The count at the start of a season, given those at its end.
fn count_before(stage: Stage, after: [Nat], level: Int) -> Nat {
  require after.size == stage.capacity + 1, 0 <= level <= stage.capacity
  claim result.value() == sum_at_ends(stage, values(after), level, stage.inflows)

  var total = Nat.zero()
  for done, inflow in stage.inflows {
    invariant total.value() == sum_at_ends(stage, values(after), level, stage.inflows[..done])

    total = total.add(after[stage.flow(level, inflow).end_level])
  }

  total
}
