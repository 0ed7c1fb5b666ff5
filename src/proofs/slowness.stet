// Why the estimates give the same verdicts as the exact counts.
part of slowness

// Adds up what `after` has for the level that each of these inflows leads to.
spec fn sum_at_ends(stage: Stage, after: [Int], level: Int, inflows: [Units]) -> Int {
  require after.size == stage.capacity + 1, 0 <= level <= stage.capacity

  inflows.sum(inflow => after[stage.end_level(level, inflow)])
}

spec fn are_counts(
  chain: Chain,
  settled_levels: [Int],
  years: Int,
  season: Int,
  counts: [Int],
) -> Bool {
  require years >= 0, 0 <= season <= chain.stages.size

  counts.size == chain.capacity + 1 and every level, count in counts {
    count == ways_to_settle(chain, settled_levels, years, season, level)
  }
}

// Whether no estimate is above the exact chance, or more than `lost` below it.
spec fn are_estimates(
  chain: Chain,
  settled_levels: [Int],
  years: Int,
  season: Int,
  estimates: [Int],
  lost: Int,
) -> Bool {
  require years >= 0, 0 <= season <= chain.stages.size

  whole = all_ways(chain, years, season)
  estimates.size == chain.capacity + 1 and every level, estimate in estimates {
    ways = ways_to_settle(chain, settled_levels, years, season, level)
    estimate >= 0 and estimate * whole <= ways * certain <= (estimate + lost) * whole
  }
}

spec fn are_rounded_means(stage: Stage, before: [Int], after: [Int]) -> Bool {
  require after.size == stage.capacity + 1

  before.size == after.size and every level, estimate in before {
    estimate == sum_at_ends(stage, after, level, stage.inflows) / stage.inflows.size
  }
}

proof fn season_loses_one(
  chain: Chain,
  settled_levels: [Int],
  years: Int,
  season: Int,
  before: [Int],
  after: [Int],
  lost: Int,
) {
  require years > 0, 0 <= season < chain.stages.size
  require are_estimates(chain, settled_levels, years, season + 1, after, lost)
  require are_rounded_means(chain.stages[season], before, after)
  claim are_estimates(chain, settled_levels, years, season, before, lost + 1)

  stage = chain.stages[season]
  whole = all_ways(chain, years, season)
  prove every level, estimate in before {
    ways = ways_to_settle(chain, settled_levels, years, season, level)
    estimate >= 0 and estimate * whole <= ways * certain <= (estimate + lost + 1) * whole
  } by {
    bounds_add_up(chain, settled_levels, years, season, after, lost, level, stage.inflows)
    rounding_loses_one(
      sum_at_ends(stage, after, level, stage.inflows),
      stage.inflows.size,
      lost,
      ways_to_settle(chain, settled_levels, years, season, level) * certain,
      all_ways(chain, years, season + 1),
    )
  }
}

proof fn bounds_add_up(
  chain: Chain,
  settled_levels: [Int],
  years: Int,
  season: Int,
  after: [Int],
  lost: Int,
  level: Int,
  inflows: [Units],
) {
  require years > 0, 0 <= season < chain.stages.size, 0 <= level <= chain.capacity
  require are_estimates(chain, settled_levels, years, season + 1, after, lost)
  claim {
    stage = chain.stages[season]
    total = sum_at_ends(stage, after, level, inflows)
    whole = all_ways(chain, years, season + 1)
    ways = inflows.sum(inflow => {
      ways_to_settle(chain, settled_levels, years, season + 1, stage.end_level(level, inflow))
    })

    total >= 0 and total * whole <= ways * certain <= (total + inflows.size * lost) * whole
  }

  if inflows.size > 0 {
    bounds_add_up(
      chain,
      settled_levels,
      years,
      season,
      after,
      lost,
      level,
      inflows[..inflows.size - 1],
    )
  }
}

proof fn rounding_loses_one(total: Int, count: Int, lost: Int, exact: Int, whole: Int) {
  require total >= 0, count > 0, whole > 0
  require total * whole <= exact <= (total + count * lost) * whole
  claim (total / count) * (whole * count) <= exact <= (total / count + lost + 1) * (whole * count)
}

spec fn all_are_likely(chain: Chain, settled_levels: [Int], years: Int, season: Int) -> Bool {
  require years >= 0, 0 <= season <= chain.stages.size

  every level in 0..=chain.capacity {
    2 * ways_to_settle(chain, settled_levels, years, season, level)
      >= all_ways(chain, years, season)
  }
}

// If no start is slow after `few` years, then none is after more.
proof fn likely_stays_likely(
  chain: Chain,
  settled_levels: [Int],
  few: Int,
  years: Int,
  season: Int,
) {
  require 0 <= few < years,
    0 <= season <= chain.stages.size,
    all_are_likely(chain, settled_levels, few, 0)
  claim all_are_likely(chain, settled_levels, years, season)
  decreases (years, chain.stages.size - season)

  if season < chain.stages.size {
    likely_stays_likely(chain, settled_levels, few, years, season + 1)
  } else if years - 1 > few {
    likely_stays_likely(chain, settled_levels, few, years - 1, 0)
  }
}
