import ./samples { SmallPlan, chain_of, first_chain }

test "levels that are left for good aren't in the pattern" {
  chain = chain_of("""
    capacity 3; season a; inflows 1 2; irrigation 0
    table t; levels 0-2 release 0; level 3 release 2
    """)
  expect find(chain)
    == [Pattern { levels: [2, 3], period: 1, certain_starts: [0, 1, 2, 3], possible_starts: [] }]
}

test "a reservoir that can be trapped low or high has two patterns" {
  chain = chain_of("""
    capacity 4; season a; inflows 1 3; irrigation 0
    table t; levels 0-1 release 4; level 2 release 2; levels 3-4 release 0
    """)
  expect find(chain) == [
    Pattern { levels: [0], period: 1, certain_starts: [0, 1], possible_starts: [2] },
    Pattern { levels: [4], period: 1, certain_starts: [3, 4], possible_starts: [2] },
  ]
}

test "a period is counted in years, and not in seasons" {
  chain = chain_of("""
    capacity 3
    season wet; inflows 1; irrigation 0
    season dry; inflows 0; irrigation 0
    table t; levels 0-2 release 0; level 3 release 0 3
    """)
  expect find(chain).map(pattern => (pattern.levels, pattern.period)) == [([0, 1, 2], 3)]
}

test "the search's limit counts each level once for each season" {
  expect can_search((1 << 28) - 1, 4) and not can_search(1 << 28, 4)
}

// The levels at which `years` whole years from `start` can end.
fn ends_after(chain: Chain, start: Int, years: Int) -> List<Int> {
  var weights = chain.year_from(start)
  for _ in 1..years { weights = chain.advance(weights) }
  List.filled_by(weights.size, level => level).filter(level => not weights[level].is_zero())
}

test "the patterns match their definitions" (small: SmallPlan) {
  chain = first_chain(small.plan())
  levels = List.filled_by(chain.capacity + 1, level => level)
  years = List.filled_by(3 * levels.size, index => index + 1)
  ends = levels.map(start => years.map(count => ends_after(chain, start, count)))
  reach = levels.map(start => levels.filter(end => ends[start].any(found => found.has(end))))

  // A level lasts if everything that it leads to leads back to it.
  lasting = levels.filter(level => reach[level].all(other => reach[other].has(level)))
  lowest = lasting.filter(level => reach[level][0] == level)

  expect find(chain) == lowest.map(low => {
    var period = 0
    for count in years {
      if ends[low][count - 1].has(low) { period = period.gcd(count) }
    }

    starts = levels.filter(start => reach[start].has(low))
    Pattern {
      levels: reach[low],
      period,
      certain_starts: starts.filter(start => lowest.count(end => reach[start].has(end)) == 1),
      possible_starts: starts.filter(start => lowest.count(end => reach[start].has(end)) > 1),
    }
  })
}
