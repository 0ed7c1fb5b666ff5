import ./samples { SmallPlan, chain_of, first_chain }

test "a year chains its seasons in order" {
  chain = chain_of("""
    capacity 2
    season wet; inflows 1 3 3; irrigation 0
    season dry; inflows 0 1; irrigation 1
    table t; levels 0-1 release 0; level 2 release 1
    """)

  // From 0, the wet season ends at 1, 2 or 2, and from either the dry one ends at 0 or 1.
  expect chain.ways_in_year() == fraction.nat(6)
  expect "{chain.stages[0].advance([1, 0, 0].map(n => fraction.nat(n)))}" == "[0, 1, 2]"
  expect "{chain.year_from(0)}" == "[3, 3, 0]"
}

test "each season takes its own release, by the level that it starts at" {
  chain = chain_of("""
    capacity 9
    season a; inflows 5; irrigation 0
    season b; inflows 5; irrigation 0
    table t; levels 0-3 release 1 2; levels 4-9 release 3 4
    """)
  expect [3, 4].map(level => chain.stages[0].flow(level, 5).turbine) == [1, 3]
  expect [3, 4].map(level => chain.stages[1].flow(level, 5).turbine) == [2, 4]
}

test "a year's weights count every way that its inflows can fall" (small: SmallPlan) {
  chain = first_chain(small.plan())
  for start in 0..=chain.capacity {
    var levels: List<Int> = [start]
    for stage in chain.stages {
      levels = levels.flat_map(level => {
        stage.inflows.map(inflow => Int(stage.flow(level, inflow).end_level))
      })
    }

    expect chain.ways_in_year() == fraction.nat(levels.size)
    for end, weight in chain.year_from(start) {
      expect weight == fraction.nat(levels.count(level => level == end))
    }
  }
}
