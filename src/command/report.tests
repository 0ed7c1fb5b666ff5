// The report's layout, its options, and how its figures are rounded.
import server/scenarios
import ../main { legend, needs_legend, prices_legend, report_on, two_seasons, with_tool }

with scenarios

test "--exact prints fractions, and --levels prints the settled pattern" {
  tables = """
    Table steady
      From any level, years come to start at levels 0-1.
      Season  Shortage  Fields short  Empty  Spill  Turbine  Spilled
      wet            0             0      0    2/3      1/3      2/3
      dry          1/6             0    2/3      0      5/6        0

      The chance that each season starts at each level:
      Level  wet  dry
          0  2/3    0
          1  1/3  1/3
          2    0  2/3

    Table greedy
      From any level, years come to start at level 0.
      Season  Shortage  Fields short  Empty  Spill  Turbine  Spilled
      wet          1/3             0    1/3      0      5/3        0  over the limit
      dry            1           1/6      1      0      1/3        0  over the limit

      The chance that each season starts at each level:
      Level  wet  dry
          0    1  1/3
          1    0  2/3

    Ranking
      #  Table   Worst shortage  Turbine a year  Spilled a year  Limit
      1  steady             1/6             7/6             2/3  kept
      2  greedy               1               2               0  broken
    """
  with_tool(() => {
    expect report_on(two_seasons, "--exact --levels").contains(tables)
    expect report_on(two_seasons, "--levels").contains("\n      1  33.33%  33.33%\n")
  })
}

test "a limit that's missed by less than the rounding is still broken" {
  with_tool(() => {
    expect report_on(two_seasons.replace("1/6", "16.666666666666666666666666%"))
      .ends_with("\nNo table is recommended, because every one breaks the shortage limit.\n")
  })
}

test "halves are rounded up, and the limit and the margin are printed like any other chance" {
  plan = """
    capacity 0; shortage limit 99.999%; in use Low; margin 0.125%
    season Year; inflows 0 0 0 0 0 0 0 1; irrigation 0; need 1; price 0.04
    table Low; level 0 release 1
    """
  expected = """
    Capacity: 0 units
    Years of inflows: 8 in each season
    Shortage limit: >99.99% in each season
    In use: Low, with a margin of 0.13%

    {legend}
    {needs_legend}
    {prices_legend}

    Table Low
      From any level, years come to start at level 0.
      Season  Shortage  Fields short  Village short  Empty  Spill  Turbine  Spilled  Income
      Year      87.50%            0%         87.50%   100%     0%     0.13     0.00    0.01

    Ranking
      #  Table  Worst shortage  Income a year  Turbine a year  Spilled a year  Limit
      1  Low            87.50%           0.01            0.13            0.00  kept

    Recommended: Low (a change isn't worth it)

    """
  with_tool(() => { expect report_on(plan) == expected })
}

test "the sections follow the ranking, where a full tie keeps the plan's order" {
  plan = """
    capacity 0; shortage limit 1/4; season Year; inflows 1 2 3 4; irrigation 0
    table Four; level 0 release 4
    table Zed; level 0 release 2
    table Three; level 0 release 3
    table Alpha; level 0 release 2
    table One; level 0 release 1
    """
  ending = """
    Table Zed
      From any level, years come to start at level 0.
      Season  Shortage  Fields short  Empty  Spill  Turbine  Spilled
      Year         1/4             0      1    1/2      7/4      3/4

    Table Alpha
      From any level, years come to start at level 0.
      Season  Shortage  Fields short  Empty  Spill  Turbine  Spilled
      Year         1/4             0      1    1/2      7/4      3/4

    Table One
      From any level, years come to start at level 0.
      Season  Shortage  Fields short  Empty  Spill  Turbine  Spilled
      Year           0             0      1    3/4        1      3/2

    Table Three
      From any level, years come to start at level 0.
      Season  Shortage  Fields short  Empty  Spill  Turbine  Spilled
      Year         1/2             0      1    1/4      9/4      1/4  over the limit

    Table Four
      From any level, years come to start at level 0.
      Season  Shortage  Fields short  Empty  Spill  Turbine  Spilled
      Year         3/4             0      1      0      5/2        0  over the limit

    Ranking
      #  Table  Worst shortage  Turbine a year  Spilled a year  Limit
      1  Zed               1/4             7/4             3/4  kept
      2  Alpha             1/4             7/4             3/4  kept
      3  One                 0               1             3/2  kept
      4  Three             1/2             9/4             1/4  broken
      5  Four              3/4             5/2               0  broken

    Recommended: Zed

    """
  with_tool(() => { expect report_on(plan, "--exact").ends_with(ending) })
}
