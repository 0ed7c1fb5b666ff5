// The village's need, and income.
import server/scenarios
import ../main {
  full_legend, legend, needs_legend, prices_legend, refusal, report_on, run_on, village_seasons,
  village_seasons_with_needs, with_tool,
}

with scenarios

test "with needs, the report shows how often the village is short" {
  plan = """
    capacity 2
    shortage limit 11/18
    season Year
      inflows 0 2 4
      irrigation 1
      need 1
    table Wait
      levels 0-0 release 0
      levels 1-2 release 2
    """
  expected = """
    Capacity: 2 units
    Years of inflows: 3 in each season
    Shortage limit: 11/18 in each season

    {legend}
    {needs_legend}

    Table Wait
      From any level, years come to start at levels 0-2.
      Season  Shortage  Fields short  Village short  Empty  Spill  Turbine  Spilled
      Year       11/18          5/36            1/2   5/12    1/4      8/9      1/4

      The chance that each season starts at each level:
      Level  Year
          0  5/12
          1   1/4
          2   1/3

    Ranking
      #  Table  Worst shortage  Turbine a year  Spilled a year  Limit
      1  Wait            11/18             8/9             1/4  kept

    Recommended: Wait

    """
  with_tool(() => { expect report_on(plan, "--exact --levels") == expected })
}

test "a table that fails the village isn't recommended, whatever it earns" {
  plan = """
    capacity 20
    shortage limit 1/10
    {village_seasons_with_needs}
    table Cautious; levels 0-9 release 8 3 1 0; levels 10-20 release 10 6 4 3
    table Balanced; levels 0-4 release 10 3 0 0; levels 5-9 release 12 5 2 2
      levels 10-20 release 12 7 6 6
    table Full power; levels 0-20 release 12 9 8 8
    """
  expected = """
    Table Cautious
      From any level, years come to start at levels 0-15.
      Season   Shortage  Fields short  Village short  Empty   Spill  Turbine  Spilled  Income
      Monsoon        0%            0%             0%     0%  64.69%     9.11     4.39   59.31
      Autumn         0%            0%             0%     0%  46.51%     5.98     1.21   59.79
      Winter      0.58%            0%          0.58%     0%      0%     3.98     0.00   38.24
      Spring      5.74%        <0.01%          5.74%  0.01%      0%     2.83     0.00   28.28

    Table Balanced
      From any level, years come to start at levels 0-10.
      Season   Shortage  Fields short  Village short   Empty   Spill  Turbine  Spilled  Income
      Monsoon        0%            0%             0%      0%  21.66%    10.62     0.82   66.58
      Autumn         0%            0%             0%      0%  14.30%     6.55     0.33   65.50
      Winter     14.63%            0%         14.63%   0.01%      0%     5.39     0.00   49.83  over the limit
      Spring     49.24%         1.29%         49.24%  10.75%      0%     3.80     0.00   35.59  over the limit

    Table Full power
      From any level, years come to start at levels 0-6.
      Season   Shortage  Fields short  Village short   Empty   Spill  Turbine  Spilled  Income
      Monsoon        0%            0%             0%   9.48%  10.06%    12.00     0.11   73.20
      Autumn      7.82%            0%             0%  10.75%   2.05%     8.78     0.03   87.77
      Winter     41.47%         3.52%         18.24%  46.85%      0%     6.02     0.00   54.70  over the limit
      Spring     91.95%        50.16%         70.85%  94.78%      0%     1.82     0.00   16.93  over the limit

    Ranking
      #  Table       Worst shortage  Income a year  Turbine a year  Spilled a year  Limit
      1  Cautious             5.74%         185.62           21.90            5.60  kept
      2  Balanced            49.24%         217.50           26.37            1.15  broken
      3  Full power          91.95%         232.60           28.61            0.14  broken

    Recommended: Cautious

    """
  with_tool(() => {
    expect report_on(plan).ends_with(full_legend + expected)

    // Nor is it if it's in use, whatever the margin.
    replaced = expected.replace(": Cautious\n", ": Cautious (in place of Balanced)\n")
    expect report_on("in use Balanced; margin 100%; {plan}").ends_with(full_legend + replaced)
  })
}

test "with prices, the table that earns the most beats one with more turbine water" {
  plan = """
    capacity 20
    shortage limit 1/10
    {village_seasons("price 4.80", "price 4.8", "price 8.40", "price 8.4")}
    table Wet only; levels 0-3 release 12 3 0 0; levels 4-9 release 16 3 0 0
      levels 10-14 release 22 8 0 0; levels 15-20 release 27 14 0 0
    table Balanced; levels 0-4 release 10 3 0 0; levels 5-9 release 12 5 2 2
      levels 10-20 release 12 7 6 6
    """
  expected = """
    Capacity: 20 units
    Years of inflows: 10 in each season
    Shortage limit: 10.00% in each season

    {legend}
    {prices_legend}

    Table Balanced
      From any level, years come to start at levels 0-10.
      Season   Shortage  Fields short   Empty   Spill  Turbine  Spilled  Income
      Monsoon        0%            0%      0%  21.66%    10.62     0.82   50.98
      Autumn         0%            0%      0%  14.30%     6.55     0.33   31.44
      Winter         0%            0%   0.01%      0%     5.39     0.00   45.30
      Spring      2.88%         1.29%  10.75%      0%     3.80     0.00   31.94

    Table Wet only
      From any level, years come to start at levels 0-19.
      Season   Shortage  Fields short  Empty   Spill  Turbine  Spilled  Income
      Monsoon        0%            0%  1.92%  12.55%    18.21     0.36   87.40
      Autumn         0%            0%  0.19%      0%     8.95     0.00   42.94
      Winter      0.08%         0.08%  0.23%      0%     0.00     0.00    0.00
      Spring      0.87%         0.87%  1.72%      0%     0.00     0.00    0.00

    Ranking
      #  Table     Worst shortage  Income a year  Turbine a year  Spilled a year  Limit
      1  Balanced           2.88%         159.66           26.37            1.15  kept
      2  Wet only           0.87%         130.34           27.16            0.36  kept

    Recommended: Balanced

    """
  with_tool(() => { expect report_on(plan) == expected })
}

test "a table with several patterns gets the least income of any" {
  plan = """
    capacity 2
    shortage limit 1/10
    season Wet; inflows 2; irrigation 0; need 0; price 1
    season Dry; inflows 0; irrigation 0; need 1; price 5
    table Split; levels 0-0 release 2 0; levels 1-2 release 0 1
    table Late; levels 0-2 release 0 1
    """
  expected = """
    Table Late
      From any level, years come to start at level 1.
      Season  Shortage  Fields short  Village short  Empty  Spill  Turbine  Spilled  Income
      Wet           0%            0%             0%     0%   100%     0.00     1.00    0.00
      Dry           0%            0%             0%     0%     0%     1.00     0.00    5.00

    Table Split
      The long-run pattern depends on the starting level. There are 2 patterns.

      Pattern 1 is reached from level 0.
      Years come to start at level 0.
      Season  Shortage  Fields short  Village short  Empty  Spill  Turbine  Spilled  Income
      Wet           0%            0%             0%   100%     0%     2.00     0.00    2.00
      Dry         100%            0%           100%   100%     0%     0.00     0.00    0.00  over the limit

      Pattern 2 is reached from levels 1-2.
      Years come to start at level 1.
      Season  Shortage  Fields short  Village short  Empty  Spill  Turbine  Spilled  Income
      Wet           0%            0%             0%     0%   100%     0.00     1.00    0.00
      Dry           0%            0%             0%     0%     0%     1.00     0.00    5.00

    Ranking
      #  Table  Worst shortage  Income a year  Turbine a year  Spilled a year  Limit
      1  Late               0%           5.00            1.00            1.00  kept
      2  Split            100%           2.00            1.00            1.00  broken  depends on the starting level (worst shown)

    Recommended: Late

    """
  with_tool(() => { expect report_on(plan).ends_with(full_legend + expected) })
}

test "turbine water doesn't settle a tie in income" {
  plan = """
    capacity 0
    shortage limit 50%
    season Year; surplus price 0 # there's no grid to sell to
      price 3.25; inflows 2 4; need 2; irrigation 0
    table Greedy; level 0 release 4
    table Modest; level 0 release 2
    table Mean; level 0 release 1
    """
  expected = """
    Table Modest
      From any level, years come to start at level 0.
      Season  Shortage  Fields short  Village short  Empty  Spill  Turbine  Spilled  Income
      Year           0             0              0      1    1/2        2        1    13/2

    Table Greedy
      From any level, years come to start at level 0.
      Season  Shortage  Fields short  Village short  Empty  Spill  Turbine  Spilled  Income
      Year         1/2             0              0      1      0        3        0    13/2

    Table Mean
      From any level, years come to start at level 0.
      Season  Shortage  Fields short  Village short  Empty  Spill  Turbine  Spilled  Income
      Year           1             0              1      1      1        1        2    13/4  over the limit

    Ranking
      #  Table   Worst shortage  Income a year  Turbine a year  Spilled a year  Limit
      1  Modest               0           13/2               2               1  kept
      2  Greedy             1/2           13/2               3               0  kept
      3  Mean                 1           13/4               1               2  broken

    Recommended: Modest

    """
  with_tool(() => {
    expect report_on(plan, "--exact").ends_with(full_legend + expected)
  })
}

test "the largest amount at the highest price is exact to the last place" {
  plan = """
    capacity 0
    shortage limit 0/1
    season Year; inflows 1000000000000000000; irrigation 0; need 1; price 0.01
      surplus price 1000000000
    table Least; levels 0-0 release 1
    table All; levels 0-0 release 1000000000000000000
    """
  expected = """
    Table All
      From any level, years come to start at level 0.
      Season  Shortage  Fields short  Village short  Empty  Spill                 Turbine  Spilled                          Income
      Year          0%            0%             0%   100%     0%  1000000000000000000.00     0.00  999999999999999999000000000.01

    Table Least
      From any level, years come to start at level 0.
      Season  Shortage  Fields short  Village short  Empty  Spill  Turbine                Spilled  Income
      Year          0%            0%             0%   100%   100%     1.00  999999999999999999.00    0.01

    Ranking
      #  Table  Worst shortage                   Income a year          Turbine a year         Spilled a year  Limit
      1  All                0%  999999999999999999000000000.01  1000000000000000000.00                   0.00  kept
      2  Least              0%                            0.01                    1.00  999999999999999999.00  kept

    Recommended: All

    """
  with_tool(() => { expect report_on(plan).ends_with(full_legend + expected) })
}

test "a missing or badly written price is refused, with its line" {
  (rest, message) = each(
    (
      "price 4.80; season Dry; inflows 1; irrigation 0",
      "line 7: this season has no 'price' line; if one has it, they all must",
    ),
    ("price 4.805", "line 6: '4.805' isn't a price from 0 to 1000000000, such as 10, 4.8 or 8.40"),
  )
  plan = "capacity 2; shortage limit 10%; season Wet; inflows 2; irrigation 0; {rest}; "
    + "table Steady; levels 0-2 release 1"
  with_tool(() => { expect run_on(plan) == refusal(message) })
}
