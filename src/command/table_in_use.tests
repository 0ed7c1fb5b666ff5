// The table in use, its margin, and whether a change is worth it.
import server/scenarios
import ../main {
  legend, needs_legend, prices_legend, refusal, report_on, run_on, two_seasons,
  village_seasons_with_needs, with_tool,
}
import ../samples { SmallInUse, SmallPlan }

with scenarios

test "the table in use and its margin are shown under the limit" {
  (margin, options, shown) = each(
    ("", "", "0%"),
    ("margin 1/8", "", "12.50%"),
    ("margin 0.001%", "", "<0.01%"),
    ("", "--exact", "0"),
    ("margin 12.5%", "--exact", "1/8"),
  )
  with_tool(() => {
    expect report_on("{two_seasons}; in use STEADY; {margin}", options)
      .contains(" in each season\nIn use: steady, with a margin of {shown}\n\nShortage, ")
  })
}

test "the table in use and its margin change no odds and nothing in the ranking" (
  small: SmallPlan,
  in_use: SmallInUse,
) {
  with_tool(() => {
    without = report_on(SmallPlan { ..small, in_use: none }.text(), "--exact --levels")
    printed = report_on(SmallPlan { ..small, in_use }.text(), "--exact --levels")
    var lines = printed.lines()
    expect lines.remove(3).starts_with("In use: ")
    expect lines[..lines.size - 1] == without.lines()[..without.lines().size - 1]
  })
}

test "a table in use that breaks the limit isn't recommended, even with no gain" {
  plan = "{two_seasons}; in use greedy; margin 100%"
  with_tool(() => {
    expect report_on(plan).ends_with("\nRecommended: steady (in place of greedy)\n")
    expect report_on(plan.replace("1/6", "1/7"))
      .ends_with("\nNo table is recommended, because every one breaks the shortage limit.\n")
  })
}

const cautious_and_nudged = """
  capacity 20
  shortage limit 10%
  {village_seasons_with_needs}
  table Cautious; levels 0-9 release 8 3 1 0; levels 10-20 release 10 6 4 3
  table Nudged; levels 0-9 release 9 3 1 0; levels 10-20 release 10 6 4 3
  """

test "a gain of 0.75% isn't worth a change under a margin of 3%" {
  expected = """
    Capacity: 20 units
    Years of inflows: 10 in each season
    Shortage limit: 10.00% in each season
    In use: Cautious, with a margin of 3.00%

    {legend}
    {needs_legend}
    {prices_legend}

    Table Nudged
      From any level, years come to start at levels 0-15.
      Season   Shortage  Fields short  Village short   Empty   Spill  Turbine  Spilled  Income
      Monsoon        0%            0%             0%      0%  61.36%     9.54     4.07   61.38
      Autumn         0%            0%             0%      0%  44.97%     5.96     1.17   59.58
      Winter      0.90%            0%          0.90%  <0.01%      0%     3.97     0.00   38.15
      Spring      7.02%        <0.01%          7.02%   0.02%      0%     2.79     0.00   27.90

    Table Cautious
      From any level, years come to start at levels 0-15.
      Season   Shortage  Fields short  Village short  Empty   Spill  Turbine  Spilled  Income
      Monsoon        0%            0%             0%     0%  64.69%     9.11     4.39   59.31
      Autumn         0%            0%             0%     0%  46.51%     5.98     1.21   59.79
      Winter      0.58%            0%          0.58%     0%      0%     3.98     0.00   38.24
      Spring      5.74%        <0.01%          5.74%  0.01%      0%     2.83     0.00   28.28

    Ranking
      #  Table     Worst shortage  Income a year  Turbine a year  Spilled a year  Limit
      1  Nudged             7.02%         187.01           22.26            5.24  kept
      2  Cautious           5.74%         185.62           21.90            5.60  kept

    Recommended: Cautious (a change isn't worth it)

    """
  with_tool(() => {
    expect report_on("in use Cautious; margin 3%; {cautious_and_nudged}") == expected
  })
}

test "a gain beyond the margin brings the first table in place of the one in use" {
  plan = """
    margin 3%; {cautious_and_nudged}
    table Freer autumn; levels 0-9 release 8 3 1 0; levels 10-20 release 10 7 4 3
    in use cautious
    """
  ending = """
    Ranking
      #  Table         Worst shortage  Income a year  Turbine a year  Spilled a year  Limit
      1  Freer autumn           8.73%         193.48           22.60            4.90  kept
      2  Nudged                 7.02%         187.01           22.26            5.24  kept
      3  Cautious               5.74%         185.62           21.90            5.60  kept

    Recommended: Freer autumn (in place of Cautious)

    """
  with_tool(() => {
    printed = report_on(plan)
    expect printed.lines()[3] == "In use: Cautious, with a margin of 3.00%"
    expect printed.ends_with(ending)
  })
}

fn old_and_new_way(more_lines: Str) -> Text {
  """
    capacity 1; shortage limit 10%; {more_lines}
    season Year; inflows 6 7; irrigation 1
    table Old way; levels 0-1 release 4
    table New way; levels 0-1 release 5
    """
}

test "a gain that's exactly the margin isn't worth a change" {
  expected = """
    Capacity: 1 unit
    Years of inflows: 2 in each season
    Shortage limit: 1/10 in each season
    In use: Old way, with a margin of 1/4

    {legend}

    Table New way
      From any level, years come to start at level 1.
      Season  Shortage  Fields short  Empty  Spill  Turbine  Spilled
      Year           0             0      0    1/2        5      1/2

    Table Old way
      From any level, years come to start at level 1.
      Season  Shortage  Fields short  Empty  Spill  Turbine  Spilled
      Year           0             0      0      1        4      3/2

    Ranking
      #  Table    Worst shortage  Turbine a year  Spilled a year  Limit
      1  New way               0               5             1/2  kept
      2  Old way               0               4             3/2  kept

    Recommended: Old way (a change isn't worth it)

    """
  with_tool(() => {
    expect report_on(old_and_new_way("in use Old way; margin 1/4"), "--exact") == expected
  })
}

test "a gain that's beyond the margin by less than the rounding is worth a change" {
  with_tool(() => {
    printed = report_on(old_and_new_way("in use Old way; margin 24.999%"))
    expect printed.lines()[3] == "In use: Old way, with a margin of 25.00%"
    expect printed.ends_with("\nRecommended: New way (in place of Old way)\n")
  })
}

test "a table in use that's first is stayed with" {
  with_tool(() => {
    expect report_on(old_and_new_way("in use New way"))
      .ends_with("\nRecommended: New way (a change isn't worth it)\n")
  })
}

test "a tie in income isn't worth a change, even with no margin" {
  plan = """
    capacity 0; shortage limit 10%; in use Quiet
    season Wet; inflows 6; irrigation 0; price 0
    season Dry; inflows 2; irrigation 0; price 8.40
    table Quiet; levels 0-0 release 1 2
    table Busy; levels 0-0 release 6 2
    """
  ending = """
    Ranking
      #  Table  Worst shortage  Income a year  Turbine a year  Spilled a year  Limit
      1  Busy               0%          16.80            8.00            0.00  kept
      2  Quiet              0%          16.80            3.00            5.00  kept

    Recommended: Quiet (a change isn't worth it)

    """
  with_tool(() => {
    printed = report_on(plan)
    expect printed.lines()[3] == "In use: Quiet, with a margin of 0%"
    expect printed.ends_with(ending)
  })
}

test "if the table in use gives nothing, any gain is beyond the margin" {
  plan = """
    capacity 1; shortage limit 10%; in use Shut; margin 100%
    season Year; inflows 1 2; irrigation 0
    table Shut; levels 0-1 release 0
    table Trickle; levels 0-1 release 1
    """
  ending = """
    Ranking
      #  Table    Worst shortage  Turbine a year  Spilled a year  Limit
      1  Trickle              0%            1.00            0.50  kept
      2  Shut                 0%            0.00            1.50  kept

    Recommended: Trickle (in place of Shut)

    """
  with_tool(() => {
    printed = report_on(plan)
    expect printed.lines()[3] == "In use: Shut, with a margin of 100%"
    expect printed.ends_with(ending)
  })
}

test "an unknown table in use, or a margin without one, is refused with its line" {
  (line, message) = each(
    ("in use Older", "the plan has no table named 'Older'"),
    ("margin 5%", "a margin requires an 'in use' line"),
  )
  with_tool(() => {
    expect run_on(old_and_new_way(line)) == refusal("line 3: {message}")
  })
}
