// These tests run the real main on a simulated machine.
import server/scenarios { CommandResult, run_command, start_command }

// odds.tests works this plan's first table out by hand.
const two_seasons = """
  capacity 2
  shortage limit 1/6
  season wet
    inflows 1 3 3
    irrigation 0
  season dry
    inflows 0 1
    irrigation 1
  table steady
    level 0 release 0 1
    levels 1-2 release 1
  table greedy
    levels 0-2 release 2
  """

fn with_tool(scene: fn()) {
  scenarios.run(main, autostart: false, files: [("plan", two_seasons)], scene)
}

// The report on a plan in which a semicolon ends a line.
fn report_on(plan: Str, options: Str = "") -> Text {
  result = run_command("- {options}", input: plan.replace(";", "\n"))
  expect result.exit_code == 0 and result.stderr == ""
  result.stdout
}

test "a whole report" with scenarios {
  expected = """
    Capacity: 2 units
    Shortage limit: 16.67% in each season

    Shortage, Fields short, Empty and Spill are long-run chances. A shortage is when
    the turbine or the fields get less than they ask for. Turbine and Spilled are
    average units of water.

    Table steady
      From any level, years come to start at levels 0-1.
      Season  Shortage  Fields short   Empty   Spill  Turbine  Spilled
      wet           0%            0%      0%  66.67%     0.33     0.67
      dry       16.67%            0%  66.67%      0%     0.83     0.00

    Table greedy
      From any level, years come to start at level 0.
      Season  Shortage  Fields short   Empty  Spill  Turbine  Spilled
      wet       33.33%            0%  33.33%     0%     1.67     0.00  over the limit
      dry         100%        16.67%    100%     0%     0.33     0.00  over the limit

    Ranking
      #  Table   Worst shortage  Turbine a year  Spilled a year  Limit
      1  steady          16.67%            1.17            0.67  kept
      2  greedy            100%            2.00            0.00  broken

    Recommended: steady

    """
  with_tool(() => {
    expect run_command("plan") == CommandResult { stdout: expected }
  })
}

test "--exact prints fractions, and --levels prints the settled pattern" with scenarios {
  tables = """
    Table steady
      From any level, years come to start at levels 0-1.
      Season  Shortage  Fields short  Empty  Spill  Turbine  Spilled
      wet            0             0      0    2/3      1/3      2/3
      dry          1/6             0    2/3      0      5/6        0

      The chance that each season starts at each level:
      Level  wet  dry
          0  2/3    0
          1  1/3  1/3
          2    0  2/3

    Table greedy
      From any level, years come to start at level 0.
      Season  Shortage  Fields short  Empty  Spill  Turbine  Spilled
      wet          1/3             0    1/3      0      5/3        0  over the limit
      dry            1           1/6      1      0      1/3        0  over the limit

      The chance that each season starts at each level:
      Level  wet  dry
          0    1  1/3
          1    0  2/3

    Ranking
      #  Table   Worst shortage  Turbine a year  Spilled a year  Limit
      1  steady             1/6             7/6             2/3  kept
      2  greedy               1               2               0  broken
    """
  with_tool(() => {
    expect report_on(two_seasons, "--exact --levels").contains(tables)
    expect report_on(two_seasons, "--levels").contains("\n      1  33.33%  33.33%\n")
  })
}

test "a limit that's missed by less than the rounding is still broken" with scenarios {
  with_tool(() => {
    expect report_on(two_seasons.replace("1/6", "16.666666666666666666666666%"))
      .ends_with("\nNo table is recommended, because every one breaks the shortage limit.\n")
  })
}

test "the report says when the pattern depends on the starting level" with scenarios {
  plan = """
    capacity 4; shortage limit 5%; season all; inflows 1 3; irrigation 0
    table trap; levels 0-1 release 4; level 2 release 2; levels 3-4 release 0
    """
  expected = """
    Table trap
      The long-run pattern depends on the starting level. There are 2 patterns.

      Pattern 1 is reached from levels 0-1, and sometimes from level 2.
      Years come to start at level 0.
      Season  Shortage  Fields short  Empty  Spill  Turbine  Spilled
      all         100%            0%   100%     0%     2.00     0.00  over the limit

      Pattern 2 is reached from levels 3-4, and sometimes from level 2.
      Years come to start at level 4.
      Season  Shortage  Fields short  Empty  Spill  Turbine  Spilled
      all           0%            0%     0%   100%     0.00     2.00

    Ranking
      #  Table  Worst shortage  Turbine a year  Spilled a year  Limit
      1  trap             100%            0.00            2.00  broken  depends on the starting level (worst shown)

    No table is recommended, because every one breaks the shortage limit.

    """
  with_tool(() => { expect report_on(plan).ends_with(expected) })
}

test "the report says when the level goes round a cycle" with scenarios {
  plan = """
    capacity 1; shortage limit 5%; season all; inflows 1; irrigation 0
    table flip; level 0 release 0; level 1 release 2
    """
  expected = """
    Table flip
      From any level, years come to start at levels 0-1.
      The level follows a 2-year cycle, whose timing depends on the starting level.
      These odds are averages over the cycle.
      Season  Shortage  Fields short   Empty  Spill  Turbine  Spilled
      all           0%            0%  50.00%     0%     1.00     0.00
    """
  with_tool(() => { expect report_on(plan).contains(expected) })
}

test "each failure has its message and exit code, and prints no report" with scenarios {
  with_tool(() => {
    expect run_command("-", input: "\nseason")
      == CommandResult { exit_code: 1, stderr: "release-odds: line 2: expected 'season NAME'\n" }
    expect run_command("-", input: "")
      == CommandResult { exit_code: 1, stderr: "release-odds: the plan has no 'capacity' line\n" }
    scenarios.write_file("binary", [0xff, 0xfe])
    expect run_command("binary")
      == CommandResult { exit_code: 1, stderr: "release-odds: the plan isn't UTF-8 text\n" }
    expect run_command("x")
      == CommandResult { exit_code: 2, stderr: "release-odds: \"x\": no such file or folder\n" }
    expect run_command("").exit_code == 2
  })
}

fn always_full(capacity: Int) -> Text {
  "capacity {capacity}\nshortage limit 0%\nseason a\ninflows 1\nirrigation 0\n"
    + "table t\nlevels 0-{capacity} release 0"
}

test "a large capacity brings a warning, and one that can't be searched is refused" with scenarios {
  with_tool(() => {
    expect report_on(always_full(2000)).ends_with("Recommended: t\n")

    large = run_command("-", input: always_full(2001))
    expect large.exit_code == 0 and large.stdout.ends_with("Recommended: t\n")
    expect large.stderr
      == "release-odds: this many levels may take a lot of time and memory; "
        + "try a larger unit of water\n"

    for capacity in [1 << 30, 1_000_000_000_000_000_000] {
      expect run_command("-", input: always_full(capacity)) == CommandResult {
        exit_code: 1,
        stderr: "release-odds: there are too many levels to work through; "
          + "try a larger unit of water\n",
      }
    }
  })
}

test "a reader that goes away ends the tool with 141" with scenarios {
  with_tool(() => {
    process = start_command("plan")
    process.close_output()
    expect process.wait_for_exit(1m) == 141
  })
}
