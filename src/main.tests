// Runs the real main on a simulated machine. This file tests a whole run and the exit codes, and
// has the helpers for the tests in command/, where each subject has a file.
import server/scenarios { CommandResult, run_command, start_command }
import ./samples { with_line_ends }

with scenarios

// odds.tests works this plan's first table out by hand.
pub const two_seasons = """
  capacity 2
  shortage limit 1/6
  season wet
    inflows 1 3 3
    irrigation 0
  season dry
    inflows 0 1
    irrigation 1
  table steady
    level 0 release 0 1
    levels 1-2 release 1
  table greedy
    levels 0-2 release 2
  """

// The seasons of examples/village.plan, each with more lines of its own.
pub fn village_seasons(monsoon: Str, autumn: Str, winter: Str, spring: Str) -> Text {
  """
    season Monsoon; inflows 24 31 18 27 35 22 14 29 26 20; irrigation 2; {monsoon}
    season Autumn; inflows 9 12 7 10 13 8 5 11 9 8; irrigation 2; {autumn}
    season Winter; inflows 3 4 2 3 5 3 1 4 3 2; irrigation 3; {winter}
    season Spring; inflows 2 4 1 3 5 2 1 3 4 2; irrigation 5; {spring}
    """
}

// The seasons of examples/prices.plan.
pub const village_seasons_with_needs = village_seasons(
  monsoon: "need 3; price 10; surplus price 4.80",
  autumn: "need 3; price 10",
  winter: "need 3; price 10; surplus price 8.40",
  spring: "need 3; price 10; surplus price 8.40",
)

// The paragraph that explains a report's columns, and the lines that needs and prices add to it.
pub const legend = """
  Shortage, Fields short, Empty and Spill are long-run chances. A shortage is when
  the turbine or the fields get less than they ask for. Turbine and Spilled are
  average units of water.
  """

pub const needs_legend =
  "Village short is the chance that the village's need isn't met, a shortage too."

pub const prices_legend = "Income is what the turbine earns on average."
pub const full_legend = "{legend}\n{needs_legend}\n{prices_legend}\n\n"

pub fn with_tool(scene: fn()) {
  scenarios.run(main, autostart: false, files: [("plan", two_seasons)], scene)
}

// Runs the command on a plan in which a semicolon ends a line.
pub fn run_on(plan: Str, options: Str = "") -> CommandResult {
  run_command("- {options}", input: with_line_ends(plan))
}

pub fn report_on(plan: Str, options: Str = "") -> Text {
  result = run_on(plan, options)
  expect result.exit_code == 0 and result.stderr == ""
  result.stdout
}

// How the command ends if a plan has a mistake. It prints no report.
pub fn refusal(message: Str) -> CommandResult {
  CommandResult { exit_code: 1, stderr: "release-odds: {message}\n" }
}

// Only this module's tests try the claims on `main`, so it needs a run that succeeds.
test "a whole report" {
  expected = """
    Capacity: 2 units
    Years of inflows: 3 in wet, 2 in dry
    Shortage limit: 16.67% in each season

    {legend}

    Table steady
      From any level, years come to start at levels 0-1.
      Season  Shortage  Fields short   Empty   Spill  Turbine  Spilled
      wet           0%            0%      0%  66.67%     0.33     0.67
      dry       16.67%            0%  66.67%      0%     0.83     0.00

    Table greedy
      From any level, years come to start at level 0.
      Season  Shortage  Fields short   Empty  Spill  Turbine  Spilled
      wet       33.33%            0%  33.33%     0%     1.67     0.00  over the limit
      dry         100%        16.67%    100%     0%     0.33     0.00  over the limit

    Ranking
      #  Table   Worst shortage  Turbine a year  Spilled a year  Limit
      1  steady          16.67%            1.17            0.67  kept
      2  greedy            100%            2.00            0.00  broken

    Recommended: steady

    """
  with_tool(() => {
    expect run_command("plan") == CommandResult { stdout: expected }
  })
}

test "each failure has its message and exit code, and prints no report" {
  with_tool(() => {
    expect run_on("\nseason") == refusal("line 2: expected 'season NAME'")
    expect run_on("") == refusal("the plan has no 'capacity' line")
    scenarios.write_file("binary", [0xff, 0xfe])
    expect run_command("binary") == refusal("the plan isn't UTF-8 text")
    expect run_command("missing.plan") == CommandResult {
      exit_code: 2,
      stderr: "release-odds: \"missing.plan\": no such file or folder\n",
    }

    expect run_command("").exit_code == 2
  })
}

test "a reader that goes away ends the tool with 141" {
  with_tool(() => {
    process = start_command("plan")
    process.close_output()
    expect process.wait_for_exit(1m) == 141
  })
}
