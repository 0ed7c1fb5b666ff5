// These tests run the real main on a simulated machine.
import server/scenarios { CommandResult, run_command, start_command }
import ./model
import ./samples { SmallInUse, SmallPlan, with_line_ends }

// odds.tests works this plan's first table out by hand.
pub const two_seasons = """
  capacity 2
  shortage limit 1/6
  season wet
    inflows 1 3 3
    irrigation 0
  season dry
    inflows 0 1
    irrigation 1
  table steady
    level 0 release 0 1
    levels 1-2 release 1
  table greedy
    levels 0-2 release 2
  """

// The seasons of examples/village.plan, each with more lines of its own.
pub fn village_seasons(monsoon: Str, autumn: Str, winter: Str, spring: Str) -> Text {
  """
    season Monsoon; inflows 24 31 18 27 35 22 14 29 26 20; irrigation 2; {monsoon}
    season Autumn; inflows 9 12 7 10 13 8 5 11 9 8; irrigation 2; {autumn}
    season Winter; inflows 3 4 2 3 5 3 1 4 3 2; irrigation 3; {winter}
    season Spring; inflows 2 4 1 3 5 2 1 3 4 2; irrigation 5; {spring}
    """
}

// The seasons of examples/prices.plan.
pub const village_seasons_with_needs = village_seasons(
  monsoon: "need 3; price 10; surplus price 4.80",
  autumn: "need 3; price 10",
  winter: "need 3; price 10; surplus price 8.40",
  spring: "need 3; price 10; surplus price 8.40",
)

// The paragraph that explains a report's columns, and the lines that needs and prices add to it.
pub const legend = """
  Shortage, Fields short, Empty and Spill are long-run chances. A shortage is when
  the turbine or the fields get less than they ask for. Turbine and Spilled are
  average units of water.
  """

pub const needs_legend =
  "Village short is the chance that the village's need isn't met, a shortage too."

pub const prices_legend = "Income is what the turbine earns on average."
pub const full_legend = "{legend}\n{needs_legend}\n{prices_legend}\n\n"

pub fn with_tool(scene: fn()) {
  scenarios.run(main, autostart: false, files: [("plan", two_seasons)], scene)
}

// Runs the command on a plan in which a semicolon ends a line.
pub fn run_on(plan: Str, options: Str = "") -> CommandResult {
  run_command("- {options}", input: with_line_ends(plan))
}

pub fn report_on(plan: Str, options: Str = "") -> Text {
  result = run_on(plan, options)
  expect result.exit_code == 0 and result.stderr == ""
  result.stdout
}

// How the command ends if a plan has a mistake. It prints no report.
pub fn refusal(message: Str) -> CommandResult {
  CommandResult { exit_code: 1, stderr: "release-odds: {message}\n" }
}

test "a whole report" with scenarios {
  expected = """
    Capacity: 2 units
    Years of inflows: 3 in wet, 2 in dry
    Shortage limit: 16.67% in each season

    {legend}

    Table steady
      From any level, years come to start at levels 0-1.
      Season  Shortage  Fields short   Empty   Spill  Turbine  Spilled
      wet           0%            0%      0%  66.67%     0.33     0.67
      dry       16.67%            0%  66.67%      0%     0.83     0.00

    Table greedy
      From any level, years come to start at level 0.
      Season  Shortage  Fields short   Empty  Spill  Turbine  Spilled
      wet       33.33%            0%  33.33%     0%     1.67     0.00  over the limit
      dry         100%        16.67%    100%     0%     0.33     0.00  over the limit

    Ranking
      #  Table   Worst shortage  Turbine a year  Spilled a year  Limit
      1  steady          16.67%            1.17            0.67  kept
      2  greedy            100%            2.00            0.00  broken

    Recommended: steady

    """
  with_tool(() => {
    expect run_command("plan") == CommandResult { stdout: expected }
  })
}

test "--exact prints fractions, and --levels prints the settled pattern" with scenarios {
  tables = """
    Table steady
      From any level, years come to start at levels 0-1.
      Season  Shortage  Fields short  Empty  Spill  Turbine  Spilled
      wet            0             0      0    2/3      1/3      2/3
      dry          1/6             0    2/3      0      5/6        0

      The chance that each season starts at each level:
      Level  wet  dry
          0  2/3    0
          1  1/3  1/3
          2    0  2/3

    Table greedy
      From any level, years come to start at level 0.
      Season  Shortage  Fields short  Empty  Spill  Turbine  Spilled
      wet          1/3             0    1/3      0      5/3        0  over the limit
      dry            1           1/6      1      0      1/3        0  over the limit

      The chance that each season starts at each level:
      Level  wet  dry
          0    1  1/3
          1    0  2/3

    Ranking
      #  Table   Worst shortage  Turbine a year  Spilled a year  Limit
      1  steady             1/6             7/6             2/3  kept
      2  greedy               1               2               0  broken
    """
  with_tool(() => {
    expect report_on(two_seasons, "--exact --levels").contains(tables)
    expect report_on(two_seasons, "--levels").contains("\n      1  33.33%  33.33%\n")
  })
}

test "a limit that's missed by less than the rounding is still broken" with scenarios {
  with_tool(() => {
    expect report_on(two_seasons.replace("1/6", "16.666666666666666666666666%"))
      .ends_with("\nNo table is recommended, because every one breaks the shortage limit.\n")
  })
}

// A row of the ranking, as --exact prints it. Each figure is a numerator and a denominator.
data PrintedRow { table: Int, figures: List<(Int, Int)>, is_kept: Bool, has_warning: Bool }

fn whole_number(digits: Str) -> Int { digits.to_int() else panic("these plans are small") }

fn printed_ranking(printed: Str) -> List<PrintedRow> {
  (_, ranking_and_after) = printed.cut_text("\nRanking\n")
  (grid, _) = (ranking_and_after else panic("there's a ranking")).cut_text("\n\n")
  grid.lines()[1..].map(line => {
    words = line.words().list()
    verdict = words.find_where(word => word is "kept" | "broken") else panic("a row has a verdict")
    PrintedRow {
      table: whole_number(words[1].trim_prefix("t")),
      figures: words[2..verdict].map(word => {
        (above, below) = word.cut('/')
        (whole_number(above), whole_number(below else "1"))
      }),
      is_kept: words[verdict] == "kept",
      has_warning: line.contains("depends on the starting level"),
    }
  })
}

// Positive if `a` is the greater.
fn difference(a: (Int, Int), b: (Int, Int)) -> i128 { i128(a.0) * b.1 - i128(b.0) * a.1 }

fn is_rightly_above(upper: PrintedRow, lower: PrintedRow) -> Bool {
  if upper.is_kept != lower.is_kept { return upper.is_kept }
  less_shortage = difference(lower.figures[0], upper.figures[0])

  // The second figure is the income if there are prices, and otherwise the turbine water.
  more_benefit = difference(upper.figures[1], lower.figures[1])
  last = upper.figures.size - 1
  less_spill = difference(lower.figures[last], upper.figures[last])
  leads = if upper.is_kept {
    [more_benefit, less_shortage, less_spill]
  } else {
    [less_shortage, more_benefit, less_spill]
  }

  if leads.first_where(lead => lead != 0) is some(lead) { return lead > 0 }
  upper.table < lower.table
}

// The last line, worked out from the printed ranking.
fn advice_on(rows: [PrintedRow], in_use: SmallInUse?) -> Text {
  first = rows[0]
  if not first.is_kept {
    return "No table is recommended, because every one breaks the shortage limit."
  }

  given = in_use else return "Recommended: t{first.table}"
  own = rows.first_where(row => row.table == given.table % rows.size) else panic("each has a row")

  // Both of these are over the product of the two figures' denominators.
  gain = difference(first.figures[1], own.figures[1])
  own_figure = i128(own.figures[1].0) * first.figures[1].1
  if own.is_kept and gain * 6 <= own_figure * (given.margin_sixths else 0) {
    "Recommended: t{own.table} (a change isn't worth it)"
  } else {
    "Recommended: t{first.table} (in place of t{own.table})"
  }
}

test "the printed ranking, warnings and advice match a model" (small: SmallPlan) with scenarios {
  with_tool(() => {
    printed = report_on(small.text(), "--exact")
    rows = printed_ranking(printed)
    expect rows.map(row => row.table).sorted() == List.filled_by(small.plan().tables.size, n => n)

    for index, row in rows {
      figures = row.figures.map(((above, below)) => F64(above) / F64(below))
      expect model.are_close(figures, model.worst_figures(small, row.table))
      expect row.is_kept == (difference(row.figures[0], (small.limit_sixths, 6)) <= 0)
      expect row.has_warning == model.depends_on_start(small, row.table)
      expect row.has_warning
        == printed.contains("Table t{row.table}\n  The long-run pattern depends on the starting")
      if index > 0 { expect is_rightly_above(rows[index - 1], row) }
    }

    expect printed.lines().last() == advice_on(rows, small.in_use)
  })
}

test "each failure has its message and exit code, and prints no report" with scenarios {
  with_tool(() => {
    expect run_on("\nseason") == refusal("line 2: expected 'season NAME'")
    expect run_on("") == refusal("the plan has no 'capacity' line")
    scenarios.write_file("binary", [0xff, 0xfe])
    expect run_command("binary") == refusal("the plan isn't UTF-8 text")
    expect run_command("x")
      == CommandResult { exit_code: 2, stderr: "release-odds: \"x\": no such file or folder\n" }
    expect run_command("").exit_code == 2
  })
}

test "a reader that goes away ends the tool with 141" with scenarios {
  with_tool(() => {
    process = start_command("plan")
    process.close_output()
    expect process.wait_for_exit(1m) == 141
  })
}
