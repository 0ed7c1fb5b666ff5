// These tests run the real main on a simulated machine.
import server/scenarios { CommandResult, run_command, start_command }
import ./model
import ./samples { SmallInUse, SmallPlan, with_line_ends }

// odds.tests works this plan's first table out by hand.
pub const two_seasons = """
  capacity 2
  shortage limit 1/6
  season wet
    inflows 1 3 3
    irrigation 0
  season dry
    inflows 0 1
    irrigation 1
  table steady
    level 0 release 0 1
    levels 1-2 release 1
  table greedy
    levels 0-2 release 2
  """

// The seasons of examples/village.plan, each with more lines of its own.
pub fn village_seasons(monsoon: Str, autumn: Str, winter: Str, spring: Str) -> Text {
  """
    season Monsoon; inflows 24 31 18 27 35 22 14 29 26 20; irrigation 2; {monsoon}
    season Autumn; inflows 9 12 7 10 13 8 5 11 9 8; irrigation 2; {autumn}
    season Winter; inflows 3 4 2 3 5 3 1 4 3 2; irrigation 3; {winter}
    season Spring; inflows 2 4 1 3 5 2 1 3 4 2; irrigation 5; {spring}
    """
}

// The seasons of examples/prices.plan.
pub const village_seasons_with_needs = village_seasons(
  monsoon: "need 3; price 10; surplus price 4.80",
  autumn: "need 3; price 10",
  winter: "need 3; price 10; surplus price 8.40",
  spring: "need 3; price 10; surplus price 8.40",
)

// The paragraph that explains a report's columns, and the lines that needs and prices add to it.
pub const legend = """
  Shortage, Fields short, Empty and Spill are long-run chances. A shortage is when
  the turbine or the fields get less than they ask for. Turbine and Spilled are
  average units of water.
  """

pub const needs_legend =
  "Village short is the chance that the village's need isn't met, a shortage too."

pub const prices_legend = "Income is what the turbine earns on average."
pub const full_legend = "{legend}\n{needs_legend}\n{prices_legend}\n\n"

pub fn with_tool(scene: fn()) {
  scenarios.run(main, autostart: false, files: [("plan", two_seasons)], scene)
}

// Runs the command on a plan in which a semicolon ends a line.
pub fn run_on(plan: Str, options: Str = "") -> CommandResult {
  run_command("- {options}", input: with_line_ends(plan))
}

pub fn report_on(plan: Str, options: Str = "") -> Text {
  result = run_on(plan, options)
  expect result.exit_code == 0 and result.stderr == ""
  result.stdout
}

// How the command ends if a plan has a mistake. It prints no report.
pub fn refusal(message: Str) -> CommandResult {
  CommandResult { exit_code: 1, stderr: "release-odds: {message}\n" }
}

test "a whole report" with scenarios {
  expected = """
    Capacity: 2 units
    Years of inflows: 3 in wet, 2 in dry
    Shortage limit: 16.67% in each season

    {legend}

    Table steady
      From any level, years come to start at levels 0-1.
      Season  Shortage  Fields short   Empty   Spill  Turbine  Spilled
      wet           0%            0%      0%  66.67%     0.33     0.67
      dry       16.67%            0%  66.67%      0%     0.83     0.00

    Table greedy
      From any level, years come to start at level 0.
      Season  Shortage  Fields short   Empty  Spill  Turbine  Spilled
      wet       33.33%            0%  33.33%     0%     1.67     0.00  over the limit
      dry         100%        16.67%    100%     0%     0.33     0.00  over the limit

    Ranking
      #  Table   Worst shortage  Turbine a year  Spilled a year  Limit
      1  steady          16.67%            1.17            0.67  kept
      2  greedy            100%            2.00            0.00  broken

    Recommended: steady

    """
  with_tool(() => {
    expect run_command("plan") == CommandResult { stdout: expected }
  })
}

test "--exact prints fractions, and --levels prints the settled pattern" with scenarios {
  tables = """
    Table steady
      From any level, years come to start at levels 0-1.
      Season  Shortage  Fields short  Empty  Spill  Turbine  Spilled
      wet            0             0      0    2/3      1/3      2/3
      dry          1/6             0    2/3      0      5/6        0

      The chance that each season starts at each level:
      Level  wet  dry
          0  2/3    0
          1  1/3  1/3
          2    0  2/3

    Table greedy
      From any level, years come to start at level 0.
      Season  Shortage  Fields short  Empty  Spill  Turbine  Spilled
      wet          1/3             0    1/3      0      5/3        0  over the limit
      dry            1           1/6      1      0      1/3        0  over the limit

      The chance that each season starts at each level:
      Level  wet  dry
          0    1  1/3
          1    0  2/3

    Ranking
      #  Table   Worst shortage  Turbine a year  Spilled a year  Limit
      1  steady             1/6             7/6             2/3  kept
      2  greedy               1               2               0  broken
    """
  with_tool(() => {
    expect report_on(two_seasons, "--exact --levels").contains(tables)
    expect report_on(two_seasons, "--levels").contains("\n      1  33.33%  33.33%\n")
  })
}

test "a limit that's missed by less than the rounding is still broken" with scenarios {
  with_tool(() => {
    expect report_on(two_seasons.replace("1/6", "16.666666666666666666666666%"))
      .ends_with("\nNo table is recommended, because every one breaks the shortage limit.\n")
  })
}

// A row of the ranking, as --exact prints it. Each figure is a numerator and a denominator.
data PrintedRow { table: Int, figures: List<(Int, Int)>, is_kept: Bool, has_warning: Bool }

fn whole_number(digits: Str) -> Int { digits.to_int() else panic("these plans are small") }

fn printed_ranking(printed: Str) -> List<PrintedRow> {
  (_, ranking_and_after) = printed.cut_text("\nRanking\n")
  (grid, _) = (ranking_and_after else panic("there's a ranking")).cut_text("\n\n")
  grid.lines()[1..].map(line => {
    words = line.words().list()
    verdict = words.find_where(word => word is "kept" | "broken") else panic("a row has a verdict")
    PrintedRow {
      table: whole_number(words[1].trim_prefix("t")),
      figures: words[2..verdict].map(word => {
        (above, below) = word.cut('/')
        (whole_number(above), whole_number(below else "1"))
      }),
      is_kept: words[verdict] == "kept",
      has_warning: line.contains("depends on the starting level"),
    }
  })
}

// Positive if `a` is the greater.
fn difference(a: (Int, Int), b: (Int, Int)) -> i128 { i128(a.0) * b.1 - i128(b.0) * a.1 }

fn is_rightly_above(upper: PrintedRow, lower: PrintedRow) -> Bool {
  if upper.is_kept != lower.is_kept { return upper.is_kept }
  less_shortage = difference(lower.figures[0], upper.figures[0])

  // The second figure is the income if there are prices, and otherwise the turbine water.
  more_benefit = difference(upper.figures[1], lower.figures[1])
  last = upper.figures.size - 1
  less_spill = difference(lower.figures[last], upper.figures[last])
  leads = if upper.is_kept {
    [more_benefit, less_shortage, less_spill]
  } else {
    [less_shortage, more_benefit, less_spill]
  }

  if leads.first_where(lead => lead != 0) is some(lead) { return lead > 0 }
  upper.table < lower.table
}

// The last line, worked out from the printed ranking.
fn advice_on(rows: [PrintedRow], in_use: SmallInUse?) -> Text {
  first = rows[0]
  if not first.is_kept {
    return "No table is recommended, because every one breaks the shortage limit."
  }

  given = in_use else return "Recommended: t{first.table}"
  own = rows.first_where(row => row.table == given.table % rows.size) else panic("each has a row")

  // Both of these are over the product of the two figures' denominators.
  gain = difference(first.figures[1], own.figures[1])
  own_figure = i128(own.figures[1].0) * first.figures[1].1
  if own.is_kept and gain * 6 <= own_figure * (given.margin_sixths else 0) {
    "Recommended: t{own.table} (a change isn't worth it)"
  } else {
    "Recommended: t{first.table} (in place of t{own.table})"
  }
}

test "the printed ranking, warnings and advice match a model" (small: SmallPlan) with scenarios {
  with_tool(() => {
    printed = report_on(small.text(), "--exact")
    rows = printed_ranking(printed)
    expect rows.map(row => row.table).sorted() == List.filled_by(small.plan().tables.size, n => n)

    for index, row in rows {
      figures = row.figures.map(((above, below)) => F64(above) / F64(below))
      expect model.are_close(figures, model.worst_figures(small, row.table))
      expect row.is_kept == (difference(row.figures[0], (small.limit_sixths, 6)) <= 0)
      expect row.has_warning == model.depends_on_start(small, row.table)
      expect row.has_warning
        == printed.contains("Table t{row.table}\n  The long-run pattern depends on the starting")
      if index > 0 { expect is_rightly_above(rows[index - 1], row) }
    }

    expect printed.lines().last() == advice_on(rows, small.in_use)
  })
}

test "inflows after a comment that ends in a bare carriage return aren't lost" with scenarios {
  plan = "capacity 0\nshortage limit 10%\nseason a\ninflows 2 2  # wet years\rinflows 0 0\n"
    + "irrigation 0\ntable t\nlevel 0 release 2\n"
  with_tool(() => {
    advice = "save the plan with LF or CR LF line endings"
    expect run_on(plan) == refusal("line 4: this line has an unusual line break in it; {advice}")
  })
}

// With all four years counted, this table is short half the time.
const two_dry_years = """
  capacity 2
  shortage limit 10%
  season Dry
    inflows 2 2 0 0
    irrigation 1
  table Steady
    levels 0-2 release 1
  """

test "a # in a spreadsheet's row or in a name is refused" with scenarios {
  (from, to, line, word) = each(
    ("2 2 0 0", "2 2 #N/A 0 0", 4, "#N/A"),
    ("2 2 0 0", "2 2 #DIV/0! 0 0", 4, "#DIV/0!"),
    ("2 2 0 0", "2 2 ### 0 0", 4, "###"),
    ("2 2 0 0", "2 2 0# 0 # four years", 4, "0#"),
    ("Steady", "Option #2", 6, "#2"),
    ("Steady", "C#", 6, "C#"),
    ("capacity 2", "capacity 2 #units", 1, "#units"),
  )
  with_tool(() => {
    advice = "to make the rest of a line a comment, put a space on each side of the '#'"
    expect run_on(two_dry_years.replace(from, to))
      == refusal("line {line}: '{word}' has a '#' outside a comment; {advice}")
  })
}

test "comments leave the report as it is" with scenarios {
  commented = """
    #### A small scheme
    capacity 2 #
    shortage limit 10%\t#\tagreed in May
    season Dry # the #1 worry
      inflows 2 2 0 0 # 2019 was #N/A
      #inflows 9 9
      irrigation 1
    table Steady # 2
      levels 0-2 release 1
    """
  ending = """
    Table Steady
      From any level, years come to start at level 0.
      Season  Shortage  Fields short  Empty  Spill  Turbine  Spilled
      Dry       50.00%        50.00%   100%     0%     0.50     0.00  over the limit

    Ranking
      #  Table   Worst shortage  Turbine a year  Spilled a year  Limit
      1  Steady          50.00%            0.50            0.00  broken

    No table is recommended, because every one breaks the shortage limit.

    """
  with_tool(() => {
    expect report_on(commented) == report_on(two_dry_years)
    expect report_on(commented).ends_with(ending)
  })
}

test "each failure has its message and exit code, and prints no report" with scenarios {
  with_tool(() => {
    expect run_on("\nseason") == refusal("line 2: expected 'season NAME'")
    expect run_on("") == refusal("the plan has no 'capacity' line")
    scenarios.write_file("binary", [0xff, 0xfe])
    expect run_command("binary") == refusal("the plan isn't UTF-8 text")
    expect run_command("x")
      == CommandResult { exit_code: 2, stderr: "release-odds: \"x\": no such file or folder\n" }
    expect run_command("").exit_code == 2
  })
}

test "a reader that goes away ends the tool with 141" with scenarios {
  with_tool(() => {
    process = start_command("plan")
    process.close_output()
    expect process.wait_for_exit(1m) == 141
  })
}

test "the report shows a record that was pasted twice, split or cut short" with scenarios {
  plan = """
    capacity 2; shortage limit 10%
    season Monsoon; inflows 2 2 2 2 2; inflows 2 2 2 2 2; inflows 0; irrigation 0
    season Autumn; inflows 1 200 1 050; irrigation 0
    season Late winter; inflows 2 2 # 0 0; irrigation 1
    table T; levels 0-2 release 2 1 1
    """
  expected = """
    Capacity: 2 units
    Years of inflows: 11 in Monsoon, 4 in Autumn, 2 in Late winter
    Shortage limit: 10.00% in each season

    {legend}

    Table T
      From any level, years come to start at levels 0, 2.
      Season       Shortage  Fields short   Empty   Spill  Turbine  Spilled
      Monsoon         0.76%            0%  16.67%      0%     1.98     0.00
      Autumn             0%            0%   8.33%  50.00%     1.00    61.83
      Late winter        0%            0%   8.33%      0%     1.00     0.00

    Ranking
      #  Table  Worst shortage  Turbine a year  Spilled a year  Limit
      1  T               0.76%            3.98           61.83  kept

    Recommended: T

    """
  with_tool(() => { expect report_on(plan) == expected })
}

// How many years are on each of a season's lines of inflows.
data TypedRecord { first_line: LineLength, more_lines: [LineLength?; 2] }
type LineLength = one | two | thousand

fn TypedRecord.line_lengths(self) -> List<Int> {
  ([@first_line] + @more_lines.filter_map(length => length)).map(length => match length {
    :one => 1
    :two => 2
    :thousand => 1000
  })
}

test "the report has each season's number of years, however they were typed" (
  first: TypedRecord,
  more: [TypedRecord?; 3],
  is_exact: Bool,
) with scenarios {
  var plan = "capacity 0; shortage limit 0%; table t; level 0 release 0"
  var counts = List<Int>(), listed = List<Text>()
  for index, record in [first] + more.filter_map(record => record) {
    name = "month {9 - index}"  // so that the year's order isn't that of the names
    plan.add("; season {name}; irrigation 0")
    for length in record.line_lengths() { plan.add("; inflows{" 7".repeat(length)} # 0 0") }
    counts.push(record.line_lengths().sum())
    listed.push("{counts[index]} in {name}")
  }

  shown = if Set.of(counts).size == 1 { "{counts[0]} in each season" } else { listed.join(", ") }
  with_tool(() => {
    expect report_on(plan, if is_exact { "--exact" } else { "" })
      .starts_with("Capacity: 0 units\nYears of inflows: {shown}\nShortage limit: ")
  })
}

test "a Nepali name is the same however its vowel signs and spaces were typed" with scenarios {
  plan = """
    capacity 0; shortage limit 10%; in use छ\u{93e}\u{947}ट\u{93e}\u{947}\u{2800}2
    season Year; inflows 2; irrigation 0
    table छोटो 2; levels 0 release 2
    table लामो; levels 0 release 1
    """
  ending = """
    Ranking
      #  Table   Worst shortage  Turbine a year  Spilled a year  Limit
      1  छोटो 2              0%            2.00            0.00  kept
      2  लामो                0%            1.00            1.00  kept

    Recommended: छोटो 2 (a change isn't worth it)

    """
  with_tool(() => {
    printed = report_on(plan)
    expect printed.lines()[3] == "In use: छोटो 2, with a margin of 0%"
    expect printed.ends_with(ending)
  })
}

test "a Nepali name that reads like an earlier one, or a blank cell, is refused" with scenarios {
  (paush, short) = ("प\u{93e}\u{948}ष", "छ\u{93e}\u{947}टो")
  (lines, message) = each(
    ("season {paush}; inflows 1; irrigation 0", "the name '{paush}' is used twice"),
    ("table {short}; levels 0 release 9", "the name '{short}' is used twice"),
    ("table \u{2800}; levels 0 release 9", "the name is blank"),
  )
  plan = "capacity 0; shortage limit 10%; season पौष; inflows 2; irrigation 0; "
    + "table छोटो; levels 0 release 1; {lines}"
  with_tool(() => { expect run_on(plan) == refusal("line 8: {message}") })
}
