// How a plan's text is read: its line ends, comments, names and mistakes.
import server/scenarios { CommandResult, run_command }
import ../main { legend, refusal, report_on, run_on, with_tool }

with scenarios

test "a file from Windows is read, with tabs, and with its parts in any order" {
  plan = "\u{feff}capacity\t2\r\nshortage limit 1/6\r\n"
    + "table Steady\r\nlevels 1-2 release 1\r\nlevel 0 release 0 1\r\n"
    + "season Wet\r\ninflows 1\r\nirrigation 0\r\ninflows\t3 3\r\n"
    + "season Dry\r\nirrigation 1\r\ninflows 0 1\r\n"
  expected = """
    Capacity: 2 units
    Years of inflows: 3 in Wet, 2 in Dry
    Shortage limit: 1/6 in each season

    {legend}

    Table Steady
      From any level, years come to start at levels 0-1.
      Season  Shortage  Fields short  Empty  Spill  Turbine  Spilled
      Wet            0             0      0    2/3      1/3      2/3
      Dry          1/6             0    2/3      0      5/6        0

      The chance that each season starts at each level:
      Level  Wet  Dry
          0  2/3    0
          1  1/3  1/3
          2    0  2/3

    Ranking
      #  Table   Worst shortage  Turbine a year  Spilled a year  Limit
      1  Steady             1/6             7/6             2/3  kept

    Recommended: Steady

    """
  with_tool(() => {
    scenarios.write_file("a.plan", plan)
    expect run_command("--exact --levels a.plan") == CommandResult { stdout: expected }
  })
}

test "inflows after a comment that ends in a bare carriage return aren't lost" {
  plan = "capacity 0\nshortage limit 10%\nseason a\ninflows 2 2  # wet years\rinflows 0 0\n"
    + "irrigation 0\ntable t\nlevel 0 release 2\n"
  with_tool(() => {
    advice = "save the plan with LF or CR LF line endings"
    expect run_on(plan) == refusal("line 4: this line has an unusual line break in it; {advice}")
  })
}

// With all four years counted, this table is short half the time.
const two_dry_years = """
  capacity 2
  shortage limit 10%
  season Dry
    inflows 2 2 0 0
    irrigation 1
  table Steady
    levels 0-2 release 1
  """

test "a # in a spreadsheet's row or in a name is refused" {
  (from, to, line, word) = each(
    ("2 2 0 0", "2 2 #N/A 0 0", 4, "#N/A"),
    ("2 2 0 0", "2 2 #DIV/0! 0 0", 4, "#DIV/0!"),
    ("2 2 0 0", "2 2 ### 0 0", 4, "###"),
    ("2 2 0 0", "2 2 0# 0 # four years", 4, "0#"),
    ("Steady", "Option #2", 6, "#2"),
    ("Steady", "C#", 6, "C#"),
    ("capacity 2", "capacity 2 #units", 1, "#units"),
  )
  with_tool(() => {
    advice = "to make the rest of a line a comment, put a space on each side of the '#'"
    expect run_on(two_dry_years.replace(from, to))
      == refusal("line {line}: '{word}' has a '#' outside a comment; {advice}")
  })
}

test "comments leave the report as it is" {
  commented = """
    #### A small scheme
    capacity 2 #
    shortage limit 10%\t#\tagreed in May
    season Dry # the #1 worry
      inflows 2 2 0 0 # 2019 was #N/A
      #inflows 9 9
      irrigation 1
    table Steady # 2
      levels 0-2 release 1
    """
  ending = """
    Table Steady
      From any level, years come to start at level 0.
      Season  Shortage  Fields short  Empty  Spill  Turbine  Spilled
      Dry       50.00%        50.00%   100%     0%     0.50     0.00  over the limit

    Ranking
      #  Table   Worst shortage  Turbine a year  Spilled a year  Limit
      1  Steady          50.00%            0.50            0.00  broken

    No table is recommended, because every one breaks the shortage limit.

    """
  with_tool(() => {
    expect report_on(commented) == report_on(two_dry_years)
    expect report_on(commented).ends_with(ending)
  })
}

test "a Nepali name is the same however its vowel signs and spaces were typed" {
  plan = """
    capacity 0; shortage limit 10%; in use छ\u{93e}\u{947}ट\u{93e}\u{947}\u{2800}2
    season Year; inflows 2; irrigation 0
    table छोटो 2; levels 0 release 2
    table लामो; levels 0 release 1
    """
  ending = """
    Ranking
      #  Table   Worst shortage  Turbine a year  Spilled a year  Limit
      1  छोटो 2              0%            2.00            0.00  kept
      2  लामो                0%            1.00            1.00  kept

    Recommended: छोटो 2 (a change isn't worth it)

    """
  with_tool(() => {
    printed = report_on(plan)
    expect printed.lines()[3] == "In use: छोटो 2, with a margin of 0%"
    expect printed.ends_with(ending)
  })
}

test "a Nepali name that reads like an earlier one, or a blank cell, is refused" {
  (paush, short) = ("प\u{93e}\u{948}ष", "छ\u{93e}\u{947}टो")
  (lines, message) = each(
    ("season {paush}; inflows 1; irrigation 0", "the name '{paush}' is used twice"),
    ("table {short}; levels 0 release 9", "the name '{short}' is used twice"),
    ("table \u{2800}; levels 0 release 9", "the name is blank"),
  )
  plan = "capacity 0; shortage limit 10%; season पौष; inflows 2; irrigation 0; "
    + "table छोटो; levels 0 release 1; {lines}"
  with_tool(() => { expect run_on(plan) == refusal("line 8: {message}") })
}

test "a mistake is reported at its own line, or a gap at its table's" {
  (capacity, lines, message) = each(
    (
      2,
      "table Gap; level 2 release 1; level 0 release 1",
      "line 6: this table has no row for level 1",
    ),
    (
      0,
      "need 1; price 10; surplus price 4; surplus price x; table T; level 0 release 1",
      "line 9: the surplus price is given twice",
    ),
    (0, "need 3 kW; table T; level 0 release 1", "line 6: expected 'need UNITS', not 'need 3 kW'"),
  )
  plan = "capacity {capacity}; shortage limit 10%; season Year; inflows 2; irrigation 0; {lines}"
  with_tool(() => { expect run_on(plan) == refusal(message) })
}
