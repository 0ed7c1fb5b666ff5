// How a plan's text is read: its line ends, comments and names.
import server/scenarios
import ../main { refusal, report_on, run_on, with_tool }

with scenarios

test "inflows after a comment that ends in a bare carriage return aren't lost" {
  plan = "capacity 0\nshortage limit 10%\nseason a\ninflows 2 2  # wet years\rinflows 0 0\n"
    + "irrigation 0\ntable t\nlevel 0 release 2\n"
  with_tool(() => {
    advice = "save the plan with LF or CR LF line endings"
    expect run_on(plan) == refusal("line 4: this line has an unusual line break in it; {advice}")
  })
}

// With all four years counted, this table is short half the time.
const two_dry_years = """
  capacity 2
  shortage limit 10%
  season Dry
    inflows 2 2 0 0
    irrigation 1
  table Steady
    levels 0-2 release 1
  """

test "a # in a spreadsheet's row or in a name is refused" {
  (from, to, line, word) = each(
    ("2 2 0 0", "2 2 #N/A 0 0", 4, "#N/A"),
    ("2 2 0 0", "2 2 #DIV/0! 0 0", 4, "#DIV/0!"),
    ("2 2 0 0", "2 2 ### 0 0", 4, "###"),
    ("2 2 0 0", "2 2 0# 0 # four years", 4, "0#"),
    ("Steady", "Option #2", 6, "#2"),
    ("Steady", "C#", 6, "C#"),
    ("capacity 2", "capacity 2 #units", 1, "#units"),
  )
  with_tool(() => {
    advice = "to make the rest of a line a comment, put a space on each side of the '#'"
    expect run_on(two_dry_years.replace(from, to))
      == refusal("line {line}: '{word}' has a '#' outside a comment; {advice}")
  })
}

test "comments leave the report as it is" {
  commented = """
    #### A small scheme
    capacity 2 #
    shortage limit 10%\t#\tagreed in May
    season Dry # the #1 worry
      inflows 2 2 0 0 # 2019 was #N/A
      #inflows 9 9
      irrigation 1
    table Steady # 2
      levels 0-2 release 1
    """
  ending = """
    Table Steady
      From any level, years come to start at level 0.
      Season  Shortage  Fields short  Empty  Spill  Turbine  Spilled
      Dry       50.00%        50.00%   100%     0%     0.50     0.00  over the limit

    Ranking
      #  Table   Worst shortage  Turbine a year  Spilled a year  Limit
      1  Steady          50.00%            0.50            0.00  broken

    No table is recommended, because every one breaks the shortage limit.

    """
  with_tool(() => {
    expect report_on(commented) == report_on(two_dry_years)
    expect report_on(commented).ends_with(ending)
  })
}

test "a Nepali name is the same however its vowel signs and spaces were typed" {
  plan = """
    capacity 0; shortage limit 10%; in use छ\u{93e}\u{947}ट\u{93e}\u{947}\u{2800}2
    season Year; inflows 2; irrigation 0
    table छोटो 2; levels 0 release 2
    table लामो; levels 0 release 1
    """
  ending = """
    Ranking
      #  Table   Worst shortage  Turbine a year  Spilled a year  Limit
      1  छोटो 2              0%            2.00            0.00  kept
      2  लामो                0%            1.00            1.00  kept

    Recommended: छोटो 2 (a change isn't worth it)

    """
  with_tool(() => {
    printed = report_on(plan)
    expect printed.lines()[3] == "In use: छोटो 2, with a margin of 0%"
    expect printed.ends_with(ending)
  })
}

test "a Nepali name that reads like an earlier one, or a blank cell, is refused" {
  (paush, short) = ("प\u{93e}\u{948}ष", "छ\u{93e}\u{947}टो")
  (lines, message) = each(
    ("season {paush}; inflows 1; irrigation 0", "the name '{paush}' is used twice"),
    ("table {short}; levels 0 release 9", "the name '{short}' is used twice"),
    ("table \u{2800}; levels 0 release 9", "the name is blank"),
  )
  plan = "capacity 0; shortage limit 10%; season पौष; inflows 2; irrigation 0; "
    + "table छोटो; levels 0 release 1; {lines}"
  with_tool(() => { expect run_on(plan) == refusal("line 8: {message}") })
}
