// The report's count of the years of inflows.
import server/scenarios
import ../main { legend, report_on, with_tool }

with scenarios

test "the report shows a record that was pasted twice, split or cut short" {
  plan = """
    capacity 2; shortage limit 10%
    season Monsoon; inflows 2 2 2 2 2; inflows 2 2 2 2 2; inflows 0; irrigation 0
    season Autumn; inflows 1 200 1 050; irrigation 0
    season Late winter; inflows 2 2 # 0 0; irrigation 1
    table T; levels 0-2 release 2 1 1
    """
  expected = """
    Capacity: 2 units
    Years of inflows: 11 in Monsoon, 4 in Autumn, 2 in Late winter
    Shortage limit: 10.00% in each season

    {legend}

    Table T
      From any level, years come to start at levels 0, 2.
      Season       Shortage  Fields short   Empty   Spill  Turbine  Spilled
      Monsoon         0.76%            0%  16.67%      0%     1.98     0.00
      Autumn             0%            0%   8.33%  50.00%     1.00    61.83
      Late winter        0%            0%   8.33%      0%     1.00     0.00

    Ranking
      #  Table  Worst shortage  Turbine a year  Spilled a year  Limit
      1  T               0.76%            3.98           61.83  kept

    Recommended: T

    """
  with_tool(() => { expect report_on(plan) == expected })
}

// How many years are on each of a season's lines of inflows.
data TypedRecord { first_line: LineLength, more_lines: [LineLength?; 2] }
type LineLength = one | two | thousand

fn TypedRecord.line_lengths(self) -> List<Int> {
  ([@first_line] + @more_lines.filter_map(length => length)).map(length => match length {
    :one => 1
    :two => 2
    :thousand => 1000
  })
}

test "the report has each season's number of years, however they were typed" (
  first: TypedRecord,
  more: [TypedRecord?; 3],
  is_exact: Bool,
) {
  var plan = "capacity 0; shortage limit 0%; table t; level 0 release 0"
  var counts = List<Int>(), listed = List<Text>()
  for index, record in [first] + more.filter_map(record => record) {
    name = "month {9 - index}"  // so that the year's order isn't that of the names
    plan.add("; season {name}; irrigation 0")
    for length in record.line_lengths() { plan.add("; inflows{" 7".repeat(length)} # 0 0") }
    counts.push(record.line_lengths().sum())
    listed.push("{counts[index]} in {name}")
  }

  shown = if Set.of(counts).size == 1 { "{counts[0]} in each season" } else { listed.join(", ") }
  with_tool(() => {
    expect report_on(plan, if is_exact { "--exact" } else { "" })
      .starts_with("Capacity: 0 units\nYears of inflows: {shown}\nShortage limit: ")
  })
}
