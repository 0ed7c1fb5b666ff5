import random
import tasks
import ./samples { plan_of }

// The tables' names in order, and then the recommendation. The limit is 25%.
fn verdict(text: Str) -> Text {
  ranking = rank_plan(plan_of(text))
  names = ranking.standings.map(standing => standing.odds.name).join(" ")
  "{names} -> {ranking.recommended else "none"}"
}

// With no storage, a release of n is short in n - 1 years of four.
fn verdict_on_releases(releases: [Int], more_lines: Str = "") -> Text {
  tables = releases.map(release => "table {release}; level 0 release {release}").join(";")
  verdict("capacity 0; season a; inflows 1 2 3 4; irrigation 0; {tables}; {more_lines}")
}

test "a table that's exactly at the limit keeps it, and more power doesn't excuse breaking it" {
  expect verdict_on_releases([4, 1, 3, 0, 2]) == "2 1 0 3 4 -> 2"
}

test "nothing is recommended if every table breaks the limit" {
  expect verdict_on_releases([4, 3]) == "3 4 -> none"
}

test "one bad season is enough to break the limit" {
  expect verdict("""
    capacity 0; season a; inflows 9; irrigation 0; season b; inflows 9; irrigation 0
    season c; inflows 0 9; irrigation 1; table t; level 0 release 0
    """)
    == "t -> none"
}

test "a table that's only safe from some starting levels isn't recommended" {
  expect verdict("""
    capacity 3; season a; inflows 2; irrigation 0
    table trap; level 0 release 3; levels 1-3 release 2
    table modest; levels 0-3 release 1
    """)
    == "modest trap -> modest"
}

test "a table that only supplies the village from some starting levels isn't recommended" {
  expect verdict("""
    capacity 3; season a; inflows 2; irrigation 0; need 1
    table hoard; levels 0-2 release 2; level 3 release 0
    """)
    == "hoard -> none"
}

test "a table's turbine water is that of its worst pattern" {
  expect verdict("""
    capacity 3; season a; inflows 2; irrigation 0
    table uneven; levels 0-2 release 2; level 3 release 0
    table modest; levels 0-3 release 1
    """)
    == "modest uneven -> modest"
}

test "a tie goes to the smaller shortage, and then to the table that's listed first" {
  expect verdict("""
    capacity 0; season a; inflows 0 4 4 4; irrigation 0; season b; inflows 9; irrigation 0
    table risky; level 0 release 4 0
    table z; level 0 release 0 3
    table y; level 0 release 0 3
    """)
    == "z y risky -> z"
}

test "a table's income is that of the pattern that earns least, whatever its water" {
  // From empty, `uneven` sells 2 cheap units a year. From full, it sells 1 dear one.
  ranked = rank_plan(plan_of("""
    capacity 2; season wet; inflows 2; irrigation 0; price 1
    season dry; inflows 0; irrigation 0; price 5
    table uneven; level 0 release 2 0; levels 1-2 release 0 1
    table steady; levels 0-2 release 0 1
    """))
  expect ranked.recommended == "steady"
  expect ranked.standings[1].least_income?.exact_text() == "2"
  expect ranked.standings[1].least_turbine.exact_text() == "1"
}

test "prices of 0 are still prices, so turbine water doesn't come first" {
  expect verdict("""
    capacity 0; season a; inflows 1 2 3 4; irrigation 0; price 0
    table more; level 0 release 2
    table safer; level 0 release 1
    """)
    == "safer more -> safer"
}

test "we stay with the table in use until the gain is beyond the margin, by however little" {
  // A release of 2 gives the turbine 7/4, and a release of 1 gives it 1.
  (margin, recommended) = each(
    ("0%", 2),
    ("74.99999999999999999999999999999999999999999%", 2),
    ("3/4", 1),
    ("75.00000000000000000000000000000000000000001%", 1),
    ("100%", 1),
  )
  expect verdict_on_releases([1, 2, 3], "in use 1; margin {margin}") == "2 1 3 -> {recommended}"
}

test "a table in use that breaks the limit is left, although the change loses water" {
  margin = each("0%", "100%")
  expect verdict_on_releases([1, 2, 3], "in use 3; margin {margin}") == "2 1 3 -> 2"
  expect verdict_on_releases([4, 3], "in use {each(3, 4)}; margin {margin}") == "3 4 -> none"
}

test "a table in use is left if it fails the village from some starting level" {
  expect verdict("""
    capacity 3; season a; inflows 2; irrigation 0; need 1; price 0; in use hoard; margin 100%
    table hoard; levels 0-2 release 2; level 3 release 0
    table modest; levels 0-3 release 1
    """)
    == "modest hoard -> modest"
}

test "the gain is between the two tables' worst patterns" {
  // `uneven` gives the turbine 4 or 2, and `wobbly` gives it 4 or 3.
  (margin, recommended) = each(("50%", "uneven"), ("49%", "wobbly"))
  expect verdict("""
    capacity 1; season a; inflows 4; irrigation 0; in use uneven; margin {margin}
    table uneven; level 0 release 4; level 1 release 2
    table wobbly; level 0 release 4; level 1 release 3
    """)
    == "wobbly uneven -> {recommended}"
}

// Ranks the plan under the runtime's cap on memory, and returns how many patterns were found.
fn count_patterns_within(megabytes: Int, plan: Plan) -> Int {
  tasks.isolated(limits: tasks.Limits { memory: megabytes << 20 }, () => {
    rank_plan(plan).standings.sum(standing => standing.odds.outlooks.size)
  })
}

test "a table that holds every level steady doesn't use up the memory" {
  seasons = List.filled_by(12, index => "season {index}; inflows 3; irrigation 1").join(";")
  plan = plan_of("capacity 200; {seasons}; table steady; levels 0-200 release 2")
  expect count_patterns_within(12, plan) == 201
}

// Each season has 30 scattered inflows, so the exact chances are long.
fn scattered_plan(capacity: Int, season_count: Size, table_count: Size) -> Plan {
  var rng = random.new(1), lines: List<Text> = ["capacity {capacity}"]
  for season in 0..season_count {
    lines.push("season {season}; irrigation 0")
    for _ in 0..30 { lines.push("inflows {rng.below(capacity + 1)}") }
  }

  for table in 0..table_count {
    lines.push("table {table}; levels 0-{capacity} release {capacity / 2}")
  }

  plan_of(lines.join(";"))
}

test "memory doesn't multiply by the levels, the seasons and the tables" {
  (capacity, season_count, table_count, megabytes) = each(
    (40, 12, 40, 12),
    (30, 52, 6, 12),
    (20, 365, 1, 64),  // The exact odds of so many seasons are large by themselves.
  )
  plan = scattered_plan(capacity, season_count, table_count)
  expect count_patterns_within(megabytes, plan) == table_count
}
