import ./samples { plan_of }

// The tables' names in order, and then the recommendation. The limit is 25%.
fn verdict(text: Str) -> Text {
  plan = plan_of(text)
  ranking = rank(plan.tables.map(table => odds.assess(plan, table)), plan.shortage_limit)
  names = ranking.standings.map(standing => standing.odds.name).join(" ")
  "{names} -> {ranking.recommended else "none"}"
}

// With no storage, a release of n is short in n - 1 years of four.
fn verdict_on_releases(releases: [Int]) -> Text {
  tables = releases.map(release => "table {release}; level 0 release {release}").join(";")
  verdict("capacity 0; season a; inflows 1 2 3 4; irrigation 0; {tables}")
}

test "a table that's exactly at the limit keeps it, and more power doesn't excuse breaking it" {
  expect verdict_on_releases([4, 1, 3, 0, 2]) == "2 1 0 3 4 -> 2"
}

test "nothing is recommended if every table breaks the limit" {
  expect verdict_on_releases([4, 3]) == "3 4 -> none"
}

test "one bad season is enough to break the limit" {
  expect verdict("""
    capacity 0; season a; inflows 9; irrigation 0; season b; inflows 9; irrigation 0
    season c; inflows 0 9; irrigation 1; table t; level 0 release 0
    """)
    == "t -> none"
}

test "a table that's only safe from some starting levels isn't recommended" {
  expect verdict("""
    capacity 3; season a; inflows 2; irrigation 0
    table trap; level 0 release 3; levels 1-3 release 2
    table modest; levels 0-3 release 1
    """)
    == "modest trap -> modest"
}

test "a table's turbine water is that of its worst pattern" {
  expect verdict("""
    capacity 3; season a; inflows 2; irrigation 0
    table uneven; levels 0-2 release 2; level 3 release 0
    table modest; levels 0-3 release 1
    """)
    == "modest uneven -> modest"
}

test "a tie goes to the smaller shortage, and then to the table that's listed first" {
  expect verdict("""
    capacity 0; season a; inflows 0 4 4 4; irrigation 0; season b; inflows 9; irrigation 0
    table risky; level 0 release 4 0
    table z; level 0 release 0 3
    table y; level 0 release 0 3
    """)
    == "z y risky -> z"
}
