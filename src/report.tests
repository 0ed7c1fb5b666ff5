// Reads each table's section back, and compares it with the odds. The tests in command/ have the
// exact layout.
import ./model
import ./odds { Outlook }
import ./samples { DeepPlan, SmallPlan, plan_of }

// The levels in a text such as "levels 0-2, 4."
fn named_levels(phrase: Str) -> List<Int> {
  phrase.words().list().flat_map(word => {
    (first, rest) = word.trim_chars(ascii_set(",.")).cut('-')
    low = first.to_int() else return []
    high = (rest else first).to_int() else panic("a range ends with a number")
    List.filled_by(high - low + 1, offset => low + offset)
  })
}

// The rest of the line on which `start` is, or "" if there's none.
fn rest_of_line(section: Str, start: Str) -> Str { (section.cut_text(start).1 else "").cut('\n').0 }

// The rows under the heading that ends with `last_word`, with single spaces.
fn rows_under(section: Str, last_word: Str) -> List<Text> {
  rows = (section.cut_text("{last_word}\n").1 else "").cut_text("\n\n").0
  rows.lines().map(row => row.words().list().join(" "))
}

fn exactly(values: [Fraction]) -> Text { values.map(value => value.exact_text()).join(" ") }

fn if_any(figure: Fraction?) -> List<Fraction> { [figure].filter_map(given => given) }

fn expect_outlook(section: Str, plan: Plan, table: TableOdds, outlook: Outlook) {
  pattern = outlook.pattern
  expect named_levels(rest_of_line(section, "ears come to start at ")) == pattern.levels
  expect rest_of_line(section, "The level follows a ").cut('-').0
    == if pattern.period > 1 { "{pattern.period}" } else { "" }

  season_rows = rows_under(section, if plan.has_prices() { "Income" } else { "Spilled" })
  expect season_rows.size == plan.seasons.size
  for index, season in outlook.seasons {
    shortages = [season.shortage, season.fields_short] + if_any(season.village_short)
    chances = exactly(shortages + [season.empty, season.spill])
    means = exactly([season.mean_turbine, season.mean_spill] + if_any(season.mean_income))
    mark = if season.shortage.compare(plan.shortage_limit) > 0 { " over the limit" } else { "" }
    expect season_rows[index] == "{plan.seasons[index].name} {chances} {means}{mark}"
  }

  by_season = table.level_chances(outlook)
  var level_rows: List<Text> = ["Level " + plan.seasons.map(season => season.name).join(" ")]
  for level in 0..=plan.capacity {
    chances = exactly(by_season.map(season => season[level]))
    if chances.words().any(chance => chance != "0") { level_rows.push("{level} {chances}") }
  }

  expect rows_under(section, "at each level:") == level_rows
}

fn expect_sections(plan: Plan) {
  for standing in ranking.rank_plan(plan).standings {
    section = table_section(plan, standing.odds, Style { is_exact: true, shows_levels: true })
    outlooks = standing.odds.outlooks
    if outlooks.size == 1 {
      expect section.contains("From any level")
      expect_outlook(section, plan, standing.odds, outlooks[0])
      continue
    }

    parts = section.split_text("  Pattern ").list()[1..]
    expect parts.size == outlooks.size and section.contains("There are {parts.size} patterns.")
    for index, outlook in outlooks {
      (certain, possible) =
        rest_of_line(parts[index], "{index + 1} is reached").cut_text("sometimes")
      expect named_levels(certain) == outlook.pattern.certain_starts
      expect named_levels(possible else "") == outlook.pattern.possible_starts
      expect_outlook(parts[index], plan, standing.odds, outlook)
    }
  }
}

test "each table's section has its patterns, cycles, odds and levels" (small: SmallPlan) {
  expect_sections(small.plan())
}

fn expect_ranking_rows(plan: Plan, is_exact: Bool) {
  ranked = ranking.rank_plan(plan)
  printed = text(plan, ranked, Style { is_exact, shows_levels: false })
  limit = plan.shortage_limit
  expect rest_of_line(printed, "Shortage limit: ")
    == "{if is_exact { limit.exact_text() } else { limit.percent_text() }} in each season"

  rows = rows_under(printed, "Limit")
  expect rows.size == ranked.standings.size
  for index, standing in ranked.standings {
    shortage = standing.worst_shortage
    amounts = if_any(standing.least_income) + [standing.least_turbine, standing.most_spill]
    figures = if is_exact {
      exactly([shortage] + amounts)
    } else {
      "{shortage.percent_text()} {amounts.map(amount => amount.decimal_text()).join(" ")}"
    }

    verdict = if shortage.compare(limit) > 0 { "broken" } else { "kept" }
    expect rows[index].starts_with("{index + 1} {standing.odds.name} {figures} {verdict}")
  }
}

test "the limit and the ranking's rows are printed, exactly or rounded" (
  small: SmallPlan,
  is_exact: Bool,
) {
  expect_ranking_rows(small.plan(), is_exact)
}

test "a shortage that rounds to the same text as the limit is marked by its exact value" {
  // Each shortage is 1 in `years`.
  (years, limit) = each((3, Fraction(3333, 10_000)), (20_001, Fraction(1, 20_002)))
  inflows = "0" + " 1".repeat(years - 1)
  plan = Plan {
    ..plan_of("capacity 0; season a; inflows {inflows}; irrigation 1; table t; level 0 release 0"),
    shortage_limit: limit,
  }

  expect Fraction(1, years).percent_text() == limit.percent_text()

  printed = text(plan, ranking.rank_plan(plan), Style { is_exact: false, shows_levels: false })
  expect rows_under(printed, "Spilled")[0].ends_with(" over the limit")
  expect_ranking_rows(plan, false)
}

test "seasons are shown in the order of the year, whatever their names" {
  expect_sections(plan_of("""
    capacity 2; season Monsoon; inflows 1 2; irrigation 0; season Dry; inflows 0; irrigation 1
    table t; levels 0-2 release 0
    """))
}

test "a cycle of three years is reported, in a pattern that isn't the first" {
  plan = plan_of("""
    capacity 3; season a; inflows 1; irrigation 0
    table t; level 0 release 1; levels 1-2 release 0; level 3 release 3
    """)
  outlooks = odds.assess(plan, plan.tables[0]).outlooks
  expect outlooks.map(outlook => outlook.pattern.period) == [1, 3]
  expect_sections(plan)
}

fn rounded_report(plan: Plan) -> Text {
  text(plan, ranking.rank_plan(plan), Style { is_exact: false, shows_levels: false })
}

fn slow_starts_in(printed: Str) -> List<Int> {
  named_levels(rest_of_line(printed, "  Slow to settle: from ").cut_text(" it will ").0)
}

test "every slow start is reported, and no other" (deep: DeepPlan) {
  printed = rounded_report(plan_of(deep.text()))
  expected = model.slow_starts(deep)
  expect slow_starts_in(printed) == expected
  expect printed.contains("Slow to settle") == not expected.is_empty()
  expect rows_under(printed, "Limit")[0].ends_with(" slow to settle") == not expected.is_empty()
}

// Level 1 is emptied in its first year. The other 29 years then bring 145 units on average, and
// fill the reservoir exactly as often as not.
test "a chance of exactly one half isn't slow" {
  plan = plan_of("""
    capacity 146; season a; inflows 0 2 4 6 8 10; irrigation 0
    table t; level 0 release 0; level 1 release 11; levels 2-146 release 0
    """)
  expect slow_starts_in(rounded_report(plan)).is_empty()

  deeper = plan_of("""
    capacity 148; season a; inflows 0 2 4 6 8 10; irrigation 0
    table t; level 0 release 0; level 1 release 11; levels 2-148 release 0
    """)
  expect slow_starts_in(rounded_report(deeper)) == [1]
}

// From level 97, a year is as likely to end full for good as to end empty, which is too far to come
// back from in time. But with a middling inflow, it ends at 97 again, and 30 of those can follow.
test "a chance that's below one half by 10^-40 is slow" {
  (middling, is_slow) = each(("", false), ("1", true))
  plan = plan_of("""
    capacity 100
    season a; inflows{" 0 2".repeat(10)} {middling}; irrigation 0
    season b; inflows 100; irrigation 0
    table t; levels 0-96 release 0 100; level 97 release 0 197; level 98 release 0 101
    levels 99-100 release 0
    """)
  expect slow_starts_in(rounded_report(plan)).has(97) == is_slow
}
