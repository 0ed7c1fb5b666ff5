// Writes the report for the committee.
import ./fraction { Fraction }
import ./grid { Column }
import ./odds { TableOdds }
import ./patterns { Pattern }
import ./plan { InUse, Plan, Season }
import ./ranking { Ranking }
import ./season_odds { SeasonOdds }
import ./slowness { years_allowed }
import ./standing { Standing }

pub data Style { is_exact: Bool, shows_levels: Bool }

fn Style.chance(self, value: Fraction) -> Text {
  if @is_exact { value.exact_text() } else { value.percent_text() }
}

fn Style.amount(self, value: Fraction) -> Text {
  if @is_exact { value.exact_text() } else { value.decimal_text() }
}

// How the section on a table with several patterns has to begin.
spec fn patterns_warning(name: Str) -> [u8] {
  "Table ".bytes + name.bytes + "\n  The long-run pattern depends on the starting level. ".bytes
}

spec fn last_line(recommended: Text?, in_use: InUse?) -> [u8] {
  name = recommended
    else return "No table is recommended, because every one breaks the shortage limit.\n".bytes
  advice = "Recommended: ".bytes + name.bytes
  current = in_use else return advice + "\n".bytes
  if name == current.name { return advice + " (a change isn't worth it)\n".bytes }
  advice + " (in place of ".bytes + current.name.bytes + ")\n".bytes
}

pub fn text(plan: Plan, ranked: Ranking, style: Style) -> Text {
  // If a table's long-run pattern depends on the starting level, the report says so.
  claim every standing in ranked.standings {
    if standing.odds.outlooks.size > 1 {
      result.bytes.contains(patterns_warning(standing.odds.name))
    }
  }

  // The advice is the ranking's.
  claim result.bytes.ends_with(last_line(ranked.recommended, plan.in_use))

  var sections: List<Text> = [introduction(plan, style)]
  for standing in ranked.standings { sections.push(table_section(plan, standing.odds, style)) }
  sections.push(ranking_section(ranked.standings, style))
  sections.push(conclusion(plan, ranked))
  prove every index, standing in ranked.standings {
    if standing.odds.outlooks.size > 1 {
      sections.join("\n").contains(patterns_warning(standing.odds.name))
    }
  } by {
    joining_keeps_start(sections, index + 1, patterns_warning(standing.odds.name))
  }

  sections.join("\n")
}

proof fn joining_keeps_start(sections: [Text], index: Int, start: [u8]) {
  require 0 <= index < sections.size, sections[index].bytes.starts_with(start)
  claim sections.join("\n").contains(start)

  if sections.size > 1 {
    earlier = sections[..sections.size - 1]
    if index < earlier.size {
      joining_keeps_start(earlier, index, start)
    } else {
      prove appears_at(sections.join("\n"), start, earlier.join("\n").size + 1)
    }
  }
}

fn introduction(plan: Plan, style: Style) -> Text {
  var opening = """
    Capacity: {plan.capacity.with_noun("unit", "units")}
    Years of inflows: {years_text(plan.seasons)}
    Shortage limit: {style.chance(plan.shortage_limit)} in each season

    """
  if plan.in_use is some(in_use) {
    opening.add("In use: {in_use.name}, with a margin of {style.chance(in_use.margin)}\n")
  }

  opening.add("""

    Shortage, Fields short, Empty and Spill are long-run chances. A shortage is when
    the turbine or the fields get less than they ask for. Turbine and Spilled are
    average units of water.

    """)
  if plan.has_needs() {
    opening.add("Village short is the chance that the village's need isn't met, a shortage too.\n")
  }

  if plan.has_prices() {
    opening.add("Income is what the turbine earns on average.\n")
  }

  opening
}

// The counts have no commas of their own, since commas separate the seasons.
fn years_text(seasons: [Season]) -> Text {
  years = seasons[0].inflows.size
  if seasons.all(season => season.inflows.size == years) { return "{years} in each season" }
  seasons.map(season => "{season.inflows.size} in {season.name}").join(", ")
}

fn table_section(plan: Plan, table: TableOdds, style: Style) -> Text {
  claim if table.outlooks.size > 1 { result.bytes.starts_with(patterns_warning(table.name)) }

  var section = table_heading(table)
  for index, outlook in table.outlooks {
    section.add(pattern_heading(outlook.pattern, index + 1, table.outlooks.size))
    section.add(cycle_note(outlook.pattern))
    section.add(season_grid(plan, outlook.seasons, style))
    if style.shows_levels {
      section.add(level_grid(plan, table.level_chances(outlook), style))
    }
  }

  section
}

// The table's name, and any warnings about it.
fn table_heading(table: TableOdds) -> Text {
  var heading = "Table {table.name}\n"
  if table.outlooks.size > 1 {
    heading.add("  The long-run pattern depends on the starting level. ")
    heading.add("There are {table.outlooks.size} patterns.\n")
  }

  if not table.slow_starts.is_empty() {
    heading.add("  Slow to settle: from {levels_text(table.slow_starts)}, ")
    heading.add("it will probably take over {years_allowed} years.\n")
  }

  heading
}

fn pattern_heading(pattern: Pattern, number: Int, pattern_count: Int) -> Text {
  levels = levels_text(pattern.levels)
  if pattern_count == 1 {
    return "  From any level, years come to start at {levels}.\n"
  }

  "\n  Pattern {number} is reached {starts_text(pattern)}.\n  Years come to start at {levels}.\n"
}

fn cycle_note(pattern: Pattern) -> Text {
  if pattern.period <= 1 { return "" }
  "  The level follows a {pattern.period}-year cycle, whose timing depends on the starting level.\n"
    + "  These odds are averages over the cycle.\n"
}

fn starts_text(pattern: Pattern) -> Text {
  certain = "from {levels_text(pattern.certain_starts)}"
  if pattern.possible_starts.is_empty() { return certain }
  "{certain}, and sometimes from {levels_text(pattern.possible_starts)}"
}

// Rising levels, with each run as a range, as in "levels 0-3, 7".
fn levels_text(levels: [Int]) -> Text {
  var runs = List<Text>(), first = 0
  for index, level in levels {
    if levels.get(index + 1) == level + 1 { continue }
    runs.push(if first == index { "{level}" } else { "{levels[first]}-{level}" })
    first = index + 1
  }

  "{if levels.size == 1 { "level" } else { "levels" }} {runs.join(", ")}"
}

// Without needs or prices, no season has their figures, so the grid leaves those columns out.
fn season_grid(plan: Plan, seasons: [SeasonOdds], style: Style) -> Text {
  grid.text([
    grid.left("Season", plan.seasons.map(season => season.name)),
    grid.right("Shortage", seasons.map(season => style.chance(season.shortage))),
    grid.right("Fields short", seasons.map(season => style.chance(season.fields_short))),
    grid.right(
      "Village short",
      seasons.filter_map(season => style.chance(try season.village_short)),
    ),
    grid.right("Empty", seasons.map(season => style.chance(season.empty))),
    grid.right("Spill", seasons.map(season => style.chance(season.spill))),
    grid.right("Turbine", seasons.map(season => style.amount(season.mean_turbine))),
    grid.right("Spilled", seasons.map(season => style.amount(season.mean_spill))),
    grid.right("Income", seasons.filter_map(season => style.amount(try season.mean_income))),
    grid.left("", seasons.map(season => season_note(season, plan.shortage_limit))),
  ])
}

fn season_note(season: SeasonOdds, limit: Fraction) -> Text {
  if season.shortage.is_at_most(limit) { "" } else { "over the limit" }
}

// Leaves out the levels at which no season starts.
fn level_grid(plan: Plan, by_season: [List<Fraction>], style: Style) -> Text {
  levels = List.filled_by(plan.capacity + 1, level => level).filter(level => {
    by_season.any(chances => not chances[level].numerator.is_zero())
  })

  var columns: List<Column> = [grid.right("Level", levels.map(level => "{level}"))]
  for index, chances in by_season {
    cells = levels.map(level => style.chance(chances[level]))
    columns.push(grid.right(plan.seasons[index].name, cells))
  }

  "\n  The chance that each season starts at each level:\n" + grid.text(columns)
}

fn ranking_section(standings: [Standing], style: Style) -> Text {
  "Ranking\n" + grid.text([
    grid.right("#", List.filled_by(standings.size, index => "{index + 1}")),
    grid.left("Table", standings.map(row => row.odds.name)),
    grid.right("Worst shortage", standings.map(row => style.chance(row.worst_shortage))),
    grid.right("Income a year", standings.filter_map(row => style.amount(try row.least_income))),
    grid.right("Turbine a year", standings.map(row => style.amount(row.least_turbine))),
    grid.right("Spilled a year", standings.map(row => style.amount(row.most_spill))),
    grid.left("Limit", standings.map(row => verdict(row))),
    grid.left("", standings.map(row => ranking_note(row.odds))),
  ])
}

fn verdict(standing: Standing) -> Text {
  if standing.keeps_limit { "kept" } else { "broken" }
}

fn ranking_note(table: TableOdds) -> Text {
  var notes = List<Text>()
  if table.outlooks.size > 1 { notes.push("depends on the starting level (worst shown)") }
  if not table.slow_starts.is_empty() { notes.push("slow to settle") }
  notes.join(", and ")
}

fn conclusion(plan: Plan, ranked: Ranking) -> Text {
  claim result.bytes == last_line(ranked.recommended, plan.in_use)

  name = ranked.recommended
    else return "No table is recommended, because every one breaks the shortage limit.\n"
  in_use = plan.in_use else return "Recommended: {name}\n"
  if name == in_use.name { return "Recommended: {name} (a change isn't worth it)\n" }
  "Recommended: {name} (in place of {in_use.name})\n"
}

expect levels_text([4]) == "level 4"
expect levels_text([0, 1, 2, 4, 6, 7]) == "levels 0-2, 4, 6-7"
