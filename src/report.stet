// Writes the report for the committee.
import unicode { Align }
import ./fraction { Fraction }
import ./odds { Outlook }
import ./patterns { Pattern }
import ./plan { InUse, Plan, Season }
import ./ranking { Ranking }
import ./slowness { years_allowed }
import ./standing { Standing }

pub data Style { is_exact: Bool, shows_levels: Bool }

fn Style.chance(self, value: Fraction) -> Text {
  if @is_exact { value.exact_text() } else { value.percent_text() }
}

fn Style.amount(self, value: Fraction) -> Text {
  if @is_exact { value.exact_text() } else { value.decimal_text() }
}

// How the section on a table with several patterns has to begin.
spec fn warning(name: Str) -> [u8] {
  "Table ".bytes + name.bytes + "\n  The long-run pattern depends on the starting level. ".bytes
}

spec fn last_line(recommended: Text?, in_use: InUse?) -> [u8] {
  name = recommended
    else return "No table is recommended, because every one breaks the shortage limit.\n".bytes
  advice = "Recommended: ".bytes + name.bytes
  current = in_use else return advice + "\n".bytes
  if name == current.name { return advice + " (a change isn't worth it)\n".bytes }
  advice + " (in place of ".bytes + current.name.bytes + ")\n".bytes
}

pub fn text(plan: Plan, ranked: Ranking, style: Style) -> Text {
  // If a table's long-run pattern depends on the starting level, the report says so.
  claim every standing in ranked.standings {
    if standing.odds.outlooks.size > 1 { result.bytes.contains(warning(standing.odds.name)) }
  }

  // The advice is the ranking's.
  claim result.bytes.ends_with(last_line(ranked.recommended, plan.in_use))

  var sections: List<Text> = [introduction(plan, style)]
  for standing in ranked.standings { sections.push(table_section(plan, standing, style)) }
  sections.push(ranking_section(plan, ranked, style))
  sections.push(conclusion(plan, ranked))
  prove every index, standing in ranked.standings {
    if standing.odds.outlooks.size > 1 { sections.join("\n").contains(warning(standing.odds.name)) }
  } by {
    joining_keeps_start(sections, index + 1, warning(standing.odds.name))
  }

  sections.join("\n")
}

proof fn joining_keeps_start(sections: [Text], index: Int, start: [u8]) {
  require 0 <= index < sections.size, sections[index].bytes.starts_with(start)
  claim sections.join("\n").contains(start)

  if sections.size > 1 {
    earlier = sections[..sections.size - 1]
    if index < earlier.size {
      joining_keeps_start(earlier, index, start)
    } else {
      prove appears_at(sections.join("\n"), start, earlier.join("\n").size + 1)
    }
  }
}

fn introduction(plan: Plan, style: Style) -> Text {
  var opening = """
    Capacity: {plan.capacity.with_noun("unit", "units")}
    Years of inflows: {years_text(plan.seasons)}
    Shortage limit: {style.chance(plan.shortage_limit)} in each season

    """
  if plan.in_use is some(in_use) {
    opening.add("In use: {in_use.name}, with a margin of {style.chance(in_use.margin)}\n")
  }

  opening.add("""

    Shortage, Fields short, Empty and Spill are long-run chances. A shortage is when
    the turbine or the fields get less than they ask for. Turbine and Spilled are
    average units of water.

    """)
  if plan.has_needs() {
    opening.add("Village short is the chance that the village's need isn't met, a shortage too.\n")
  }

  if plan.has_prices() {
    opening.add("Income is what the turbine earns on average.\n")
  }

  opening
}

// The counts have no commas of their own, since commas separate the seasons.
fn years_text(seasons: [Season]) -> Text {
  years = seasons[0].inflows.size
  if seasons.all(season => season.inflows.size == years) { return "{years} in each season" }
  seasons.map(season => "{season.inflows.size} in {season.name}").join(", ")
}

fn table_section(plan: Plan, standing: Standing, style: Style) -> Text {
  claim if standing.odds.outlooks.size > 1 { result.bytes.starts_with(warning(standing.odds.name)) }

  outlooks = standing.odds.outlooks
  var section = "Table {standing.odds.name}\n"
  if outlooks.size > 1 {
    section.add("  The long-run pattern depends on the starting level. ")
    section.add("There are {outlooks.size} patterns.\n")
  }

  if not standing.odds.slow_starts.is_empty() {
    section.add("  Slow to settle: from {levels_text(standing.odds.slow_starts)}, ")
    section.add("it will probably take over {years_allowed} years.\n")
  }

  for index, outlook in outlooks {
    pattern = outlook.pattern
    if outlooks.size > 1 {
      section.add("\n  Pattern {index + 1} is reached {starts_text(pattern)}.\n")
      section.add("  Years come to start at {levels_text(pattern.levels)}.\n")
    } else {
      section.add("  From any level, years come to start at {levels_text(pattern.levels)}.\n")
    }

    if pattern.period > 1 {
      section.add("  The level follows a {pattern.period}-year cycle, ")
      section.add("whose timing depends on the starting level.\n")
      section.add("  These odds are averages over the cycle.\n")
    }

    section.add(season_grid(plan, outlook, style))
    if style.shows_levels {
      section.add(level_grid(plan, standing.odds.level_chances(outlook), style))
    }
  }

  section
}

fn starts_text(pattern: Pattern) -> Text {
  certain = "from {levels_text(pattern.certain_starts)}"
  if pattern.possible_starts.is_empty() { return certain }
  "{certain}, and sometimes from {levels_text(pattern.possible_starts)}"
}

// Rising levels, with each run as a range, as in "levels 0-3, 7".
fn levels_text(levels: [Int]) -> Text {
  var runs = List<Text>(), first = 0
  for index, level in levels {
    if levels.get(index + 1) == level + 1 { continue }
    runs.push(if first == index { "{level}" } else { "{levels[first]}-{level}" })
    first = index + 1
  }

  "{if levels.size == 1 { "level" } else { "levels" }} {runs.join(", ")}"
}

fn season_grid(plan: Plan, outlook: Outlook, style: Style) -> Text {
  var header: List<Text> = ["Season", "Shortage", "Fields short"]
  if plan.has_needs() { header.push("Village short") }
  header.append(["Empty", "Spill", "Turbine", "Spilled"])
  if plan.has_prices() { header.push("Income") }

  var rows: List<List<Text>> = [header]
  for index, season in outlook.seasons {
    var row: List<Text> = [plan.seasons[index].name]
    for chance in [season.shortage, season.fields_short] { row.push(style.chance(chance)) }
    if season.village_short is some(chance) { row.push(style.chance(chance)) }
    for chance in [season.empty, season.spill] { row.push(style.chance(chance)) }
    for amount in [season.mean_turbine, season.mean_spill] { row.push(style.amount(amount)) }
    if season.mean_income is some(income) { row.push(style.amount(income)) }
    if not season.shortage.is_at_most(plan.shortage_limit) { row.push("over the limit") }
    rows.push(row)
  }

  grid(rows, [Align.left] + List.filled(header.size - 1, Align.right))
}

// Leaves out the levels at which no season starts.
fn level_grid(plan: Plan, by_season: [List<Fraction>], style: Style) -> Text {
  var header: List<Text> = ["Level"]
  for season in plan.seasons { header.push(season.name) }

  var rows: List<List<Text>> = [header]
  for level in 0..=plan.capacity {
    if by_season.all(chances => chances[level].numerator.is_zero()) { continue }
    var row: List<Text> = ["{level}"]
    for chances in by_season { row.push(style.chance(chances[level])) }
    rows.push(row)
  }

  "\n  The chance that each season starts at each level:\n"
    + grid(rows, List.filled(plan.seasons.size + 1, Align.right))
}

fn ranking_section(plan: Plan, ranked: Ranking, style: Style) -> Text {
  var figures: List<Text> = ["Worst shortage"]
  if plan.has_prices() { figures.push("Income a year") }
  figures.append(["Turbine a year", "Spilled a year"])

  var rows: List<List<Text>> = [["#", "Table"] + figures + ["Limit"]]
  for index, standing in ranked.standings {
    var row: List<Text> = ["{index + 1}", standing.odds.name, style.chance(standing.worst_shortage)]
    if standing.least_income is some(income) { row.push(style.amount(income)) }
    for amount in [standing.least_turbine, standing.most_spill] { row.push(style.amount(amount)) }
    row.push(if standing.keeps_limit { "kept" } else { "broken" })

    var notes = List<Text>()
    if standing.odds.outlooks.size > 1 { notes.push("depends on the starting level (worst shown)") }
    if not standing.odds.slow_starts.is_empty() { notes.push("slow to settle") }
    if not notes.is_empty() { row.push(notes.join(", and ")) }
    rows.push(row)
  }

  "Ranking\n" + grid(rows, [Align.right, :left] + List.filled(figures.size, Align.right))
}

fn conclusion(plan: Plan, ranked: Ranking) -> Text {
  claim result.bytes == last_line(ranked.recommended, plan.in_use)

  name = ranked.recommended
    else return "No table is recommended, because every one breaks the shortage limit.\n"
  in_use = plan.in_use else return "Recommended: {name}\n"
  if name == in_use.name { return "Recommended: {name} (a change isn't worth it)\n" }
  "Recommended: {name} (in place of {in_use.name})\n"
}

fn grid(rows: [List<Text>], alignments: [Align]) -> Text {
  unicode.format_table(rows, alignments).lines().map(line => "  {line}\n").join("")
}

expect levels_text([4]) == "level 4"
expect levels_text([0, 1, 2, 4, 6, 7]) == "levels 0-2, 4, 6-7"
