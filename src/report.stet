// Writes the report for the committee.
import unicode { Align }
import ./fraction { Fraction }
import ./odds { Outlook }
import ./patterns { Pattern }
import ./plan { Plan }
import ./ranking { Ranking, Standing }

pub fn text(plan: Plan, ranked: Ranking) -> Text {
  var sections: List<Text> = [introduction(plan)]
  for standing in ranked.standings { sections.push(table_section(plan, standing)) }
  sections.push(ranking_section(ranked))
  sections.push(conclusion(ranked))
  sections.join("\n")
}

fn introduction(plan: Plan) -> Text {
  """
    Capacity: {plan.capacity.with_noun("unit", "units")}
    Shortage limit: {plan.shortage_limit.percent_text()} in each season

    Shortage, Fields short, Empty and Spill are long-run chances. A shortage is when
    the turbine or the fields get less than they ask for. Turbine and Spilled are
    average units of water.

    """
}

fn table_section(plan: Plan, standing: Standing) -> Text {
  outlooks = standing.odds.outlooks
  var section = "Table {standing.odds.name}\n"
  if outlooks.size > 1 {
    section.add("  The long-run pattern depends on the starting level. ")
    section.add("There are {outlooks.size} patterns.\n")
  }

  for index, outlook in outlooks {
    pattern = outlook.pattern
    if outlooks.size > 1 {
      section.add("\n  Pattern {index + 1} is reached {starts_text(pattern)}.\n")
      section.add("  Years come to start at {levels_text(pattern.levels)}.\n")
    } else {
      section.add("  From any level, years come to start at {levels_text(pattern.levels)}.\n")
    }

    if pattern.period > 1 {
      section.add("  The level follows a {pattern.period}-year cycle, ")
      section.add("whose timing depends on the starting level.\n")
      section.add("  These odds are averages over the cycle.\n")
    }

    section.add(season_grid(plan, outlook))
  }

  section
}

fn starts_text(pattern: Pattern) -> Text {
  certain = "from {levels_text(pattern.certain_starts)}"
  if pattern.possible_starts.is_empty() { return certain }
  "{certain}, and sometimes from {levels_text(pattern.possible_starts)}"
}

// Rising levels, with each run as a range, as in "levels 0-3, 7".
fn levels_text(levels: [Int]) -> Text {
  var runs = List<Text>(), first = 0
  for index, level in levels {
    if levels.get(index + 1) == level + 1 { continue }
    runs.push(if first == index { "{level}" } else { "{levels[first]}-{level}" })
    first = index + 1
  }

  "{if levels.size == 1 { "level" } else { "levels" }} {runs.join(", ")}"
}

fn season_grid(plan: Plan, outlook: Outlook) -> Text {
  var rows: List<List<Text>> = [
    ["Season", "Shortage", "Fields short", "Empty", "Spill", "Turbine", "Spilled"],
  ]
  for index, season in outlook.seasons {
    var row: List<Text> = [plan.seasons[index].name]
    for chance in [season.shortage, season.fields_short, season.empty, season.spill] {
      row.push(chance.percent_text())
    }

    for amount in [season.mean_turbine, season.mean_spill] { row.push(amount.decimal_text()) }
    if not season.shortage.is_at_most(plan.shortage_limit) { row.push("over the limit") }
    rows.push(row)
  }

  grid(rows, [:left, :right, :right, :right, :right, :right, :right])
}

fn ranking_section(ranked: Ranking) -> Text {
  var rows: List<List<Text>> = [
    ["#", "Table", "Worst shortage", "Turbine a year", "Spilled a year", "Limit"],
  ]
  for index, standing in ranked.standings {
    var row: List<Text> = [
      "{index + 1}",
      standing.odds.name,
      standing.worst_shortage.percent_text(),
      standing.least_turbine.decimal_text(),
      standing.most_spill.decimal_text(),
      if standing.keeps_limit { "kept" } else { "broken" },
    ]
    if standing.odds.outlooks.size > 1 { row.push("depends on the starting level (worst shown)") }
    rows.push(row)
  }

  "Ranking\n" + grid(rows, [:right, :left, :right, :right, :right])
}

fn conclusion(ranked: Ranking) -> Text {
  name = ranked.recommended
    else return "No table is recommended, because every one breaks the shortage limit.\n"
  "Recommended: {name}\n"
}

fn grid(rows: [List<Text>], alignments: [Align]) -> Text {
  unicode.format_table(rows, alignments).lines().map(line => "  {line}\n").join("")
}

expect levels_text([4]) == "level 4"
expect levels_text([0, 1, 2, 4, 6, 7]) == "levels 0-2, 4, 6-7"
