// Reads the printed ranking back, and compares its figures, its order and the advice with a model.
import server/scenarios
import ../main { report_on, with_tool }
import ../model
import ../samples { SmallInUse, SmallPlan }

with scenarios

// A row of the ranking, as --exact prints it. Each figure is a numerator and a denominator.
data PrintedRow { table: Int, figures: List<(Int, Int)>, is_kept: Bool, depends_on_start: Bool }

fn PrintedRow.shortage(self) -> (Int, Int) { @figures[0] }
fn PrintedRow.benefit(self) -> (Int, Int) { @figures[1] }  // income, or else turbine water
fn PrintedRow.spill(self) -> (Int, Int) { @figures[@figures.size - 1] }

fn whole_number(digits: Str) -> Int { digits.to_int() else panic("these plans are small") }

fn printed_ranking(printed: Str) -> List<PrintedRow> {
  (_, ranking_and_after) = printed.cut_text("\nRanking\n")
  (grid, _) = (ranking_and_after else panic("there's a ranking")).cut_text("\n\n")
  grid.lines()[1..].map(line => {
    words = line.words().list()
    verdict = words.find_where(word => word is "kept" | "broken") else panic("a row has a verdict")
    PrintedRow {
      table: whole_number(words[1].trim_prefix("t")),
      figures: words[2..verdict].map(word => {
        (above, below) = word.cut('/')
        (whole_number(above), whole_number(below else "1"))
      }),
      is_kept: words[verdict] == "kept",
      depends_on_start: line.contains("depends on the starting level"),
    }
  })
}

// Positive if `a` is the greater.
fn difference(a: (Int, Int), b: (Int, Int)) -> i128 { i128(a.0) * b.1 - i128(b.0) * a.1 }

fn is_rightly_above(upper: PrintedRow, lower: PrintedRow) -> Bool {
  if upper.is_kept != lower.is_kept { return upper.is_kept }
  less_shortage = difference(lower.shortage(), upper.shortage())
  more_benefit = difference(upper.benefit(), lower.benefit())
  less_spill = difference(lower.spill(), upper.spill())
  leads = if upper.is_kept {
    [more_benefit, less_shortage, less_spill]
  } else {
    [less_shortage, more_benefit, less_spill]
  }

  if leads.first_where(lead => lead != 0) is some(lead) { return lead > 0 }
  upper.table < lower.table
}

// The last line, worked out from the printed ranking.
fn advice_on(rows: [PrintedRow], in_use: SmallInUse?) -> Text {
  first = rows[0]
  if not first.is_kept {
    return "No table is recommended, because every one breaks the shortage limit."
  }

  given = in_use else return "Recommended: t{first.table}"
  own = rows.first_where(row => row.table == given.table % rows.size) else panic("each has a row")

  // Both of these are over the product of the two figures' denominators.
  gain = difference(first.benefit(), own.benefit())
  own_figure = i128(own.benefit().0) * first.benefit().1
  if own.is_kept and gain * 6 <= own_figure * (given.margin_sixths else 0) {
    "Recommended: t{own.table} (a change isn't worth it)"
  } else {
    "Recommended: t{first.table} (in place of t{own.table})"
  }
}

test "the printed ranking, warnings and advice match a model" (small: SmallPlan) {
  with_tool(() => {
    printed = report_on(small.text(), "--exact")
    rows = printed_ranking(printed)
    expect rows.map(row => row.table).sorted() == List.filled_by(small.plan().tables.size, n => n)

    for index, row in rows {
      figures = row.figures.map(((above, below)) => F64(above) / F64(below))
      expect model.are_close(figures, model.worst_figures(small, row.table))
      expect row.is_kept == (difference(row.shortage(), (small.limit_sixths, 6)) <= 0)
      expect row.depends_on_start == model.depends_on_start(small, row.table)
      expect row.depends_on_start
        == printed.contains("Table t{row.table}\n  The long-run pattern depends on the starting")
      if index > 0 { expect is_rightly_above(rows[index - 1], row) }
    }

    expect printed.lines().last() == advice_on(rows, small.in_use)
  })
}
