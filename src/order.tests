import ./made_up { Figures, Halves, all_figures, made_up_table }

// The tables' positions in the plan, best first, under a limit of `limit` halves.
fn order_of(tables: [List<Figures>], limit: Halves, has_prices: Bool) -> List<Text> {
  made_up =
    List.filled_by(tables.size, index => made_up_table("{index}", tables[index], has_prices))
  rank(made_up, Fraction(limit, 2)).map(standing => standing.odds.name)
}

// The order that NOTES.md gives, as a key that sorts the best first.
fn sort_key(figures: [Figures], limit: Halves, has_prices: Bool) -> List<Int> {
  var shortage = 0, benefit = 2, spill = 0
  for pattern in figures {
    shortage = max(shortage, pattern.shortage)
    benefit = min(benefit, if has_prices { pattern.income } else { pattern.turbine })
    spill = max(spill, pattern.spill)
  }

  if shortage <= limit { [0, -benefit, shortage, spill] } else { [1, shortage, -benefit, spill] }
}

fn expect_notes_order(tables: [List<Figures>], limit: Halves, has_prices: Bool) {
  positions = List.filled_by(tables.size, index => index)
  expect order_of(tables, limit, has_prices)
    == positions
      .sorted_by(index => sort_key(tables[index], limit, has_prices))
      .map(index => "{index}")
}

test "any two tables are put in the order that NOTES.md gives" {
  limit = each(0..3)
  has_prices = each(false, true)
  for first in all_figures() {
    for second in all_figures() { expect_notes_order([[first], [second]], limit, has_prices) }
  }
}

type SomeFigures = List<Figures> where 1 <= it.size <= 3
type SomeTables = List<SomeFigures> where it.size > 0

test "many tables are put in the order that NOTES.md gives" (
  tables: SomeTables,
  limit: Halves,
  has_prices: Bool,
) {
  expect_notes_order(tables.map(figures => copy figures[..]), limit, has_prices)
}
