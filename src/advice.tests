import ./made_up { all_figures, made_up_table }
import ./order

test "of any two tables, the one in use stays just if it keeps the limit and is within the margin" {
  margin = each(0..3)
  has_prices = each(false, true)
  for own in all_figures() {
    for other in all_figures() {
      tables = [
        made_up_table("other", [other], has_prices),
        made_up_table("own", [own], has_prices),
      ]
      (from, to) = if has_prices {
        (own.income, other.income)
      } else {
        (own.turbine, other.turbine)
      }

      is_beaten = other.shortage <= 1 and 2 * (to - from) > margin * from
      expected: Text? = if own.shortage <= 1 and not is_beaten {
        "own"
      } else if other.shortage <= 1 {
        "other"
      } else {
        none
      }

      in_use = InUse { name: "own", margin: Fraction(margin, 2) }
      expect recommend(order.rank(tables, Fraction(1, 2)), in_use) == expected
    }
  }
}
