import ./made_up { all_figures, made_up_table }

test "each figure is the worst of any pattern, whichever comes first" {
  for first in all_figures() {
    for second in all_figures() {
      standing = judge(made_up_table("t", [first, second], true), Fraction(1, 2))
      expect standing.worst_shortage == Fraction(max(first.shortage, second.shortage), 2)
      expect standing.least_income == Fraction(min(first.income, second.income), 2)
      expect standing.least_turbine == Fraction(min(first.turbine, second.turbine), 2)
      expect standing.most_spill == Fraction(max(first.spill, second.spill), 2)
    }
  }
}
