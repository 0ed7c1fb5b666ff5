expect Fraction(6, 16).exact_text() == "3/8"
expect Fraction(6, 2).exact_text() == "3"
expect Fraction(0, 7).exact_text() == "0"
expect Fraction(1, 6).add(Fraction(1, 3)).exact_text() == "1/2"
expect sum([Fraction(1, 4), Fraction(1, 6), Fraction(5, 12)]) == Fraction(10, 12)
expect Fraction(2, 3).raised_by(Fraction(1, 4)).exact_text() == "5/6"

expect Fraction(0, 3).decimal_text() == "0.00"
expect Fraction(1, 8).decimal_text() == "0.13"
expect Fraction(1000, 3).decimal_text() == "333.33"

test "a percentage is never rounded to impossible or to certain" {
  expect Fraction(0, 9).percent_text() == "0%"
  expect Fraction(1, 20_001).percent_text() == "<0.01%"
  expect Fraction(1, 20_000).percent_text() == "0.01%"
  expect Fraction(2, 3).percent_text() == "66.67%"
  expect Fraction(99_999, 100_000).percent_text() == ">99.99%"
  expect Fraction(9, 9).percent_text() == "100%"
}

test "a proportion is read exactly" {
  (text, exact) = each(
    ("5%", "1/20"),
    ("2.50%", "1/40"),
    ("0%", "0"),
    ("100%", "1"),
    ("2/6", "1/3"),
    ("0.0000000000000000000001%", "1/1000000000000000000000000"),
  )
  expect parse_proportion(text).map(value => value.exact_text()) == exact
}

test "what isn't plainly a proportion is refused" {
  text = each("", "%", ".%", "5", "0.05", "-1%", "100.01%", "1.2.3%", "1/0", "0/0", "3/2", "1/")
  expect parse_proportion(text) is none
}

test "the least and the greatest are found by value" {
  values = [Fraction(3, 6), Fraction(2, 3), Fraction(10, 100), Fraction(1, 2)]
  expect least(values) == Fraction(10, 100) and greatest(values) == Fraction(2, 3)
}

test "a rounded number is the nearest hundredth, and a half goes up" (above: u32, below: u16) {
  denominator = Int(below) + 1
  (whole, places) = Fraction(above, denominator).decimal_text().cut('.')
  some(digits) = places else panic("there's a point")
  hundredths = (whole + digits).to_int() else panic("the rest is digits")
  excess = hundredths * denominator - 100 * Int(above)
  expect digits.size == 2 and -denominator < 2 * excess <= denominator
}
