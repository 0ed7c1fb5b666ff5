// Exact fractions of any size. Rounding happens only in the functions that make text.
import big { Nat }

// A fraction that's 0 or more. It needn't be in lowest terms, so use `compare` and not `==`.
pub data Fraction { numerator: Nat, denominator: Nat } where not denominator.is_zero()

pub fn nat(n: Int) -> Nat {
  require n >= 0
  claim result.value() == n

  Nat.from_u64(u64(n))
}

pub fn Fraction.new(numerator: Int, denominator: Int) -> Fraction {
  require numerator >= 0, denominator > 0

  Fraction { numerator: nat(numerator), denominator: nat(denominator) }
}

// What "a <= b" means for two fractions.
pub spec fn at_most(a: Fraction, b: Fraction) -> Bool {
  a.numerator.value() * b.denominator.value() <= b.numerator.value() * a.denominator.value()
}

pub spec fn is_less(a: Fraction, b: Fraction) -> Bool { not at_most(b, a) }
pub spec fn is_same(a: Fraction, b: Fraction) -> Bool { at_most(a, b) and at_most(b, a) }

// Returns -1, 0 or 1, as this fraction is less than, equal to or greater than the other.
pub fn Fraction.compare(self, other: Fraction) -> Int {
  claim (result <= 0) == at_most(self, other)
  claim (result >= 0) == at_most(other, self)

  @numerator.mul(other.denominator).compare(other.numerator.mul(@denominator))
}

pub fn Fraction.is_at_most(self, other: Fraction) -> Bool {
  claim result == at_most(self, other)

  @compare(other) <= 0
}

pub fn least(values: [Fraction]) -> Fraction {
  require values.size > 0
  claim values.has(result) and every value in values { at_most(result, value) }

  var found = 0
  for index in 1..values.size {
    if values[index].compare(values[found]) < 0 { found = index }
  }

  values[found]
}

pub fn greatest(values: [Fraction]) -> Fraction {
  require values.size > 0
  claim values.has(result) and every value in values { at_most(value, result) }

  var found = 0
  for index in 1..values.size {
    if values[index].compare(values[found]) > 0 { found = index }
  }

  values[found]
}

// A fraction for claims, whose terms have no limit.
pub spec data Ratio { above: Int, below: Int }

pub spec fn Fraction.ratio(self) -> Ratio {
  Ratio { above: @numerator.value(), below: @denominator.value() }
}

pub spec fn Fraction.equals(self, other: Ratio) -> Bool {
  @numerator.value() * other.below == other.above * @denominator.value()
}

// Adds as at school, by multiplying across.
pub spec fn Ratio.plus(self, other: Ratio) -> Ratio {
  Ratio { above: @above * other.below + other.above * @below, below: @below * other.below }
}

pub spec fn plain_sum(terms: [Fraction]) -> Ratio {
  claim result.below > 0

  last = terms.last() else return Ratio { above: 0, below: 1 }
  plain_sum(terms[..terms.size - 1]).plus(last.ratio())
}

// Uses the least common denominator. The seasons' denominators are long and nearly the same, so
// their product would be many times longer.
pub fn Fraction.add(self, other: Fraction) -> Fraction {
  claim result.equals(@ratio().plus(other.ratio()))

  common = @denominator.gcd(other.denominator)
  own_scale = exact_quotient(other.denominator, common)
  other_scale = exact_quotient(@denominator, common)
  Fraction {
    numerator: @numerator.mul(own_scale).add(other.numerator.mul(other_scale)),
    denominator: @denominator.mul(own_scale),
  }
}

// This fraction, plus the given share of it.
pub fn Fraction.raised_by(self, share: Fraction) -> Fraction {
  claim result.numerator.value()
    == @numerator.value() * (share.denominator.value() + share.numerator.value())
  claim result.denominator.value() == @denominator.value() * share.denominator.value()

  Fraction {
    numerator: @numerator.mul(share.denominator.add(share.numerator)),
    denominator: @denominator.mul(share.denominator),
  }
}

pub fn sum(terms: [Fraction]) -> Fraction {
  claim result.equals(plain_sum(terms))

  var total = Fraction(0, 1)
  for done, term in terms {
    next = total.add(term)
    proof adding_keeps_equal(total, plain_sum(terms[..done]), term, next)
    total = next
  }

  total
}

proof fn adding_keeps_equal(before: Fraction, same: Ratio, term: Fraction, after: Fraction) {
  require before.equals(same), after.equals(before.ratio().plus(term.ratio()))
  claim after.equals(same.plus(term.ratio()))
}

// In lowest terms, as "3/8", or as "3" if it's whole.
pub fn Fraction.exact_text(self) -> Text {
  common = @numerator.gcd(@denominator)
  numerator = exact_quotient(@numerator, common)
  denominator = exact_quotient(@denominator, common)
  if denominator == nat(1) { "{numerator}" } else { "{numerator}/{denominator}" }
}

// To two places, with halves rounded up.
pub fn Fraction.decimal_text(self) -> Text {
  hundredths = quotient(@numerator.mul(nat(200)).add(@denominator), @denominator.mul(nat(2)))
  digits = hundredths.decimal().pad_start(3, '0')
  "{digits[..digits.size - 2]}.{digits[digits.size - 2..]}"
}

// A chance as a percentage. Only what can't happen is "0%", and only what must happen is "100%".
pub fn Fraction.percent_text(self) -> Text {
  if @numerator.is_zero() { return "0%" }
  if @numerator == @denominator { return "100%" }

  percent = Fraction { numerator: @numerator.mul(nat(100)), denominator: @denominator }
  match percent.decimal_text() {
    "0.00" => "<0.01%"
    "100.00" => ">99.99%"
    digits => "{digits}%"
  }
}

// Reads a chance or a share, from 0 to 1, that's written as "5%", "2.5%" or "1/20".
pub fn parse_proportion(text: Str) -> Fraction? {
  proportion = try if text.strip_suffix("%") is some(number) {
    parse_percent(number)
  } else {
    parse_ratio(text)
  }

  if proportion.is_at_most(Fraction(1, 1)) { proportion } else { none }
}

fn parse_percent(number: Str) -> Fraction? {
  (whole, after_point) = number.cut('.')
  places = after_point else ""
  numerator = try Nat.parse_decimal(whole + places)
  Fraction { numerator, denominator: nat(10).pow(places.size).mul(nat(100)) }
}

fn parse_ratio(text: Str) -> Fraction? {
  (above, below) = text.cut('/')
  numerator = try Nat.parse_decimal(above)
  denominator = try Nat.parse_decimal(try below)
  if denominator.is_zero() { none } else { Fraction { numerator, denominator } }
}

fn quotient(dividend: Nat, divisor: Nat) -> Nat {
  (dividend.div_rem(divisor) else panic("no divisor here is 0")).quotient
}

// The library's `gcd` has no proof, so this checks that what it returned is a divisor.
fn exact_quotient(dividend: Nat, divisor: Nat) -> Nat {
  claim result.value() * divisor.value() == dividend.value() and divisor.value() > 0

  division = dividend.div_rem(divisor) else panic("no divisor here is 0")
  if not division.remainder.is_zero() { panic("a common divisor leaves no remainder") }
  division.quotient
}
