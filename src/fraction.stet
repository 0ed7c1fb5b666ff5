// Exact fractions of any size. Rounding happens only in the functions that make text.
import big { Nat }

// A fraction that's 0 or more. It needn't be in lowest terms, so compare by `is_at_most` and not
// by `==`.
pub data Fraction { numerator: Nat, denominator: Nat } where not denominator.is_zero()

pub fn nat(n: Int) -> Nat {
  require n >= 0
  claim result.value() == n

  Nat.from_u64(u64(n))
}

pub fn Fraction.new(numerator: Int, denominator: Int) -> Fraction {
  require numerator >= 0, denominator > 0

  Fraction { numerator: nat(numerator), denominator: nat(denominator) }
}

// What "a <= b" means for two fractions.
pub spec fn at_most(a: Fraction, b: Fraction) -> Bool {
  a.numerator.value() * b.denominator.value() <= b.numerator.value() * a.denominator.value()
}

pub fn Fraction.is_at_most(self, other: Fraction) -> Bool {
  claim result == at_most(self, other)

  @numerator.mul(other.denominator).compare(other.numerator.mul(@denominator)) <= 0
}

pub fn Fraction.equals(self, other: Fraction) -> Bool {
  @is_at_most(other) and other.is_at_most(self)
}

pub fn Fraction.add(self, other: Fraction) -> Fraction {
  Fraction {
    numerator: @numerator.mul(other.denominator).add(other.numerator.mul(@denominator)),
    denominator: @denominator.mul(other.denominator),
  }
}

pub fn sum(terms: [Fraction]) -> Fraction {
  var total = Fraction(0, 1)
  for term in terms { total = total.add(term) }
  total
}

// In lowest terms, as "3/8", or as "3" if it's whole.
pub fn Fraction.exact_text(self) -> Text {
  common = @numerator.gcd(@denominator)
  numerator = quotient(@numerator, common)
  denominator = quotient(@denominator, common)
  if denominator == nat(1) { "{numerator}" } else { "{numerator}/{denominator}" }
}

// To two places, with halves rounded up.
pub fn Fraction.decimal_text(self) -> Text {
  hundredths = quotient(@numerator.mul(nat(200)).add(@denominator), @denominator.mul(nat(2)))
  digits = hundredths.decimal().pad_start(3, '0')
  "{digits[..digits.size - 2]}.{digits[digits.size - 2..]}"
}

// A chance as a percentage. Only what can't happen is "0%", and only what must happen is "100%".
pub fn Fraction.percent_text(self) -> Text {
  if @numerator.is_zero() { return "0%" }
  if @numerator == @denominator { return "100%" }

  percent = Fraction { numerator: @numerator.mul(nat(100)), denominator: @denominator }
  match percent.decimal_text() {
    "0.00" => "<0.01%"
    "100.00" => ">99.99%"
    digits => "{digits}%"
  }
}

// Reads a chance from 0 to 1 that's written as "5%", "2.5%" or "1/20".
pub fn parse_chance(text: Str) -> Fraction? {
  chance = try if text.strip_suffix("%") is some(number) {
    parse_percent(number)
  } else {
    parse_ratio(text)
  }

  if chance.is_at_most(Fraction(1, 1)) { chance } else { none }
}

fn parse_percent(number: Str) -> Fraction? {
  (whole, after_point) = number.cut('.')
  places = after_point else ""
  numerator = try Nat.parse_decimal(whole + places)
  Fraction { numerator, denominator: nat(10).pow(places.size).mul(nat(100)) }
}

fn parse_ratio(text: Str) -> Fraction? {
  (above, below) = text.cut('/')
  numerator = try Nat.parse_decimal(above)
  denominator = try Nat.parse_decimal(try below)
  if denominator.is_zero() { none } else { Fraction { numerator, denominator } }
}

fn quotient(dividend: Nat, divisor: Nat) -> Nat {
  (dividend.div_rem(divisor) else panic("no divisor here is 0")).quotient
}
