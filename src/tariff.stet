// What the turbine's water earns.
import ./water { Units }

pub const max_price = 1_000_000_000

pub type Money = Decimal(2)
pub type Price = Money where 0 <= it <= max_price

// One season's prices for a unit of water. Units beyond the need earn the surplus price, if any.
pub data Tariff { price: Price, surplus_price: Price? = none }

// Reads digits, with an optional point and one or two more digits.
pub fn parse_price(word: Str) -> Price? {
  (whole, after_point) = word.cut('.')
  places = after_point else "0"
  if whole.to_u64() is none or places.to_u64() is none or places.size > 2 { return none }
  Price.of(try Money.read(word))
}

// A price has two places, so income is counted in hundredths, to keep it whole.
pub const income_scale = 100

// The income from this much turbine water, times `income_scale`.
pub fn Tariff.income(self, turbine: Units, need: Units) -> i128 {
  claim result == @expected_income(turbine, need) and result >= 0

  needed = min(turbine, need)
  surplus_price = @surplus_price else @price
  i128(needed) * @price.units + i128(turbine - needed) * surplus_price.units
}

pub spec fn Tariff.expected_income(self, turbine: Int, need: Int) -> Int {
  if @surplus_price is some(surplus_price) and turbine > need {
    need * @price.units + (turbine - need) * surplus_price.units
  } else {
    turbine * @price.units
  }
}

test "units beyond the need earn the surplus price, whether it's lower or higher" {
  lower = Tariff { price: 10, surplus_price: 8.40 }
  expect [0, 2, 3, 5].map(turbine => lower.income(turbine, 3)) == [0, 20_00, 30_00, 46_80]
  expect lower.income(5, 0) == 42_00
  expect Tariff { price: 0.01, surplus_price: 2 }.income(5, 3) == 4_03
  expect Tariff { price: 10 }.income(5, 3) == 50_00
}
