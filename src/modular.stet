// Linear equations modulo a number of about 50 bits, so that long sums of products fit an i128.

pub type Matrix = List<List<Int>>

// An LU factorization. `lower` has each row up to the diagonal, where it would have a 1, and
// `upper` has each column down to and including the diagonal.
pub type Factors { modulus: Int, lower: Matrix, upper: Matrix, pivot_inverses: List<Int> }

// Factors the square at the left of `rows`. Returns none if a leading principal minor has a factor
// in common with the modulus, since rows are never swapped.
pub fn factor(rows: Matrix, modulus: Int) -> Factors? {
  var lower = List<List<Int>>(), upper = List.filled(rows.size, List<Int>())
  var pivot_inverses = List<Int>()
  for index, row in rows {
    var multipliers = List<Int>()
    for column in 0..rows.size {
      rest = reduce(row[column] - dot(multipliers, upper[column]), modulus)
      if column < index {
        multipliers.push(reduce(i128(rest) * pivot_inverses[column], modulus))
      } else {
        upper[column].push(rest)
      }
    }

    pivot_inverses.push(try inverse(upper[index][index], modulus))
    lower.push(multipliers)
  }

  Factors { modulus, lower, upper, pivot_inverses }
}

// The unknowns for these right sides, each from 0 up to the modulus.
pub fn Factors.solve(self, right: [i128]) -> List<Int> {
  var values = List<Int>()
  for index, row in @lower {
    values.push(reduce(right[index] - dot(row, values), @modulus))
  }

  var rests = values.map(value => i128(value))
  for index, column in reverse @upper {
    value = reduce(i128(reduce(rests[index], @modulus)) * @pivot_inverses[index], @modulus)
    values[index] = value
    for row in 0..index { rests[row] -= i128(column[row]) * value }
  }

  values
}

// The dot product of `short` with the start of `long`.
pub fn dot(short: [Int], long: [Int]) -> i128 {
  require short.size <= long.size

  var total: i128 = 0
  for index, value in short { total += i128(value) * long[index] }
  total
}

fn reduce(value: i128, modulus: Int) -> Int { Int(value % modulus).floor_mod(modulus) }

// The extended Euclidean algorithm.
fn inverse(value: Int, modulus: Int) -> Int? {
  var remainder = modulus, next_remainder = value, multiple = 0, next_multiple = 1
  while next_remainder != 0 {
    quotient = remainder / next_remainder
    (remainder, next_remainder) = (next_remainder, remainder % next_remainder)
    (multiple, next_multiple) = (next_multiple, multiple - quotient * next_multiple)
  }

  if remainder == 1 { multiple.floor_mod(modulus) } else { none }
}

expect inverse(3, 10) == 7 and inverse(4, 10) is none and inverse(0, 7) is none
expect factor([[2, 1], [1, -3]], 11).map(factors => factors.solve([1, 5])) == [9, 5]
expect factor([[2, 1], [1, -3]], 7) is none
