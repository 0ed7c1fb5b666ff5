import random

// The slow model: Bareiss's fraction-free elimination. Returns none if a leading minor is 0.
fn solve_plainly(equations: [List<Integer>]) -> Solution? {
  var rows = copy equations, previous = Integer.from_int(1)
  for step in 0..rows.size {
    pivot_row = copy rows[step]
    pivot = pivot_row[step]
    if pivot.is_zero() { return none }
    for index, edit row in rows {
      if index == step { continue }
      for column in step + 1..row.size {
        cross = row[column].mul(pivot).sub(row[step].mul(pivot_row[column]))
        row[column] = (cross.div_rem_truncated(previous) else panic("no minor is 0")).quotient
      }
    }

    previous = pivot
  }

  Solution { numerators: rows.map(row => row[rows.size]), denominator: previous }
}

fn expect_same_values(found: Solution, expected: Solution) {
  expect not found.denominator.is_zero()
  expect found.numerators.map(numerator => numerator.mul(expected.denominator))
    == expected.numerators.map(numerator => numerator.mul(found.denominator))
}

fn integers(numbers: [Int]) -> List<Integer> { numbers.map(n => Integer.from_int(n)) }

test "two equations" {
  expect_same_values(solve([integers([2, 1, 1]), integers([1, -3, 5])]), Solution {
    numerators: integers([8, -9]),
    denominator: Integer.from_int(7),
  })
}

test "a pivot that the first modulus divides" {
  expect_same_values(solve([integers([first_modulus, 3])]), Solution {
    numerators: integers([3]),
    denominator: Integer.from_int(first_modulus),
  })
}

type Count = Int where 0 <= it <= 5

// Cubes take several digits, and a small modulus often shares a factor with a pivot.
test "lifting agrees with plain elimination" (size: Count, numbers: [[Int; 6]; 5], small: u8?) {
  equations = List.filled_by(size, row => integers(numbers[row][..size + 1]).map(n => n.pow(3)))
  expected = solve_plainly(equations) else return
  modulus = if small is some(n) { Int(n) + 2 } else { first_modulus }
  expect_same_values(solve(equations, modulus), expected)
}

test "a large dense system agrees with plain elimination" {
  var rng = random.new(1)
  equations = List.filled_by(25, _ => {
    List.filled_by(26, _ => Integer.from_int(rng.below(1 << 40) - (1 << 39)).pow(3))
  })

  expect_same_values(solve(equations), solve_plainly(equations) else panic("a minor is 0"))
}

type RunLength = Int where 0 <= it <= 1000

// A number that has a factor in common with each of these moduli, and few other factors.
fn spoiler(lowest: Int, count: Int) -> Integer {
  var product = Integer.from_int(1)
  for modulus in lowest..lowest + count {
    if product.magnitude.gcd(Integer.from_int(modulus).magnitude).to_u64() == 1 {
      product = product.mul_int(modulus)
    }
  }

  product
}

// Small moduli keep the numbers short. Each equation spoils its own part of the run.
test "equations are solved however many moduli in a row fail" (runs: [RunLength; 2], right: Int) {
  [first, second] = [spoiler(2, runs[0]), spoiler(2 + runs[0], runs[1])]
  equations: List<List<Integer>> = [
    [first] + integers([0, right]),
    integers([1]) + [second] + integers([1]),
  ]

  expected = solve_plainly(equations) else panic("neither minor is 0")
  expect_same_values(solve(equations, 2), expected)
}
