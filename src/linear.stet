// Solves linear equations exactly, by Dixon's p-adic lifting.
//
// Plain elimination does its n^3 steps on numbers that grow as long as the answer. This does them
// once on machine words, modulo the first number that works, which needn't be a prime. It then
// finds the answer's digits in that base one at a time. With enough digits, only one fraction of
// the right size matches them.
import big { Integer }
import parallel
import ./modular { Factors, Matrix, dot }

// Each unknown is its numerator over the denominator, which isn't 0.
pub data Solution { numerators: List<Integer>, denominator: Integer }

const first_modulus = (1 << 50) - 27  // a prime, so it nearly always works

// Each equation has a coefficient for each unknown, and then its right side. No leading principal
// minor may be 0. Only tests pass `lowest_modulus`: small moduli often fail, so short numbers are
// then enough to test the search for one.
pub fn solve(equations: [List<Integer>], lowest_modulus: Int = first_modulus) -> Solution {
  // Any modulus will do if it has no factor in common with a minor, as nearly any large prime
  // hasn't. Long minors can spoil any given number of moduli, but they have only so many prime
  // factors, so the search ends.
  var modulus = lowest_modulus
  loop {
    if solve_modulo(equations, modulus) is some(solution) { return solution }
    modulus += 1
  }
}

// Returns none if a leading principal minor has a factor in common with the modulus.
fn solve_modulo(equations: [List<Integer>], modulus: Int) -> Solution? {
  planes = digit_planes(equations, modulus)
  factors = try modular.factor(planes[0], modulus)

  // Two fractions whose terms are within the bound can't match modulo more than 2 * bound^2.
  bound = minor_bound(equations)
  needed = bound.mul(bound).mul_int(2)
  var power = Integer.from_int(1), digit_count = 0
  while power.compare(needed) <= 0 {
    power = power.mul_int(modulus)
    digit_count += 1
  }

  digits = lift(planes, factors, modulus, digit_count)
  residues = parallel.filled_by(equations.size, unknown => {
    var residue = Integer.from_int(0)
    for place in reverse digits { residue = residue.mul_int(modulus).add_int(place[unknown]) }
    residue
  })

  recover_fractions(residues, power, bound)
}

// Splits the equations into their digits in base `modulus`, with a matrix for each place, lowest
// first. A negative number has negative digits. There's always a first place.
fn digit_planes(equations: [List<Integer>], modulus: Int) -> List<Matrix> {
  base = Integer.from_int(modulus)
  zeros: Matrix = equations.map(equation => List.filled(equation.size, 0))
  var planes: List<Matrix> = [zeros]
  for row, equation in equations {
    for column, number in equation {
      var rest = number, place = 0
      while not rest.is_zero() {
        if place == planes.size { planes.push(zeros) }
        division = rest.div_rem_truncated(base) else panic("the modulus isn't 0")
        planes[place][row][column] = division.remainder.to_int() else panic("a digit fits an Int")
        rest = division.quotient
        place += 1
      }
    }
  }

  planes
}

// No determinant of the equations' columns is larger than the product of the rows' absolute sums.
// So by Cramer's rule, that bounds each unknown's numerator and their common denominator.
fn minor_bound(equations: [List<Integer>]) -> Integer {
  var bound = Integer.from_int(1)
  for equation in equations {
    var row_sum = Integer.from_int(0)
    for number in equation { row_sum = row_sum.add(number.abs()) }
    bound = bound.mul(row_sum)
  }

  bound
}

// Returns the unknowns' digits for each place, lowest first. As in long multiplication, each
// equation has to come out right in every place, given its carry from the places below.
fn lift(planes: [Matrix], factors: Factors, modulus: Int, digit_count: Int) -> Matrix {
  size = planes[0].size
  var digits = List<List<Int>>(), rests = List.filled(size, i128(0))
  for place in 0..digit_count {
    for row, edit rest in rests {
      if place < planes.size { rest += planes[place][row][size] }
      for higher in 1..min(place + 1, planes.size) {
        rest -= dot(digits[place - higher], planes[higher][row])
      }
    }

    found = factors.solve(rests)
    for row, edit rest in rests { rest = (rest - dot(found, planes[0][row])) / modulus }
    digits.push(found)
  }

  digits
}

// The unknowns share most of their denominator, so each is first multiplied by what's known of it.
// That usually leaves a whole number, which takes no work to recover.
fn recover_fractions(residues: [Integer], power: Integer, bound: Integer) -> Solution {
  one = Integer.from_int(1)
  var numerators = List<Integer>(), denominator = one
  for residue in residues {
    scaled = divide(residue.mul(denominator), power).remainder
    (numerator, missing_factor) = recover_fraction(scaled, power, bound)
    if missing_factor != one {
      for edit earlier in numerators { earlier = earlier.mul(missing_factor) }
      denominator = denominator.mul(missing_factor)
    }

    numerators.push(numerator)
  }

  Solution { numerators, denominator }
}

// The numerator and denominator, both within `bound`, of the fraction that's `residue` modulo
// `power`. This is the extended Euclidean algorithm, stopped halfway.
fn recover_fraction(residue: Integer, power: Integer, bound: Integer) -> (Integer, Integer) {
  var previous = (power, Integer.from_int(0)), current = (residue, Integer.from_int(1))
  while current.0.compare(bound) > 0 {
    division = divide(previous.0, current.0)
    next = (division.remainder, previous.1.sub(division.quotient.mul(current.1)))
    previous = replace(edit current, next)
  }

  current
}

fn divide(dividend: Integer, divisor: Integer) -> big.Division {
  dividend.div_rem_floor(divisor) else panic("no divisor here is 0")
}
