// Solves linear equations exactly.
import big { Integer }

// Each unknown is its numerator over the denominator, which isn't 0.
pub data Solution { numerators: List<Integer>, denominator: Integer }

// Each equation has a coefficient for each unknown, and then its right side. No leading principal
// minor may be 0, since rows are never swapped. This is Bareiss's fraction-free elimination.
pub fn solve(equations: [List<Integer>]) -> Solution {
  require equations.all(equation => equation.size == equations.size + 1)

  var rows = copy equations, previous = Integer.from_int(1)
  for step in 0..rows.size {
    pivot_row = copy rows[step]
    pivot = pivot_row[step]
    for index, edit row in rows {
      if index == step { continue }
      for column in step + 1..row.size {
        cross = row[column].mul(pivot).sub(row[step].mul(pivot_row[column]))
        row[column] = (cross.div_rem_truncated(previous) else panic("no minor is 0")).quotient
      }
    }

    previous = pivot
  }

  Solution { numerators: rows.map(row => row[rows.size]), denominator: previous }
}

test "two equations" {
  equations = [[2, 1, 1], [1, -3, 5]].map(row => row.map(n => Integer.from_int(n)))
  solution = solve(equations)
  expect "{solution.numerators} / {solution.denominator}" == "[-8, 9] / -7"
}
