// Solves for the settled weights of the levels in one pattern.
import big { Integer, Nat }
import parallel
import ./chain { Chain, values }
import ./linear
import ./patterns { Pattern }

// Whether the weights are settled, and just the pattern's levels have any.
pub spec fn are_weights_of(chain: Chain, pattern: Pattern, candidate: [Int]) -> Bool {
  chain.is_settled_at(candidate)
    and every level, weight in candidate { (weight > 0) == pattern.levels.has(level) }
}

// Returns a weight for each level at the start of the year.
pub fn weights(chain: Chain, pattern: Pattern) -> List<Nat> {
  claim is_settled(chain, pattern, result)
  claim are_weights_of(chain, pattern, values(result))

  solution = linear.solve(balance_equations(chain, pattern.levels))
  var found = List.filled(chain.capacity + 1, Nat.zero())
  for index, weight in solution.numerators + [solution.denominator] {
    found[pattern.levels[index]] = weight.magnitude
  }

  if not is_settled(chain, pattern, found) { panic("the solver's answer isn't settled") }
  found
}

// Whether just the pattern's levels have weight, and a year leaves their chances exactly as they
// were. A pattern has only one such set of chances, as uniqueness.stet proves, so nothing else
// about the solver is trusted.
pub fn is_settled(chain: Chain, pattern: Pattern, candidate: [Nat]) -> Bool {
  claim if result { are_weights_of(chain, pattern, values(candidate)) }

  if candidate.size != chain.capacity + 1 { return false }
  ways_in_year = chain.ways_in_year()
  List.filled_by(candidate.size, level => level).filter(level => not candidate[level].is_zero())
      == pattern.levels
    and chain.advance(candidate) == candidate.map(weight => weight.mul(ways_in_year))
}

// Says of each level but the last that a year takes as much weight from it as it brings. The last
// level's weight is fixed at 1. Every level leads to that one, so no principal minor is 0.
fn balance_equations(chain: Chain, levels: [Int]) -> List<List<Integer>> {
  ways_in_year = chain.ways_in_year().to_integer()
  years = parallel.map(levels, level => chain.year_from(level))
  last = levels.size - 1
  List.filled_by(last, row => {
    var equation = years.map(year => year[levels[row]].to_integer().neg())
    equation[row] = equation[row].add(ways_in_year)
    equation[last] = equation[last].neg()
    equation
  })
}
