// Why the outlooks are all the ways that the levels can settle.
part of odds

proof fn no_outlook_is_missed(chain: Chain, found: TableOdds) {
  require found.is_for(chain)
  claim every other: Weights {
    if chain.is_settled_at(other.by_level) { found.blends_to(other.by_level) }
  } by {
    prove every level in 0..=chain.capacity {
      any outlook in found.outlooks { outlook.accounts_for(other.by_level, level) }
    } by {
      level_is_accounted_for(chain, found, other.by_level, level)
    }
  }
}

// The level leads to some pattern, and that pattern's outlook accounts for it.
proof fn level_is_accounted_for(chain: Chain, found: TableOdds, weights: [Int], level: Int) {
  require found.is_for(chain), chain.is_settled_at(weights), 0 <= level <= chain.capacity
  claim any outlook in found.outlooks { outlook.accounts_for(weights, level) }

  listed = found.outlooks.map(outlook => outlook.pattern)
  prove patterns.ending_count(chain, listed, level) > 0
  if listed.find_where(pattern => leads_to(chain, level, pattern.home())) is some(index) {
    outlook = found.outlooks[index]
    home_has_weight(chain, found, index)
    uniqueness.settled_weights_agree(
      chain,
      weights,
      outlook.start_weights(),
      level,
      outlook.pattern.home(),
    )
  }
}

proof fn home_has_weight(chain: Chain, found: TableOdds, index: Int) {
  require found.is_for(chain), 0 <= index < found.outlooks.size
  claim chain.is_settled_at(found.outlooks[index].start_weights())
  claim 0 <= found.outlooks[index].pattern.home() <= chain.capacity
  claim found.outlooks[index].start_weights()[found.outlooks[index].pattern.home()] > 0
}

proof fn several_if_start_matters(chain: Chain, found: TableOdds) {
  require found.is_for(chain)
  claim (found.outlooks.size > 1) == chain.depends_on_start()

  if found.outlooks.size > 1 {
    first = Weights { by_level: found.outlooks[0].start_weights() }
    second = Weights { by_level: found.outlooks[1].start_weights() }
    first_two_are_apart(chain, found)
    one = found.outlooks[0].pattern.home()
    two = found.outlooks[1].pattern.home()
    prove first.by_level[one] * second.by_level[two] != second.by_level[one] * first.by_level[two]
  } else {
    prove every a: Weights {
      every b: Weights {
        if chain.is_settled_at(a.by_level) and chain.is_settled_at(b.by_level) {
          are_in_proportion(a.by_level, b.by_level)
        }
      }
    } by {
      one_pattern_settles_one_way(chain, found, a.by_level, b.by_level)
    }
  }
}

// If the first outlook had weight at the second's home, that level would lead to both.
proof fn first_two_are_apart(chain: Chain, found: TableOdds) {
  require found.is_for(chain), found.outlooks.size > 1
  claim found.outlooks[0].start_weights().get(found.outlooks[1].pattern.home()) == 0

  listed = found.outlooks.map(outlook => outlook.pattern)
  prove listed[0].is_among(chain, listed) and listed[1].is_among(chain, listed)
}

proof fn one_pattern_settles_one_way(chain: Chain, found: TableOdds, a: [Int], b: [Int]) {
  require found.is_for(chain), found.outlooks.size == 1
  require chain.is_settled_at(a), chain.is_settled_at(b)
  claim are_in_proportion(a, b)

  own = found.outlooks[0].start_weights()
  home = found.outlooks[0].pattern.home()
  prove every level in 0..a.size { a[level] * own[home] == own[level] * a[home] } by {
    level_is_accounted_for(chain, found, a, level)
  }

  // Like `a`, `b` is a multiple of the one outlook's weights.
  prove every level in 0..a.size { b[level] * own[home] == own[level] * b[home] } by {
    level_is_accounted_for(chain, found, b, level)  // for the same reason
  }

  multiples_are_in_proportion(own, home, a, b)
}

proof fn multiples_are_in_proportion(own: [Int], home: Int, a: [Int], b: [Int]) {
  require a.size == own.size, b.size == own.size, 0 <= home < own.size, own[home] > 0
  require every level in 0..a.size { a[level] * own[home] == own[level] * a[home] }
  require every level in 0..a.size { b[level] * own[home] == own[level] * b[home] }
  claim are_in_proportion(a, b)

  prove every i in 0..a.size {
    every j in 0..a.size { a[i] * b[j] == b[i] * a[j] }
  } by {
    prove (a[i] * own[home]) * (b[j] * own[home]) == (own[i] * a[home]) * (own[j] * b[home])
    prove (b[i] * own[home]) * (a[j] * own[home]) == (own[i] * b[home]) * (own[j] * a[home])
  }
}
