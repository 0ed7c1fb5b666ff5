import ./fraction { nat }
import ./samples { SmallPlan, chain_of, first_chain }

// The level falls by 1 in one year of three, and rises by 1 in the others.
fn random_walk(capacity: Int) -> Chain {
  chain_of("""
    capacity {capacity}; season a; inflows 0 2 2; irrigation 1
    table t; levels 0-{capacity} release 0
    """)
}

test "in a random walk, each level is twice as likely as the one below" {
  chain = random_walk(each(0, 1, 3, 80))
  found = weights(chain, patterns.find(chain)[0])
  for level, weight in found { expect weight == found[0].shl(level) }
}

test "the check refuses weights that aren't settled" {
  chain = random_walk(2)
  pattern = patterns.find(chain)[0]
  expect is_settled(chain, pattern, [3, 6, 12].map(n => nat(n)))
  wrong: List<Int> = each([1, 2, 5], [4, 2, 1], [0, 0, 0], [1, 2])
  expect not is_settled(chain, pattern, wrong.map(n => nat(n)))
}

test "the check refuses a blend of two patterns" {
  chain = chain_of("capacity 1; season a; inflows 0; irrigation 0; table t; levels 0-1 release 0")
  expect not is_settled(chain, patterns.find(chain)[0], [nat(1), nat(1)])
}

test "every pattern settles" (small: SmallPlan) {
  chain = first_chain(small.plan())
  for pattern in patterns.find(chain) { expect is_settled(chain, pattern, weights(chain, pattern)) }
}
