import ./samples { chain_of }

// Season a changes nothing. In season b, level 1 can fall to 0 and level 2 to 1, but 3 stays full.
const sinking = """
  capacity 3
  season a; inflows 0; irrigation 0
  season b; inflows 0 1; irrigation 0
  table t; levels 0-2 release 0 1; level 3 release 0
  """

test "a right answer is accepted" {
  expect checked_starts(chain_of(sinking), 0, [[0, 3, 5, none], [1, 2, 4, none]])
    == [true, true, true, false]
}

test "a wrong answer is refused" {
  wrong: Places = each(
    [[0, 3, none, none], [1, 2, none, none]],  // misses level 2
    [[0, 3, 5, 6], [1, 2, 4, 7]],              // has level 3 lead to the goal by way of itself
    [[0, 3, 5, 6], [1, 2, 4, 6]],
    [[none, none, none, none], [none, none, none, none]],  // misses the goal
    [[0, 3, 5], [1, 2, 4]],
    [[0, 3, 5, none]],
  )
  expect checked_starts(chain_of(sinking), 0, wrong) is none
}
