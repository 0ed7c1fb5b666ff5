// Proves that a pattern has only one set of settled chances. There's no code here.
//
// Scale two settled lists of weights so that they agree at some goal, and take the amount by which
// the first exceeds the second at each level. That excess is settled too. Weight at any level that
// leads to the goal would leave some at the goal, where there's none. So there's no such excess.
import ./chain { Chain, Stage }
import ./routes { Steps, arrives, leads_to }
import ./water { Units }

pub proof fn settled_weights_agree(chain: Chain, a: [Int], b: [Int], level: Int, goal: Int) {
  require chain.is_settled_at(a), chain.is_settled_at(b)
  require 0 <= goal <= chain.capacity, leads_to(chain, level, goal)
  claim a[level] * b[goal] == b[level] * a[goal]

  // Neither exceeds the other.
  has_no_excess(chain, a, b, level, goal)
  has_no_excess(chain, b, a, level, goal)  // the other way round
}

proof fn has_no_excess(chain: Chain, a: [Int], b: [Int], level: Int, goal: Int) {
  require chain.is_settled_at(a), chain.is_settled_at(b)
  require 0 <= goal <= chain.capacity, leads_to(chain, level, goal)
  claim a[level] * b[goal] <= b[level] * a[goal]

  bound = Bound { a_scale: b[goal], b_scale: a[goal] }
  excess = range_list(0, a.size).map(at => max(bound.a_scale * a[at] - bound.b_scale * b[at], 0))
  excess_is_settled(chain, bound, a, b, excess)
  prove excess[goal] == 0  // The scales were chosen for this.
  prove every limit: Steps {
    if arrives(chain, 0, level, goal, limit.count) { excess[level] == 0 }
  } by {
    weight_arrives(chain, excess, 0, level, goal, limit.count)
  }
}

spec data Bound { a_scale: Int, b_scale: Int }

// At each level, `a` exceeds `b` by at most `excess`, once they're scaled.
spec fn Bound.holds(self, a: [Int], b: [Int], excess: [Int]) -> Bool {
  a.size == excess.size
    and b.size == excess.size
    and every at in 0..excess.size { @a_scale * a[at] <= @b_scale * b[at] + excess[at] }
}

spec fn has_no_negative(weights: [Int]) -> Bool {
  every weight in weights { weight >= 0 }
}

// A year can't lower the excess at any level, and it keeps the total. So it can't raise it either.
proof fn excess_is_settled(chain: Chain, bound: Bound, a: [Int], b: [Int], excess: [Int]) {
  require chain.is_settled_at(a), chain.is_settled_at(b), excess.size == a.size
  require every at in 0..a.size {
    excess[at] == max(bound.a_scale * a[at] - bound.b_scale * b[at], 0)
  }

  claim chain.is_settled_at(excess)

  year = chain.stages.size
  next = chain.after(excess, year)
  seasons_keep_bound(chain, bound, a, b, excess, year)
  seasons_keep_sign(chain, excess, year)
  seasons_keep_total(chain, excess, year)
  prove every at in 0..a.size { next[at] >= excess[at] * chain.ways(year) } by {
    prove chain.after(a, year)[at] == a[at] * chain.ways(year)
    prove chain.after(b, year)[at] == b[at] * chain.ways(year)
  }

  none_can_gain(excess, next, chain.ways(year))
}

proof fn none_can_gain(before: [Int], after: [Int], scale: Int) {
  require after.size == before.size, every at in 0..before.size { after[at] >= before[at] * scale }
  claim after.sum() >= before.sum() * scale
  claim if after.sum() == before.sum() * scale {
    every at in 0..before.size { after[at] == before[at] * scale }
  }

  if before.size > 0 {
    none_can_gain(before[..before.size - 1], after[..after.size - 1], scale)
  }
}

// Settled weight at a level that can arrive at the goal means weight at the goal.
proof fn weight_arrives(
  chain: Chain,
  weights: [Int],
  season: Int,
  level: Int,
  goal: Int,
  steps: Int,
) {
  require chain.is_settled_at(weights), 0 <= goal <= chain.capacity
  require 0 <= season < chain.stages.size, 0 <= level <= chain.capacity
  claim if arrives(chain, season, level, goal, steps) and chain.after(weights, season)[level] > 0 {
    weights[goal] > 0
  }

  decreases max(steps, 0)

  now = chain.after(weights, season)
  if steps > 0 and now[level] > 0 {
    stage = chain.stages[season]
    next_season = if season + 1 == chain.stages.size { 0 } else { season + 1 }
    seasons_keep_sign(chain, weights, season)
    prove every inflow in stage.inflows {
      if arrives(chain, next_season, stage.end_level(level, inflow), goal, steps - 1) {
        weights[goal] > 0
      }
    } by {
      end = stage.end_level(level, inflow)
      prove stage.ways(level, stage.inflows, end) > 0
      arriving_keeps_sign(stage, now, now.size, end)
      prove chain.after(weights, season + 1)[end] > 0
      weight_arrives(chain, weights, next_season, end, goal, steps - 1)
    }
  }
}

proof fn seasons_keep_bound(
  chain: Chain,
  bound: Bound,
  a: [Int],
  b: [Int],
  excess: [Int],
  count: Int,
) {
  require bound.holds(a, b, excess),
    excess.size == chain.capacity + 1,
    0 <= count <= chain.stages.size
  claim bound.holds(chain.after(a, count), chain.after(b, count), chain.after(excess, count))

  if count > 0 {
    done = count - 1
    seasons_keep_bound(chain, bound, a, b, excess, done)
    season_keeps_bound(
      chain.stages[done],
      bound,
      chain.after(a, done),
      chain.after(b, done),
      chain.after(excess, done),
    )
  }
}

proof fn season_keeps_bound(stage: Stage, bound: Bound, a: [Int], b: [Int], excess: [Int]) {
  require bound.holds(a, b, excess), excess.size == stage.capacity + 1
  claim bound.holds(stage.after(a), stage.after(b), stage.after(excess))

  prove every end in 0..a.size {
    bound.a_scale * stage.after(a)[end]
      <= bound.b_scale * stage.after(b)[end] + stage.after(excess)[end]
  } by {
    arriving_keeps_bound(stage, bound, a, b, excess, a.size, end)
  }
}

proof fn arriving_keeps_bound(
  stage: Stage,
  bound: Bound,
  a: [Int],
  b: [Int],
  excess: [Int],
  count: Int,
  end: Int,
) {
  require bound.holds(a, b, excess), excess.size == stage.capacity + 1, 0 <= count <= excess.size
  claim bound.a_scale * stage.arriving(a, count, end)
    <= bound.b_scale * stage.arriving(b, count, end) + stage.arriving(excess, count, end)

  if count > 0 {
    level = count - 1
    arriving_keeps_bound(stage, bound, a, b, excess, level, end)
  }
}

proof fn seasons_keep_sign(chain: Chain, weights: [Int], count: Int) {
  require has_no_negative(weights),
    weights.size == chain.capacity + 1,
    0 <= count <= chain.stages.size
  claim has_no_negative(chain.after(weights, count))

  if count > 0 { seasons_keep_sign(chain, weights, count - 1) }
}

proof fn arriving_keeps_sign(stage: Stage, weights: [Int], count: Int, end: Int) {
  require has_no_negative(weights), weights.size == stage.capacity + 1, 0 <= count <= weights.size
  claim stage.arriving(weights, count, end) >= 0
  claim every level in 0..count {
    if weights[level] > 0 and stage.ways(level, stage.inflows, end) > 0 {
      stage.arriving(weights, count, end) > 0
    }
  }

  if count > 0 { arriving_keeps_sign(stage, weights, count - 1, end) }
}

proof fn seasons_keep_total(chain: Chain, weights: [Int], count: Int) {
  require weights.size == chain.capacity + 1, 0 <= count <= chain.stages.size
  claim chain.after(weights, count).sum() == weights.sum() * chain.ways(count)

  if count > 0 {
    seasons_keep_total(chain, weights, count - 1)
    season_keeps_total(chain.stages[count - 1], chain.after(weights, count - 1))
  }
}

proof fn season_keeps_total(stage: Stage, weights: [Int]) {
  require weights.size == stage.capacity + 1
  claim stage.after(weights).sum() == weights.sum() * stage.inflows.size

  arriving_keeps_total(stage, weights, weights.size)
}

proof fn arriving_keeps_total(stage: Stage, weights: [Int], count: Int) {
  require weights.size == stage.capacity + 1, 0 <= count <= weights.size
  claim range_list(0, weights.size).sum(end => stage.arriving(weights, count, end))
    == weights[..count].sum() * stage.inflows.size

  if count > 0 {
    level = count - 1
    arriving_keeps_total(stage, weights, level)
    each_inflow_ends_once(stage, level, stage.inflows)
    ends = range_list(0, weights.size)
    sums_add(
      ends.map(end => stage.arriving(weights, level, end)),
      ends.map(end => weights[level] * stage.ways(level, stage.inflows, end)),
      ends.map(end => stage.arriving(weights, count, end)),
    )
  }
}

proof fn each_inflow_ends_once(stage: Stage, level: Int, inflows: [Units]) {
  require 0 <= level <= stage.capacity
  claim range_list(0, stage.capacity + 1).sum(end => stage.ways(level, inflows, end))
    == inflows.size

  if inflows.last() is some(last) {
    earlier = inflows[..inflows.size - 1]
    each_inflow_ends_once(stage, level, earlier)
    sum_differs_at(
      range_list(0, stage.capacity + 1),
      stage.end_level(level, last),
      end => stage.ways(level, inflows, end),
      end => stage.ways(level, earlier, end),
    )
  }
}

proof fn sums_add(a: [Int], b: [Int], both: [Int]) {
  require a.size == both.size, b.size == both.size
  require every at in 0..both.size { both[at] == a[at] + b[at] }
  claim both.sum() == a.sum() + b.sum()
}
