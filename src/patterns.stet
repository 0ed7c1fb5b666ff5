// Finds the patterns that the level can settle into. This depends only on which moves can happen,
// and not on how likely they are. All levels here are those at the start of the year.
import graph { Graph }
import ./chain { Chain }
import ./routes { leads_to }
import ./water { Units }

// A closed class of the yearly chain. The lists are in rising order.
pub data Pattern {
  levels: List<Int>,           // each leads to all of the others, and to no level outside
  period: Int,                 // a level can only come back after a multiple of this many years
  certain_starts: List<Int>,   // these always end up in this pattern
  possible_starts: List<Int>,  // these end up in this one or another, as the inflows fall
} where levels.size > 0

// A Graph holds at most 2^30 nodes, and the search takes one for each level in each season.
pub fn can_search(capacity: Units, season_count: Size) -> Bool {
  i128(capacity + 1) * season_count <= 1 << 30
}

// A pattern is known by its lowest level.
pub spec fn Pattern.home(self) -> Int { @levels[0] }

// How many of the patterns a year that starts at `level` can lead to.
pub spec fn ending_count(chain: Chain, patterns: [Pattern], level: Int) -> Int {
  patterns.count(pattern => leads_to(chain, level, pattern.home()))
}

// No pattern is missed, since every level leads to one. None is listed twice, since a pattern's own
// levels lead to no other. And each has just the starts that lead to it.
pub spec fn are_patterns_of(chain: Chain, patterns: [Pattern]) -> Bool {
  (every level in 0..=chain.capacity { ending_count(chain, patterns, level) > 0 })
    and every pattern in patterns { pattern.is_among(chain, patterns) }
}

pub spec fn Pattern.is_among(self, chain: Chain, patterns: [Pattern]) -> Bool {
  (every level in @levels { 0 <= level <= chain.capacity and @certain_starts.has(level) })
    and every level in 0..=chain.capacity {
      is_start = leads_to(chain, level, @home())
      endings = ending_count(chain, patterns, level)
      @certain_starts.has(level) == (is_start and endings == 1)
        and @possible_starts.has(level) == (is_start and endings > 1)
    }
}

// Returns every pattern, in order of their lowest levels. There's always at least one. The graph's
// searches only propose, and what they find is checked against the chain itself.
pub fn find(chain: Chain) -> List<Pattern> {
  claim are_patterns_of(chain, result)

  level_count = chain.capacity + 1
  moves = season_moves(chain)
  moves_back = moves.reversed()
  classes = closed_classes(moves).map(nodes => nodes.filter(node => node < level_count))
  starts = classes.map(class => starts_leading_to(chain, moves_back, class[0]))
  ending_counts = List.filled_by(level_count, level => starts.count(is_start => is_start[level]))
  if ending_counts.has(0) { panic("every level leads to a pattern") }

  found = List.filled_by(classes.size, index => {
    years = period(moves, classes[index][0]) / chain.stages.size
    with_starts(classes[index], years, starts[index], ending_counts)
  })

  prove every level in 0..level_count { ending_counts[level] == ending_count(chain, found, level) }
  prove every index in 0..found.size { found[index].is_among(chain, found) }
  found
}

// For each level, `is_start` says whether it leads to this pattern, and `ending_counts` to how
// many.
fn with_starts(levels: [Int], years: Int, is_start: [Bool], ending_counts: [Int]) -> Pattern {
  require is_start.size == ending_counts.size
  claim result.levels == levels
  claim every level in levels {
    0 <= level < is_start.size and result.certain_starts.has(level)
  }

  claim every level in 0..is_start.size {
    result.certain_starts.has(level) == (is_start[level] and ending_counts[level] == 1)
      and result.possible_starts.has(level) == (is_start[level] and ending_counts[level] > 1)
  }

  if not levels.all(level => is_start[level] and ending_counts[level] == 1) {
    panic("a pattern's levels lead to it, and to no other")
  }

  starts = List.filled_by(is_start.size, level => level).filter(level => is_start[level])
  certain_starts = starts.filter(level => ending_counts[level] == 1)
  possible_starts = starts.filter(level => ending_counts[level] > 1)
  prove every level in 0..is_start.size {
    certain_starts.has(level) == (is_start[level] and ending_counts[level] == 1)
  }

  Pattern { levels, period: years, certain_starts, possible_starts }
}

// For each level, whether it leads to `goal`.
fn starts_leading_to(chain: Chain, moves_back: Graph, goal: Int) -> List<Bool> {
  claim result.size == chain.capacity + 1
  claim every level, is_start in result { is_start == leads_to(chain, level, goal) }

  level_count = chain.capacity + 1
  var places: routes.Places = List.filled(chain.stages.size, List<Size?>.filled(level_count, none))

  // allow(slow-guard): there's only one node to check.
  for place, node in moves_back.reachable([goal]) {
    places[Int(node) / level_count][Int(node) % level_count] = place
  }

  routes.checked_starts(chain, goal, places) else panic("the search's answer is wrong")
}

// A graph with a node for each season and level, numbered so that the first season's nodes are
// its levels. The last season leads back to the first.
fn season_moves(chain: Chain) -> Graph {
  level_count = chain.capacity + 1
  Graph.filled_by(chain.stages.size * level_count, (edit edges, node) => {
    season = node / level_count
    next_season = (season + 1) % chain.stages.size
    stage = chain.stages[season]
    for inflow in stage.inflows {
      edges.add(next_season * level_count + stage.flow(node % level_count, inflow).end_level)
    }
  })
}

// The strongly connected components that no edge leaves, each sorted, in order of their first
// nodes.
fn closed_classes(moves: Graph) -> List<List<Int>> {
  components = moves.strongly_connected_components()
  labels = components.labels
  closed = components.to_lists().filter(nodes => {
    nodes.all(node => moves.successors(node).all(next => labels[next] == labels[node]))
  })

  closed.map(nodes => nodes.sorted()).sorted_by(nodes => nodes[0])
}

// The greatest common divisor of the lengths of the cycles in `start`'s closed class. Any two
// routes to a node differ by a multiple of it, so each edge is compared with the first route found.
fn period(moves: Graph, start: Int) -> Int {
  var depths = Map.of_pairs([(start, 0)]), pending: List<Int> = [start], divisor = 0
  while pending.pop() is some(node) {
    depth = depths[node] + 1
    for target in moves.successors(node) {
      next = Int(target)
      if depths.get(next) is some(first_depth) {
        divisor = divisor.gcd((depth - first_depth).abs())
      } else {
        depths[next] = depth
        pending.push(next)
      }
    }
  }

  divisor
}
