// Finds the patterns that the level can settle into. This depends only on which moves can happen,
// and not on how likely they are. All levels here are those at the start of the year.
import graph { Graph }
import ./chain { Chain }
import ./water { Units }

// A closed class of the yearly chain. The lists are in rising order.
pub data Pattern {
  levels: List<Int>,           // each leads to all of the others, and to no level outside
  period: Int,                 // a level can only come back after a multiple of this many years
  certain_starts: List<Int>,   // these always end up in this pattern
  possible_starts: List<Int>,  // these end up in this one or another, as the inflows fall
} where levels.size > 0

// A Graph holds at most 2^30 nodes, and the search takes one for each level in each season.
pub fn can_search(capacity: Units, season_count: Size) -> Bool {
  i128(capacity + 1) * season_count <= 1 << 30
}

// Returns every pattern, in order of their lowest levels. There's always at least one.
pub fn find(chain: Chain) -> List<Pattern> {
  level_count = chain.capacity + 1
  moves = season_moves(chain)
  moves_back = moves.reversed()
  classes = closed_classes(moves)
  starts = classes.map(nodes => {
    // allow(slow-guard): the search visits each of these nodes anyway.
    is_reached = moves_back.reached(nodes)
    List.filled_by(level_count, level => level).filter(level => is_reached[level])
  })

  var ending_counts = List.filled(level_count, 0)
  for levels in starts {
    for level in levels { ending_counts[level] += 1 }
  }

  List.filled_by(classes.size, index => Pattern {
    levels: classes[index].filter(node => node < level_count),
    period: period(moves, classes[index][0]) / chain.stages.size,
    certain_starts: starts[index].filter(level => ending_counts[level] == 1),
    possible_starts: starts[index].filter(level => ending_counts[level] > 1),
  })
}

// A graph with a node for each season and level, numbered so that the first season's nodes are
// its levels. The last season leads back to the first.
fn season_moves(chain: Chain) -> Graph {
  level_count = chain.capacity + 1
  Graph.filled_by(chain.stages.size * level_count, (edit edges, node) => {
    season = node / level_count
    next_season = (season + 1) % chain.stages.size
    stage = chain.stages[season]
    for inflow in stage.inflows {
      edges.add(next_season * level_count + stage.flow(node % level_count, inflow).end_level)
    }
  })
}

// The strongly connected components that no edge leaves, each sorted, in order of their first
// nodes.
fn closed_classes(moves: Graph) -> List<List<Int>> {
  components = moves.strongly_connected_components()
  labels = components.labels
  closed = components.to_lists().filter(nodes => {
    nodes.all(node => moves.successors(node).all(next => labels[next] == labels[node]))
  })

  closed.map(nodes => nodes.sorted()).sorted_by(nodes => nodes[0])
}

// The greatest common divisor of the lengths of the cycles in `start`'s closed class. Any two
// routes to a node differ by a multiple of it, so each edge is compared with the first route found.
fn period(moves: Graph, start: Int) -> Int {
  var depths = Map.of_pairs([(start, 0)]), pending: List<Int> = [start], divisor = 0
  while pending.pop() is some(node) {
    depth = depths[node] + 1
    for target in moves.successors(node) {
      next = Int(target)
      if depths.get(next) is some(first_depth) {
        divisor = divisor.gcd((depth - first_depth).abs())
      } else {
        depths[next] = depth
        pending.push(next)
      }
    }
  }

  divisor
}
