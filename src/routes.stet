// Says what it means for one level to lead to another, and checks a search's answer against that.
import ./chain { Chain }

// Whether some run of inflows takes a year that starts at `level` to one that starts at `goal`.
// A level leads to itself.
pub spec fn leads_to(chain: Chain, level: Int, goal: Int) -> Bool {
  0 <= level <= chain.capacity and any limit: Steps { arrives(chain, 0, level, goal, limit.count) }
}

pub spec data Steps { count: Int }

// The same from the start of any season, in at most `steps` seasons.
pub spec fn arrives(chain: Chain, season: Int, level: Int, goal: Int, steps: Int) -> Bool {
  require 0 <= season < chain.stages.size, 0 <= level <= chain.capacity
  decreases max(steps, 0)

  if season == 0 and level == goal { return true }
  if steps <= 0 { return false }
  stage = chain.stages[season]
  next_season = if season + 1 == chain.stages.size { 0 } else { season + 1 }
  any inflow in stage.inflows {
    arrives(chain, next_season, stage.end_level(level, inflow), goal, steps - 1)
  }
}

// The answer of a search backward from a goal. For each season and level, it has how many others
// were found before that one, or none if it wasn't found.
pub type Places = List<List<Size?>>

// For each level, whether it leads to `goal`. Returns none if the search has made a mistake.
pub fn checked_starts(chain: Chain, goal: Int, places: Places) -> List<Bool>? {
  claim if result is some(starts) {
    starts.size == chain.capacity + 1
      and every level, is_start in starts { is_start == leads_to(chain, level, goal) }
  }

  if places.size != chain.stages.size { return none }
  if places.any(row => row.size != chain.capacity + 1) { return none }
  is_right = every season in 0..places.size {
    every level in 0..=chain.capacity { is_place_right(chain, goal, places, season, level) }
  }

  if not is_right { return none }
  prove every level in 0..=chain.capacity {
    (places[0][level] is not none) == leads_to(chain, level, goal)
  } by {
    found_if_it_leads(chain, goal, places, level)
  }

  places[0].map(place => place is not none)
}

// What's found is the goal, or is a move away from something that was found earlier. What isn't
// found has no move to anything that is.
fn is_place_right(chain: Chain, goal: Int, places: Places, season: Int, level: Int) -> Bool {
  require 0 <= season < chain.stages.size, 0 <= level <= chain.capacity
  proved require has_shape(chain, places)
  claim result == fits(chain, goal, places, season, level)

  stage = chain.stages[season]
  next = places[if season + 1 == places.size { 0 } else { season + 1 }]
  is_goal = season == 0 and level == goal
  if places[season][level] is some(place) {
    is_goal or stage.inflows.any(inflow => {
      next[stage.flow(level, inflow).end_level] is some(earlier) and earlier < place
    })
  } else {
    not is_goal and stage.inflows.all(inflow => next[stage.flow(level, inflow).end_level] is none)
  }
}

spec fn has_shape(chain: Chain, places: Places) -> Bool {
  places.size == chain.stages.size and every row in places { row.size == chain.capacity + 1 }
}

spec fn fits(chain: Chain, goal: Int, places: Places, season: Int, level: Int) -> Bool {
  require 0 <= season < chain.stages.size, 0 <= level <= chain.capacity, has_shape(chain, places)

  stage = chain.stages[season]
  next = places[if season + 1 == places.size { 0 } else { season + 1 }]
  is_goal = season == 0 and level == goal
  if places[season][level] is some(place) {
    is_goal or any inflow in stage.inflows {
      next[stage.end_level(level, inflow)] is some(earlier) and earlier < place
    }
  } else {
    not is_goal and every inflow in stage.inflows { next[stage.end_level(level, inflow)] is none }
  }
}

spec fn all_fit(chain: Chain, goal: Int, places: Places) -> Bool {
  has_shape(chain, places) and every season in 0..places.size {
    every level in 0..=chain.capacity { fits(chain, goal, places, season, level) }
  }
}

proof fn found_if_it_leads(chain: Chain, goal: Int, places: Places, level: Int) {
  require all_fit(chain, goal, places), 0 <= level <= chain.capacity
  claim (places[0][level] is not none) == leads_to(chain, level, goal)

  prove every limit: Steps {
    if arrives(chain, 0, level, goal, limit.count) { places[0][level] is not none }
  } by {
    found_if_it_arrives(chain, goal, places, 0, level, limit.count)
  }

  if places[0][level] is some(place) {
    limit = Steps { count: place }
    found_if_it_arrives(chain, goal, places, 0, level, limit.count)
  }
}

// By induction on the steps. A place's number is enough steps, since each move lowers it.
proof fn found_if_it_arrives(
  chain: Chain,
  goal: Int,
  places: Places,
  season: Int,
  level: Int,
  steps: Int,
) {
  require all_fit(chain, goal, places), 0 <= season < places.size, 0 <= level <= chain.capacity
  claim if arrives(chain, season, level, goal, steps) { places[season][level] is not none }
  claim if places[season][level] is some(place) and place <= steps {
    arrives(chain, season, level, goal, steps)
  }

  decreases max(steps, 0)

  if steps > 0 {
    stage = chain.stages[season]
    next_season = if season + 1 == places.size { 0 } else { season + 1 }
    prove every inflow in stage.inflows {
      end = stage.end_level(level, inflow)
      does_arrive = arrives(chain, next_season, end, goal, steps - 1)
      if places[next_season][end] is some(place) {
        place >= steps or does_arrive
      } else {
        not does_arrive
      }
    } by {
      found_if_it_arrives(
        chain,
        goal,
        places,
        next_season,
        stage.end_level(level, inflow),
        steps - 1,
      )
    }
  }
}
