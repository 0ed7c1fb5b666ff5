// Where the water goes in one season.

// The spec sets no limit. This one only keeps the sum of two amounts inside an Int.
pub const max_units = 1_000_000_000_000_000_000

pub type Units = Int where 0 <= it <= max_units

// What's asked of the reservoir in one season.
pub data Demand { irrigation: Units, turbine: Units }

pub data Flow { irrigation: Units, turbine: Units, spill: Units, end_level: Units }

// Shares out the stored water and the season's inflow. The inflow can be used as it arrives, so
// only what's left after the demand can spill.
pub fn share(capacity: Units, level: Units, inflow: Units, demand: Demand) -> Flow {
  require level <= capacity

  // No water appears or vanishes.
  claim level + inflow == result.irrigation + result.turbine + result.spill + result.end_level
  claim result.end_level <= capacity

  // Nobody gets more than they asked for, and irrigation comes before everything else.
  claim result.irrigation <= demand.irrigation and result.turbine <= demand.turbine
  claim if result.irrigation < demand.irrigation { result.irrigation == level + inflow }

  // Water is never kept from the turbine, or spilled while there's room for it.
  claim if result.turbine < demand.turbine { result.end_level == 0 and result.spill == 0 }
  claim if result.spill > 0 { result.end_level == capacity }

  available = level + inflow
  irrigation = min(demand.irrigation, available)
  turbine = min(demand.turbine, available - irrigation)
  left = available - irrigation - turbine
  end_level = min(left, capacity)
  Flow { irrigation, turbine, spill: left - end_level, end_level }
}

test "a wet season meets the demand, fills the reservoir and spills the rest" {
  expect share(10, 8, 9, Demand { irrigation: 2, turbine: 3 })
    == Flow { irrigation: 2, turbine: 3, spill: 2, end_level: 10 }
}

test "in a dry season the turbine goes short first" {
  demand = Demand { irrigation: 2, turbine: 3 }
  expect share(10, 2, 1, demand) == Flow { irrigation: 2, turbine: 1, spill: 0, end_level: 0 }
  expect share(10, 0, 1, demand) == Flow { irrigation: 1, turbine: 0, spill: 0, end_level: 0 }
}

test "the largest amounts don't overflow" {
  expect share(max_units, max_units, max_units, Demand { irrigation: 0, turbine: 0 })
    == Flow { irrigation: 0, turbine: 0, spill: max_units, end_level: max_units }
}
