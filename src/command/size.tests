// The warning about a large plan, and the refusal of a huge one.
import server/scenarios
import ../main { refusal, run_on, with_tool }

with scenarios

const size_warning =
  "release-odds: this many levels may take a lot of time and memory; try a larger unit of water\n"

const capacity_refusal = "line 1: the capacity can be at most 5000; try a larger unit of water"

// An easy plan of any size, since every season either keeps the level or ends empty.
fn easy_plan(capacity: Int, season_count: Int = 1) -> Text {
  seasons =
    List.filled_by(season_count, index => "season s{index}; inflows 6000 20000; irrigation 6000;")
  "capacity {capacity}; shortage limit 1/2; {seasons.join("")}"
    + "table Open; levels 0-{capacity} release 14000"
}

test "one warning comes just above a capacity of 2,000, or 24,000 for all of the seasons" {
  (capacity, season_count, is_large) = each(
    (2000, 1, false),
    (2001, 1, true),
    (2000, 12, false),
    (2000, 13, true),
    (2001, 13, true),
    (1846, 13, false),
    (1847, 13, true),
    (100, 240, false),
    (100, 241, true),
    (200, 365, true),
  )
  with_tool(() => {
    result = run_on(easy_plan(capacity, season_count))
    expect result.exit_code == 0 and result.stdout.ends_with("\nRecommended: Open\n")
    expect result.stderr == if is_large { size_warning } else { "" }
  })
}

test "a capacity of 5000 gets its report, and other amounts may be larger" {
  ending = """
    Table Open
      From any level, years come to start at level 0.
      Season  Shortage  Fields short  Empty  Spill  Turbine  Spilled
      s0        50.00%            0%   100%     0%  7000.00     0.00

    Ranking
      #  Table  Worst shortage  Turbine a year  Spilled a year  Limit
      1  Open           50.00%         7000.00            0.00  kept

    Recommended: Open

    """
  with_tool(() => {
    result = run_on(easy_plan(5000))
    expect result.exit_code == 0 and result.stderr == size_warning
    expect result.stdout.starts_with("Capacity: 5,000 units\n") and result.stdout.ends_with(ending)
  })
}

test "a capacity above 5000 is refused, as in a plan in cubic meters" {
  cubic_meters = """
    capacity 200000
    shortage limit 10%
    season Monsoon
    inflows 242201 319325 181033 274179 351931 228117 147364 297737 266219 203439
    irrigation 20000
    season Autumn
    inflows 91537 127993 70464 106386 137090 89952 50034 117297 94363 83748
    irrigation 20000
    season Winter
    inflows 39685 41674 25200 30501 50365 30416 18870 40150 36245 23548
    irrigation 30000
    season Spring
    inflows 26915 40475 18644 33632 57174 28123 19058 33818 45663 23782
    irrigation 50000
    table Balanced
    levels 0-49999 release 100000 30000 0 0
    levels 50000-99999 release 120000 50000 20000 20000
    levels 100000-200000 release 120000 70000 60000 60000
    """
  with_tool(() => {
    // The smallest comes first, so that this test can fail without using up the memory.
    for plan in [5001, 1 << 30, 1_000_000_000_000_000_000].map(n => easy_plan(n)) + [cubic_meters] {
      expect run_on(plan) == refusal(capacity_refusal)
    }
  })
}
