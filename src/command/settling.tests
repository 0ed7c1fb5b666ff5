// How the levels settle: several patterns, cycles and slow starts.
import big { Nat }
import server/scenarios
import ../fraction { Fraction, nat }
import ../main { report_on, with_tool }

with scenarios

test "the report says when the pattern depends on the starting level" {
  plan = """
    capacity 4; shortage limit 5%; season all; inflows 1 3; irrigation 0
    table trap; levels 0-1 release 4; level 2 release 2; levels 3-4 release 0
    """
  expected = """
    Table trap
      The long-run pattern depends on the starting level. There are 2 patterns.

      Pattern 1 is reached from levels 0-1, and sometimes from level 2.
      Years come to start at level 0.
      Season  Shortage  Fields short  Empty  Spill  Turbine  Spilled
      all         100%            0%   100%     0%     2.00     0.00  over the limit

      Pattern 2 is reached from levels 3-4, and sometimes from level 2.
      Years come to start at level 4.
      Season  Shortage  Fields short  Empty  Spill  Turbine  Spilled
      all           0%            0%     0%   100%     0.00     2.00

    Ranking
      #  Table  Worst shortage  Turbine a year  Spilled a year  Limit
      1  trap             100%            0.00            2.00  broken  depends on the starting level (worst shown)

    No table is recommended, because every one breaks the shortage limit.

    """
  with_tool(() => { expect report_on(plan).ends_with(expected) })
}

test "the report says when the level goes round a cycle" {
  plan = """
    capacity 1; shortage limit 5%; season all; inflows 1; irrigation 0
    table flip; level 0 release 0; level 1 release 2
    """
  expected = """
    Table flip
      From any level, years come to start at levels 0-1.
      The level follows a 2-year cycle, whose timing depends on the starting level.
      These odds are averages over the cycle.
      Season  Shortage  Fields short   Empty  Spill  Turbine  Spilled
      all           0%            0%  50.00%     0%     1.00     0.00
    """
  with_tool(() => { expect report_on(plan).contains(expected) })
}

test "each pattern has its own cycle and its own levels" {
  plan = """
    capacity 3; shortage limit 10%; season Year; inflows 1; irrigation 0
    table Round; level 0 release 1; levels 1-2 release 0; level 3 release 3
    """
  ending = """
    Table Round
      The long-run pattern depends on the starting level. There are 2 patterns.

      Pattern 1 is reached from level 0.
      Years come to start at level 0.
      Season  Shortage  Fields short  Empty  Spill  Turbine  Spilled
      Year          0%            0%   100%     0%     1.00     0.00

      The chance that each season starts at each level:
      Level  Year
          0  100%

      Pattern 2 is reached from levels 1-3.
      Years come to start at levels 1-3.
      The level follows a 3-year cycle, whose timing depends on the starting level.
      These odds are averages over the cycle.
      Season  Shortage  Fields short  Empty  Spill  Turbine  Spilled
      Year          0%            0%     0%     0%     1.00     0.00

      The chance that each season starts at each level:
      Level    Year
          1  33.33%
          2  33.33%
          3  33.33%

    Ranking
      #  Table  Worst shortage  Turbine a year  Spilled a year  Limit
      1  Round              0%            1.00            0.00  kept   depends on the starting level (worst shown)

    Recommended: Round

    """
  with_tool(() => { expect report_on(plan, "--levels").ends_with(ending) })
}

test "the report warns of a long run that takes billions of years to come" {
  plan = """
    capacity 20; shortage limit 5%
    season Year; inflows 4 4 4 4 4 4 4 4 4 9; irrigation 0
    table Trap; levels 0-19 release 7; levels 20 release 4
    table Safe; levels 0-20 release 3
    """
  ending = """
    Table Trap
      Slow to settle: from levels 0-19, it will probably take over 30 years.
      From any level, years come to start at level 20.
      Season  Shortage  Fields short  Empty   Spill  Turbine  Spilled
      Year          0%            0%     0%  10.00%     4.00     0.50

    Table Safe
      From any level, years come to start at level 20.
      Season  Shortage  Fields short  Empty  Spill  Turbine  Spilled
      Year          0%            0%     0%   100%     3.00     1.50

    Ranking
      #  Table  Worst shortage  Turbine a year  Spilled a year  Limit
      1  Trap               0%            4.00            0.50  kept   slow to settle
      2  Safe               0%            3.00            1.50  kept

    Recommended: Trap

    """
  with_tool(() => { expect report_on(plan).ends_with(ending) })
}

test "a start that takes 31 years is slow, and one that takes 30 isn't" {
  plan = """
    capacity 32; shortage limit 0%
    season Wet; inflows 3; irrigation 0
    season Dry; inflows 0; irrigation 1
    table Creep; levels 0-32 release 1 0
    """
  ending = """
    Table Creep
      Slow to settle: from level 0, it will probably take over 30 years.
      From any level, years come to start at level 31.
      Season  Shortage  Fields short  Empty  Spill  Turbine  Spilled
      Wet            0             0      0      1        1        1
      Dry            0             0      0      0        0        0

      The chance that each season starts at each level:
      Level  Wet  Dry
         31    1    0
         32    0    1

    Ranking
      #  Table  Worst shortage  Turbine a year  Spilled a year  Limit
      1  Creep               0               1               1  kept   slow to settle

    Recommended: Creep

    """
  with_tool(() => { expect report_on(plan, "--exact --levels").ends_with(ending) })
}

test "a table can have both several patterns and slow starts" {
  plan = """
    capacity 100; shortage limit 1/2
    season Year; inflows 2 3; irrigation 0
    table Split; levels 0 release 3; levels 1 release 0; levels 2 release 4; levels 3-100 release 0
    table Open; levels 0-100 release 10
    table Drain; levels 0-100 release 3
    """
  ending = """
    Table Drain
      Slow to settle: from levels 16-100, it will probably take over 30 years.
      From any level, years come to start at level 0.
      Season  Shortage  Fields short  Empty  Spill  Turbine  Spilled
      Year      50.00%            0%   100%     0%     2.50     0.00

    Table Split
      The long-run pattern depends on the starting level. There are 2 patterns.
      Slow to settle: from levels 1, 3-24, it will probably take over 30 years.

      Pattern 1 is reached from level 0, and sometimes from level 2.
      Years come to start at level 0.
      Season  Shortage  Fields short  Empty  Spill  Turbine  Spilled
      Year      50.00%            0%   100%     0%     2.50     0.00

      Pattern 2 is reached from levels 1, 3-100, and sometimes from level 2.
      Years come to start at level 100.
      Season  Shortage  Fields short  Empty  Spill  Turbine  Spilled
      Year          0%            0%     0%   100%     0.00     2.50

    Table Open
      From any level, years come to start at level 0.
      Season  Shortage  Fields short  Empty  Spill  Turbine  Spilled
      Year        100%            0%   100%     0%     2.50     0.00  over the limit

    Ranking
      #  Table  Worst shortage  Turbine a year  Spilled a year  Limit
      1  Drain          50.00%            2.50            0.00  kept    slow to settle
      2  Split          50.00%            0.00            2.50  kept    depends on the starting level (worst shown), and slow to settle
      3  Open             100%            2.50            0.00  broken

    Recommended: Drain

    """
  with_tool(() => { expect report_on(plan).ends_with(ending) })
}

// The product of the distinct smallest prime factors of the 1,000 numbers from 2^50 - 27 upward,
// which are the first moduli that the solver tries.
const awkward_hex = """
  7e2977faab5b9a4696f3a264e54f9b6ba3e75217a0147aef60aae4619b34bc23380252c5edf1643c81b87b22e5
  7b38c03f0abc73332dead560592a2eb0529343cc738511b6722f965016045e0e274ce45105293615f89438211b
  b59b6a2facf5cf72abd12a60756a676f3b4fb4b9b37f4f33ac31be7f5704793fd69b785a3497e68f935259ac58
  93444713d564eace06bddb8efb6f372f7e9ad551b84989a1a93414b4149e4ca45d700992423804cf844258c023
  107b6066db7c803da97cf0d49c8eaa66194ef94352224c9ec51a26a5ddb2ca90b02dcfd1c81b479c4441fae2f0
  35ffacafa99a37719a54982ac07d0870211fb881d5cede4f01325368f6c40c3052ac3303b3e215cba5d7c13788
  7702ef28805bab3550c85114a8fd4d6779923974260f9320309ad95207ec720a8a9ba1a7e6a55c323c66d48b08
  87195134638c31dd12443d47e33d14cab15b91295823b5b5e98a8d21c9df9557cb6b3a603e0d2
  """

// Each season keeps the level in one year of two. In the other, it fills the reservoir if its bit
// is set, and otherwise empties it.
test "a plan whose odds share a factor with a thousand moduli gets its report" {
  awkward = Nat.parse_radix(awkward_hex.replace("\n", ""), 16, 707) else panic("it's hexadecimal")
  seasons = List.filled_by(2828, index => {
    "season {index}; inflows 1 {if awkward.has_bit(index) { 2 } else { 0 }}; irrigation 0;"
  })

  plan = "capacity 1; shortage limit 100%; {seasons.join("")} table t; levels 0-1 release 1"
  whole = nat(1).shl(2828).checked_sub(nat(1)) else panic("it's positive")
  starts_full = Fraction { numerator: awkward, denominator: whole }
  with_tool(() => {
    printed = report_on(plan, "--exact --levels")
    expect printed.ends_with("\nRecommended: t\n")

    levels = printed.cut_text("at each level:\n").1 else ""
    expect levels.lines()[2].words().list()[..2] == ["1", starts_full.exact_text()]
  })
}
