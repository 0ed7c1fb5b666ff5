// What the committee gives: the reservoir, its seasons and the tables to compare.
import ./fraction { Fraction }
import ./water { Units }

pub data Plan {
  capacity: Units,
  shortage_limit: Fraction,
  seasons: List<Season>,  // in the order of the year
  tables: List<ReleaseTable>,
} where seasons.size > 0, tables.size > 0

// Each observed inflow is as likely as any other, so one that's listed twice is twice as likely.
pub data Season { name: Text, inflows: List<Units>, irrigation: Units } where inflows.size > 0

// Every level from 0 to the capacity is in exactly one band.
pub data ReleaseTable { name: Text, bands: List<Band> }

// The turbine's release in each season, when the season starts at a level from `low` to `high`.
pub data Band { low: Units, high: Units, releases: List<Units> } where low <= high

pub fn ReleaseTable.release(self, season: Size, level: Units) -> Units {
  band = @bands.first_where(band => band.low <= level <= band.high)
    else panic("a table covers every level")
  band.releases[season]
}
