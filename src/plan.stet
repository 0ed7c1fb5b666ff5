// What the committee gives: the reservoir, its seasons and the tables to compare.
import unicode
import ./fraction { Fraction }
import ./tariff { Tariff }
import ./water { Units }

// A larger capacity could use up a laptop's memory before anyone could stop the program.
pub const max_capacity = 5000

pub type Capacity = Int where 0 <= it <= max_capacity

pub data Plan {
  capacity: Capacity,
  shortage_limit: Fraction,
  seasons: List<Season>,  // in the order of the year
  tables: List<ReleaseTable>,
  in_use: InUse? = none,
}
  where seasons.size > 0,
    tables.size > 0,
    seasons.all(season => (season.need is none) == (seasons[0].need is none)),
    seasons.all(season => (season.tariff is none) == (seasons[0].tariff is none)),
    in_use is not some(current) or tables.any(table => table.name == current.name)

pub fn Plan.has_needs(self) -> Bool { @seasons[0].need is not none }
pub fn Plan.has_prices(self) -> Bool { @seasons[0].tariff is not none }

// The table that's followed today, in its own spelling. A change has to gain more than `margin`,
// which is a share of that table's figure.
pub data InUse { name: Text, margin: Fraction }

// Each observed inflow is as likely as any other, so one that's listed twice is twice as likely.
pub data Season {
  name: Text,
  inflows: List<Units>,
  irrigation: Units,
  need: Units? = none,  // the turbine water that keeps the village supplied
  tariff: Tariff? = none,
} where inflows.size > 0

// Every level from 0 to the capacity is in exactly one band.
pub data ReleaseTable { name: Text, bands: List<Band> }

// The turbine's release in each season, when the season starts at a level from `low` to `high`.
pub data Band { low: Units, high: Units, releases: List<Units> } where low <= high

const blank_braille_cell = "\u{2800}"

// What a reader can see of a name, leaving aside case, the kind and width of its spaces, and
// whether the Nepali vowel signs o and au were typed in one part or two.
pub fn appearance(name: Str) -> Text {
  visible = unicode.split_where(name, char => unicode.is_default_ignorable(char)).join("")
  spaced = unicode.words(visible.replace(blank_braille_cell, " ")).join(" ")
  unicode.name_key(spaced.replace("\u{93e}\u{947}", "\u{94b}").replace("\u{93e}\u{948}", "\u{94c}"))
}

// Each name can be seen, and no two look the same.
pub spec fn can_be_told_apart(names: [Text]) -> Bool {
  every later, name in names {
    appearance(name) != ""
      and every earlier in 0..later { appearance(names[earlier]) != appearance(name) }
  }
}

pub spec fn Plan.has_clear_names(self) -> Bool {
  can_be_told_apart(@tables.map(table => table.name))
    and can_be_told_apart(@seasons.map(season => season.name))
}

pub spec fn Band.covers(self, level: Int) -> Bool { @low <= level <= @high }

// There's nothing to guess: each level is in just one band, which has a release for each season.
pub spec fn ReleaseTable.is_complete(self, capacity: Int, season_count: Int) -> Bool {
  (every band in @bands { band.high <= capacity and band.releases.size == season_count })
    and every level in 0..=capacity { @bands.count(band => band.covers(level)) == 1 }
}

// Whether the table asks for this release when the season starts at this level.
pub spec fn ReleaseTable.asks_for(self, release: Int, season: Int, level: Int) -> Bool {
  any band in @bands {
    band.covers(level) and 0 <= season < band.releases.size and band.releases[season] == release
  }
}

pub fn ReleaseTable.release(self, season: Size, level: Units) -> Units {
  claim @asks_for(result, season, level)

  band = @bands.first_where(band => band.low <= level <= band.high)
    else panic("a table covers every level")
  band.releases[season]
}
