// Plans for the other modules' tests.
import ./chain { Chain }
import ./fraction { Fraction }
import ./plan { Band, InUse, Plan, ReleaseTable, Season }
import ./plan_file
import ./tariff { Price, Tariff }
import ./water { Units }

pub type Few = Int where 0 <= it <= 5

// A generated plan. Its amounts are few, so that ties, empty and full all come up often.
pub data SmallPlan {
  capacity: Few,
  limit_sixths: Sixths,
  has_needs: Bool,
  has_prices: Bool,
  season: SmallSeason,
  more_seasons: [SmallSeason?; 2],
  first_table: SmallTable,
  more_tables: [SmallTable?; 2],
  in_use: SmallInUse?,
}

// `table` is counted round the plan's tables, so it always names one.
pub data SmallInUse { table: Few, margin_sixths: Sixths? }

pub type Sixths = Int where 0 <= it <= 6

// `price` and `surplus_price` are positions in `prices`.
pub data SmallSeason {
  inflow: Few,
  more_inflows: [Few?; 2],
  irrigation: Few,
  need: Few,
  price: Few,
  surplus_price: Few?,
}

const prices: List<Price> = [1, 0, 0.01, 4.80, 3.25, 10]

// There's an entry for each level. Level 0 always begins a row.
pub data SmallTable { entries: [SmallEntry; 6], is_written_backward: Bool }
pub data SmallEntry { joins_row_below: Bool, releases: [Few; 3] }

fn SmallPlan.seasons(self) -> List<SmallSeason> {
  [@season] + @more_seasons.filter_map(season => season)
}

fn SmallPlan.tables(self) -> List<SmallTable> {
  [@first_table] + @more_tables.filter_map(table => table)
}

// What a table releases, worked out with no help from the plan's bands.
pub fn SmallPlan.release(self, table: Int, season: Int, level: Int) -> Int {
  entries = @tables()[table].entries
  var low = level
  while low > 0 and entries[low].joins_row_below { low -= 1 }
  entries[low].releases[season]
}

pub fn SmallPlan.plan(self) -> Plan {
  var seasons = List<Season>(), tables = List<ReleaseTable>()
  for index, season in @seasons() {
    var inflows: List<Units> = [season.inflow]
    for more in season.more_inflows {
      if more is some(inflow) { inflows.push(inflow) }
    }

    surplus_price: Price? = if @has_needs {
      season.surplus_price.map(at => prices[at])
    } else {
      none
    }

    seasons.push(Season {
      name: "s{index}",
      inflows,
      irrigation: season.irrigation / 2,
      need: if @has_needs { season.need / 2 } else { none },
      tariff: if @has_prices {
        Tariff { price: prices[season.price], surplus_price }
      } else {
        none
      },
    })
  }

  for index, table in @tables() {
    var bands = List<Band>()
    for level, entry in table.entries[..@capacity + 1] {
      if level > 0 and entry.joins_row_below {
        bands[bands.size - 1].high = level
      } else {
        releases = entry.releases[..seasons.size].map(release => Units(release))
        bands.push(Band { low: level, high: level, releases })
      }
    }

    tables.push(ReleaseTable { name: "t{index}", bands })
  }

  in_use = @in_use.map(given => InUse {
    name: "t{given.table % tables.size}",
    margin: if given.margin_sixths is some(sixths) { Fraction(sixths, 6) } else { Fraction(0, 1) },
  })

  Plan { capacity: @capacity, shortage_limit: Fraction(@limit_sixths, 6), seasons, tables, in_use }
}

// The plan as a user would write it.
pub fn SmallPlan.text(self) -> Text {
  plan = @plan()
  var lines: List<Text> = ["capacity {plan.capacity}", "shortage limit {@limit_sixths}/6"]
  if plan.in_use is some(in_use) { lines.push("in use {in_use.name}") }
  if @in_use is some(given) and given.margin_sixths is some(sixths) {
    lines.push("margin {sixths}/6")
  }

  for season in plan.seasons {
    lines.push("season {season.name}")
    lines.push("inflows {spaced(season.inflows)}")
    lines.push("irrigation {season.irrigation}")
    if season.need is some(need) { lines.push("need {need}") }
    if season.tariff is some(tariff) {
      lines.push("price {tariff.price}")
      if tariff.surplus_price is some(price) { lines.push("surplus price {price}") }
    }
  }

  for index, table in plan.tables {
    rows = table.bands.map(band => row_text(band))
    lines.push("table {table.name}")
    lines.append(if @tables()[index].is_written_backward { rows.reversed() } else { rows })
  }

  lines.join("\n")
}

// Uses the short forms wherever they fit.
fn row_text(band: Band) -> Text {
  levels = if band.low == band.high { "level {band.low}" } else { "levels {band.low}-{band.high}" }
  is_flat = band.releases.all(release => release == band.releases[0])
  "{levels} release {spaced(if is_flat { band.releases[..1] } else { band.releases[..] })}"
}

fn spaced(amounts: [Units]) -> Text { amounts.map(amount => "{amount}").join(" ") }

pub fn first_chain(plan: Plan) -> Chain { Chain(plan, plan.tables[0]) }

// To keep their plans short, the tests may end a line with a semicolon.
pub fn with_line_ends(text: Str) -> Text { text.replace(";", "\n") }

// Reads a plan in which a semicolon ends a line, and gives it a shortage limit of 25%.
pub fn plan_of(text: Str) -> Plan {
  plan_file.parse(with_line_ends("shortage limit 25%; {text}"))
}

pub fn chain_of(text: Str) -> Chain { first_chain(plan_of(text)) }

// A generated plan with one table, whose reservoir is deep enough to take decades to fill or drain.
pub data DeepPlan {
  capacity: Deep,
  season: DeepSeason,
  second_season: DeepSeason?,
  lowest_releases: [Trickle; 2],
  rows: [DeepRow?; 3],
}

pub data DeepSeason { inflow: Trickle, more_inflows: [Trickle?; 3] }

// A row that reaches this far down from the top, and overrides the earlier ones.
pub data DeepRow { depth: Depth, releases: [Trickle; 2] }

pub type Deep = Int where 25 <= it <= 50
pub type Depth = Int where 0 <= it <= 50
pub type Trickle = Int where 0 <= it <= 3

pub fn DeepPlan.release(self, season: Int, level: Int) -> Int {
  row = @rows.filter_map(row => row).last_where(row => @capacity - level <= row.depth)
    else return @lowest_releases[season]
  row.releases[season]
}

// The plan as a user would write it, with a semicolon at the end of each line.
pub fn DeepPlan.text(self) -> Text {
  seasons = [@season] + [@second_season].filter_map(season => season)
  var text = "capacity {@capacity};"
  for index, season in seasons {
    inflows = [season.inflow] + season.more_inflows.filter_map(inflow => inflow)
    text.add("season s{index}; inflows {spaced(inflows.map(n => Units(n)))}; irrigation 0;")
  }

  text.add("table t;")
  for level in 0..=@capacity {
    releases = List.filled_by(seasons.size, season => Units(@release(season, level)))
    text.add("level {level} release {spaced(releases)};")
  }

  text
}
