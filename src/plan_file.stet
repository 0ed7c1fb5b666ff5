// Reads a plan from its text. README.md describes the format.
import ./fraction { Fraction }
import ./plan {
  Band, Capacity, InUse, Plan, ReleaseTable, Season, appearance, can_be_told_apart, max_capacity,
}
import ./tariff { Price, Tariff, max_price }
import ./water { Units, max_units }

// `line` is none if the mistake is in the plan as a whole.
pub data Mistake { line: Int?, message: Text }

// A value with the number of its line, for the checks that wait until the whole plan has been read.
data Located<T> { line: Int, value: T }

// What has been read so far.
data Draft {
  capacity: Capacity? = none,
  shortage_limit: Fraction? = none,
  in_use: Located<Text>? = none,
  margin: Located<Fraction>? = none,
  seasons: List<SeasonDraft> = [],
  tables: List<TableDraft> = [],
  section: Section = :top,
}

type Section = top | season | table

data SeasonDraft {
  name: Located<Text>,
  inflows: List<Units> = [],
  irrigation: Units? = none,
  need: Units? = none,
  price: Price? = none,
  surplus_price: Located<Price>? = none,
}

data TableDraft { name: Located<Text>, rows: List<Located<Band>> = [] }

pub fn parse(text: Str) -> Plan {
  // A table with a gap, an overlap or a missing release is never accepted.
  claim if succeeds {
    every table in result.tables { table.is_complete(result.capacity, result.seasons.size) }
  }

  // The report refers to tables and seasons by name, so a name never stands for two.
  claim if succeeds { result.has_clear_names() }

  var draft = Draft {}
  for index, line in text.trim_prefix("\u{feff}").lines() {
    check_is_one_line(index + 1, line)
    draft.read_line(index + 1, without_comment(index + 1, line.words().list()))
  }

  draft.finish()
}

fn mistake(line: Int?, message: Str) -> Mistake { Mistake { line, message } }

// Editors disagree on whether these begin a new line, so we can't tell where a comment ends.
fn check_is_one_line(line: Int, text: Str) {
  if text.trim().chars.any(char => is_unusual_break(char)) {
    advice = "save the plan with LF or CR LF line endings"
    fail mistake(line, "this line has an unusual line break in it; {advice}")
  }
}

fn is_unusual_break(char: Char) -> Bool {
  char is '\r' | '\u{b}' | '\u{c}' | '\u{85}' | '\u{2028}' | '\u{2029}'
}

// Spreadsheets write `#N/A` for a missing reading, so after a line's first word, only a `#` by
// itself begins a comment.
fn without_comment(line: Int, words: [Str]) -> [Str] {
  if words is [first, ..] and first.starts_with("#") { return words[..0] }

  content = words[..words.find("#") else words.size]
  if content.first_where(word => word.has('#')) is some(word) {
    advice = "to make the rest of a line a comment, put a space on each side of the '#'"
    fail mistake(line, "'{word}' has a '#' outside a comment; {advice}")
  }

  content
}

fn Draft.read_line(edit self, line: Int, words: [Str]) {
  match words {
    [] => {}
    ["capacity", amount] => {
      set_once(edit @capacity, line, "the capacity", () => parse_capacity(line, amount))
    }
    ["shortage", "limit", chance] => {
      set_once(edit @shortage_limit, line, "the shortage limit", () => parse_limit(line, chance))
    }
    ["in", "use", _, ..] => {
      name = Located { line, value: words[2..].join(" ") }
      set_once(edit @in_use, line, "the table in use", () => name)
    }
    ["margin", share] => set_once(edit @margin, line, "the margin", () => parse_margin(line, share))
    ["season", _, ..] => {
      @seasons.push(SeasonDraft { name: parse_name(line, words[1..]) })
      @section = :season
    }
    ["inflows", _, ..] => {
      edit season = @open_season(line)
      for word in words[1..] { season.inflows.push(parse_units(line, word)) }
    }
    ["irrigation", amount] => {
      edit season = @open_season(line)
      set_once(edit season.irrigation, line, "the irrigation", () => parse_units(line, amount))
    }
    ["need", amount] => {
      edit season = @open_season(line)
      set_once(edit season.need, line, "the need", () => parse_units(line, amount))
    }
    ["price", amount] => {
      edit season = @open_season(line)
      set_once(edit season.price, line, "the price", () => parse_price(line, amount))
    }
    ["surplus", "price", amount] => {
      edit season = @open_season(line)
      set_once(edit season.surplus_price, line, "the surplus price", () => {
        Located { line, value: parse_price(line, amount) }
      })
    }
    ["table", _, ..] => {
      @tables.push(TableDraft { name: parse_name(line, words[1..]) })
      @section = :table
    }
    ["level" | "levels", range, "release", _, ..] => {
      if @section != :table { fail mistake(line, "this belongs under a 'table' line") }
      @tables[@tables.size - 1].rows.push(parse_row(line, range, words[3..]))
    }
    else => fail mistake(line, "expected {expectation(words)}")
  }
}

// The value is read last, so that a repeated line is refused as a repeat even if its value is bad.
fn set_once<T>(edit field: T?, line: Int, subject: Str, read_value: fn() -> T fails Mistake) {
  if field is not none { fail mistake(line, "{subject} is given twice") }
  field = read_value()
}

// The lines that `read_line` takes, as the messages give them. A plan may omit an optional one.
table LineForm   | keyword: Str     | operands: Str                | is_optional: Bool {
  capacity       | "capacity"       | "UNITS"                      | false
  shortage_limit | "shortage limit" | "CHANCE"                     | false
  in_use         | "in use"         | "NAME"                       | true
  margin         | "margin"         | "SHARE"                      | true
  season         | "season"         | "NAME"                       | false
  inflows        | "inflows"        | "UNITS ..."                  | false
  irrigation     | "irrigation"     | "UNITS"                      | false
  need           | "need"           | "UNITS"                      | true
  price          | "price"          | "AMOUNT"                     | true
  surplus_price  | "surplus price"  | "AMOUNT"                     | true
  table          | "table"          | "NAME"                       | false
  levels         | "levels"         | "LOW-HIGH release UNITS ..." | false
}

fn LineForm.begins_with(self, word: Str) -> Bool {
  word == @keyword.cut(' ').0 or (self is :levels and word == "level")
}

// What a line that can't be read should have been.
fn expectation(words: [Str]) -> Text {
  form = LineForm.all.first_where(form => form.begins_with(words[0]))
    else return "{every_keyword()}, not '{words[0]}'"
  expected = "'{form.keyword} {form.operands}'"

  // The owner asked that a mistake in an optional line show the bad word, so those are quoted.
  if form.is_optional { "{expected}, not '{words.join(" ")}'" } else { expected }
}

fn every_keyword() -> Text {
  keywords = LineForm.all.map(form => form.keyword)
  last = keywords.size - 1
  "{keywords[..last].join(", ")} or {keywords[last]}"
}

fn Draft.open_season(edit self, line: Int) -> edit SeasonDraft fails Mistake {
  if @section != :season { fail mistake(line, "this belongs under a 'season' line") }
  @seasons[@seasons.size - 1]
}

fn parse_units(line: Int, word: Str) -> Units {
  if word.to_u64() is some(number) and Units.of(number) is some(units) { return units }
  fail mistake(line, "'{word}' isn't a whole number from 0 to {max_units}")
}

fn parse_capacity(line: Int, word: Str) -> Capacity {
  if word.to_u64() is some(number) and Capacity.of(number) is some(capacity) { return capacity }
  if word.bytes.all(byte => byte.is_digit()) {
    fail mistake(line, "the capacity can be at most {max_capacity}; try a larger unit of water")
  }

  fail mistake(line, "'{word}' isn't a whole number from 0 to {max_capacity}")
}

fn parse_limit(line: Int, word: Str) -> Fraction {
  fraction.parse_proportion(word)
    else fail mistake(line, "'{word}' isn't a chance from 0% to 100%, such as 2.5% or 1/20")
}

fn parse_margin(line: Int, word: Str) -> Located<Fraction> {
  share = fraction.parse_proportion(word)
    else fail mistake(line, "'{word}' isn't a margin from 0% to 100%, such as 2.5% or 1/20")
  Located { line, value: share }
}

fn parse_price(line: Int, word: Str) -> Price {
  tariff.parse_price(word)
    else fail mistake(line, "'{word}' isn't a price from 0 to {max_price}, such as 10, 4.8 or 8.40")
}

fn parse_name(line: Int, words: [Str]) -> Located<Text> {
  name = words.join(" ")
  if name.chars.any(char => char.is_unsafe_to_print()) {
    fail mistake(line, "the name has a character that can't be printed")
  }

  Located { line, value: name }
}

fn check_names(names: [Located<Text>]) {
  claim if succeeds { can_be_told_apart(names.map(name => name.value)) }

  var seen = Set<Text>()
  for name in names {
    shown = appearance(name.value)
    if shown == "" { fail mistake(name.line, "the name is blank") }
    if not seen.add(shown) {
      fail mistake(name.line, "the name '{name.value}' is used twice")
    }
  }
}

fn parse_row(line: Int, range: Str, amounts: [Str]) -> Located<Band> {
  (first, rest) = range.cut('-')
  last = rest else first
  if first.is_empty() or last.is_empty() {
    fail mistake(line, "'{range}' isn't a level or a range of levels, such as 4 or 0-3")
  }

  low = parse_units(line, first)
  high = parse_units(line, last)
  if low > high { fail mistake(line, "the levels {range} run backward") }
  Located {
    line,
    value: Band { low, high, releases: amounts.map(word => parse_units(line, word)) },
  }
}

fn Draft.finish(self) -> Plan {
  claim if succeeds { result.has_clear_names() }

  capacity = @capacity else fail mistake(none, "the plan has no 'capacity' line")
  shortage_limit = @shortage_limit else fail mistake(none, "the plan has no 'shortage limit' line")
  if @seasons.is_empty() { fail mistake(none, "the plan has no season") }
  if @tables.is_empty() { fail mistake(none, "the plan has no table") }

  check_names(@seasons.map(season => season.name))
  check_names(@tables.map(table => table.name))

  seasons = @seasons.map(season => season.finish())
  check_all_or_none(@seasons, "need", season => season.need is not none)
  check_all_or_none(@seasons, "price", season => season.price is not none)

  tables = @tables.map(table => table.finish(capacity, seasons.size))
  prove seasons.map(season => season.name) == @seasons.map(season => season.name.value)
  prove tables.map(table => table.name) == @tables.map(table => table.name.value)
  Plan { capacity, shortage_limit, seasons, tables, in_use: @find_in_use(tables) }
}

fn Draft.find_in_use(self, tables: [ReleaseTable]) -> InUse? {
  if @margin is some(margin) and @in_use is none {
    fail mistake(margin.line, "a margin requires an 'in use' line")
  }

  written = try @in_use
  shown = appearance(written.value)
  table = tables.first_where(table => appearance(table.name) == shown)
    else fail mistake(written.line, "the plan has no table named '{written.value}'")
  InUse { name: table.name, margin: @margin?.value else Fraction(0, 1) }
}

fn SeasonDraft.finish(self) -> Season {
  claim if succeeds { result.name == @name.value }

  if @inflows.is_empty() {
    fail mistake(@name.line, "this season has no 'inflows' line")
  }

  irrigation = @irrigation else fail mistake(@name.line, "this season has no 'irrigation' line")
  Season { name: @name.value, inflows: @inflows, irrigation, need: @need, tariff: @tariff() }
}

fn SeasonDraft.tariff(self) -> Tariff? {
  if @surplus_price is some(surplus) {
    var missing = List<Text>()
    if @need is none { missing.push("a 'need' line") }
    if @price is none { missing.push("a 'price' line") }
    if not missing.is_empty() {
      fail mistake(surplus.line, "a surplus price requires {missing.join(" and ")} in its season")
    }
  }

  Tariff { price: try @price, surplus_price: @surplus_price?.value }
}

fn check_all_or_none(seasons: [SeasonDraft], keyword: Str, has_line: fn(SeasonDraft) -> Bool) {
  if seasons.any(has_line) and seasons.first_where(season => not has_line(season)) is some(season) {
    fail mistake(
      season.name.line,
      "this season has no '{keyword}' line; if one has it, they all must",
    )
  }
}

fn TableDraft.finish(self, capacity: Units, season_count: Size) -> ReleaseTable {
  claim if succeeds {
    result.name == @name.value and result.is_complete(capacity, season_count)
  }

  var bands = List<Band>(), next_level = 0
  for row in @rows.sorted_by(row => row.value.low) {
    invariant 0 <= next_level <= capacity + 1
    invariant every band in bands {
      band.high < next_level and band.releases.size == season_count
    }

    invariant every level in 0..=capacity {
      bands.count(band => band.covers(level)) == Int(level < next_level)
    }

    band = row.value
    if band.high > capacity {
      fail mistake(row.line, "level {band.high} is above the capacity of {capacity}")
    }

    if band.low < next_level { fail mistake(row.line, "level {band.low} is in two rows") }
    if band.low > next_level { break }
    bands.push(Band { ..band, releases: release_by_season(row, season_count) })
    next_level = band.high + 1
  }

  if next_level <= capacity {
    fail mistake(@name.line, "this table has no row for level {next_level}")
  }

  ReleaseTable { name: @name.value, bands }
}

fn release_by_season(row: Located<Band>, season_count: Size) -> List<Units> {
  releases = row.value.releases
  if releases.size == season_count { return releases }
  if releases.size == 1 { return List.filled(season_count, releases[0]) }
  fail mistake(
    row.line,
    "expected one release for each season ({season_count}) or one for all, not {releases.size}",
  )
}
