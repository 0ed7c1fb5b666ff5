import ./samples { SmallPlan, with_line_ends }

const sample = """
  capacity 4  # in thousands of cubic meters
  shortage limit 10%

  season Early monsoon
    inflows 3 5
    inflows 5
    irrigation 0
  season हिउँद
    irrigation 1
    inflows 0 1

  table Careful
    levels 2-4 release 3 1
    level 0 release 0
    level 1 release 2
  """

fn edited(from: Str, to: Str) -> Text { sample.replace(from, to) }

// The sample, after these lines. A semicolon ends a line.
fn with_first_lines(lines: Str) -> Text { with_line_ends("{lines};") + sample }

// A plan whose two seasons also have these lines, each ended by a semicolon. The first season is on
// line 3, and these lines of it begin at 6.
fn with_season_lines(wet: Str, dry: Str) -> Text {
  with_line_ends(
    "capacity 0; shortage limit 1%; season Wet; inflows 2; irrigation 0; {wet}"
      + "season Dry; inflows 1; irrigation 0; {dry} table t; level 0 release 1"
  )
}

// "accepted", or the mistake's line and message. The line is 0 for the plan as a whole.
fn complaint(text: Str) -> Text {
  _ = parse(text) catch e { return "{e.line else 0}: {e.message}" }
  "accepted"
}

test "a plan is read in full" {
  expect parse(sample) == Plan {
    capacity: 4,
    shortage_limit: Fraction(10, 100),
    seasons: [
      Season { name: "Early monsoon", inflows: [3, 5, 5], irrigation: 0 },
      Season { name: "हिउँद", inflows: [0, 1], irrigation: 1 },
    ],
    tables: [
      ReleaseTable {
        name: "Careful",
        bands: [
          Band { low: 0, high: 0, releases: [0, 0] },
          Band { low: 1, high: 1, releases: [2, 2] },
          Band { low: 2, high: 4, releases: [3, 1] },
        ],
      },
    ],
  }
}

test "a plan that's written out reads back the same" (small: SmallPlan) {
  expect parse(small.text()) == small.plan()
}

type Inflows = List<Units> where it.size > 0

test "every inflow of a long record is kept" (inflows: Inflows) {
  record = List.filled(100, inflows).flat_map(copies => copy copies[..])
  line = record.map(inflow => "{inflow}").join(" ")
  expect parse(edited("0 1", line)).seasons[1].inflows == record
}

test "a file from Windows reads the same" {
  expect parse("\u{feff}" + edited("\n", "\r\n")) == parse(sample)
}

test "no line is lost or run into another, however the one before it ends" {
  // These are all of Unicode's line breaks, and two that come of converting a file wrongly.
  (ending, is_read) = each(
    ("\n", true),
    ("\r\n", true),
    ("\r\r\n", true),
    ("\n\r", true),
    ("\r", false),
    ("\u{b}", false),
    ("\u{c}", false),
    ("\u{85}", false),
    ("\u{2028}", false),
    ("\u{2029}", false),
  )
  comment = each("", " # a note")
  lines = sample.lines().filter(line => not line.is_blank())
  for count in 1..lines.size {
    text = lines[..count].join("\n") + comment + ending + lines[count..].join("\n")
    if is_read {
      expect parse(text) == parse(sample)
    } else {
      expect complaint(text).starts_with("{count}: this line has an unusual line break")
    }
  }
}

test "a name may have the joiners that Nepali is written with" {
  expect parse(edited("Careful", "गर्\u{200d}यो")).tables[0].name == "गर्\u{200d}यो"
}

test "a line that can't be read is refused" {
  expect complaint(edited("capacity 4", "capacity 4 units")) == "1: expected 'capacity UNITS'"
  expect complaint(edited("inflows 0 1", "inflows")) == "10: expected 'inflows UNITS ...'"
  expect complaint(edited("table", "tabel"))
    == "12: expected capacity, shortage limit, in use, margin, season, inflows, irrigation, need, "
      + "price, surplus price, table or levels, not 'tabel'"
  expect complaint(edited("10%", "0.1"))
    == "2: '0.1' isn't a chance from 0% to 100%, such as 2.5% or 1/20"
  expect complaint(edited("2-4", "4-2")) == "13: the levels 4-2 run backward"
  expect complaint(edited("2-4", "2-"))
    == "13: '2-' isn't a level or a range of levels, such as 4 or 0-3"
  expect complaint(edited("Careful", "a\u{1b}b"))
    == "12: the name has a character that can't be printed"
}

test "a line that stops after its first word is told its form" {
  (word, expected) = each(
    ("capacity", "'capacity UNITS'"),
    ("shortage", "'shortage limit CHANCE'"),
    ("in", "'in use NAME', not 'in'"),
    ("margin", "'margin SHARE', not 'margin'"),
    ("season", "'season NAME'"),
    ("inflows", "'inflows UNITS ...'"),
    ("irrigation", "'irrigation UNITS'"),
    ("need", "'need UNITS', not 'need'"),
    ("price", "'price AMOUNT', not 'price'"),
    ("surplus", "'surplus price AMOUNT', not 'surplus'"),
    ("table", "'table NAME'"),
    ("level", "'levels LOW-HIGH release UNITS ...'"),
    ("levels", "'levels LOW-HIGH release UNITS ...'"),
  )
  expect complaint(word) == "1: expected {expected}"
}

test "an amount is a whole number that isn't negative" {
  word = each("-1", "1.5", "1,200", "x", "1000000000000000001", "99999999999999999999999")
  expect complaint(edited("3 5", word))
    == "5: '{word}' isn't a whole number from 0 to 1000000000000000000"
}

test "a capacity that isn't a whole number is refused with the capacity's own range" {
  word = each("-1", "1.5", "1,200", "x")
  expect complaint(edited("capacity 4", "capacity {word}"))
    == "1: '{word}' isn't a whole number from 0 to 5000"
}

test "a thousands separator isn't taken for the space between two amounts" {
  word = each("1\u{a0}200", "1\u{202f}200")
  expect complaint(edited("3 5", word)).starts_with("5: '{word}' isn't a whole number")
}

// A word that doesn't belong, made of what spreadsheets and other formats use as marks.
table Piece | text: Str {
  hash      | "#"
  digit     | "7"
  missing   | "N/A"
  slashes   | "//"
  semicolon | ";"
  no_break  | "\u{a0}"
}

data Stray { first: Piece, more: [Piece?; 2] }

fn Stray.text(self) -> Text {
  @first.text + @more.filter_map(piece => piece?.text).join("")
}

type Reading = accepted(Plan) | refused(Mistake)

// How the sample is read when one of its lines is replaced by these words.
fn reading_with(index: Int, words: [Text], space: Str) -> Reading {
  var lines = sample.lines().map(line => "{line}")
  lines[index] = space + words.join(space)
  :accepted(parse(lines.join("\n")) catch mistake { return :refused(mistake) })
}

test "every word outside a comment is used or refused, and none inside one matters" (
  strays: [Stray; 2],
  uses_tabs: Bool,
) {
  space = if uses_tabs { "\t" } else { " " }
  for index, line in sample.lines() {
    own = line.words().map(word => "{word}")
    for at in 0..=own.size {
      words = own[..at] + [strays[0].text()] + own[at..] + ["#", strays[1].text()]
      outside = words[..if words[0].starts_with("#") { 0 } else { words.find("#") else words.size }]
      reading = reading_with(index, words, space)
      expect reading == reading_with(index, outside, space)

      if reading is :accepted(_) {
        for left_out in 0..outside.size {
          expect reading
            != reading_with(index, outside[..left_out] + outside[left_out + 1..], space)
        }
      }

      if outside.first_where(word => word.has('#')) is some(word) {
        expect reading is :refused(mistake)
          and mistake.line == index + 1
          and mistake.message.starts_with("'{word}' has a '#' outside a comment")
      }
    }
  }
}

type AllowedCapacity = Int where 0 <= it <= 5000
type HugeCapacity = u64 where it > 5000

test "every capacity up to 5000 is accepted" (capacity: AllowedCapacity) {
  plan = samples.plan_of(
    "capacity {capacity}; season a; inflows 1; irrigation 0; table t; levels 0-{capacity} release 1"
  )
  expect plan.capacity == capacity
}

test "a larger capacity is refused, however long it is and whatever follows it" (
  capacity: HugeCapacity,
  zeros: u8,
  small: SmallPlan,
) {
  rest = small.text().lines()[1..].join("\n")  // Its tables stop far short of the capacity.
  for digits in ["{capacity}", "{capacity}" + "0".repeat(zeros)] {
    expect complaint("capacity {digits}\n{rest}")
      == "1: the capacity can be at most 5000; try a larger unit of water"
  }
}

test "nothing may be missing" {
  expect complaint(edited("capacity 4", "")) == "0: the plan has no 'capacity' line"
  expect complaint(edited("shortage", "#")) == "0: the plan has no 'shortage limit' line"
  expect complaint(edited("inflows 0 1", "")) == "8: this season has no 'inflows' line"
  expect complaint(edited("irrigation 1", "")) == "8: this season has no 'irrigation' line"
  expect complaint("capacity 1\nshortage limit 1%") == "0: the plan has no season"
  expect complaint("capacity 1\nshortage limit 1%\nseason a") == "0: the plan has no table"
}

test "nothing may be given twice, or out of its place" {
  expect complaint(edited("inflows 5", "capacity 4")) == "6: the capacity is given twice"
  expect complaint(edited("inflows 5", "shortage limit 5%"))
    == "6: the shortage limit is given twice"
  expect complaint(edited("inflows 5", "irrigation 2")) == "7: the irrigation is given twice"
  expect complaint(edited("हिउँद", "early  Monsoon")) == "8: the name 'early Monsoon' is used twice"
  expect complaint(edited("level 1 release 2", "table Careful"))
    == "15: the name 'Careful' is used twice"
  expect complaint(edited("level 0 release 0", "inflows 1"))
    == "14: this belongs under a 'season' line"
  expect complaint(edited("table Careful", "")) == "13: this belongs under a 'table' line"
}

test "a second line is refused as a repeat, whatever else is wrong with its value" {
  (keyword, value, subject) = each(
    ("capacity", "1", "capacity"),
    ("shortage limit", "1%", "shortage limit"),
    ("in use", "Careful", "table in use"),
    ("margin", "1%", "margin"),
    ("irrigation", "1", "irrigation"),
    ("need", "1", "need"),
    ("price", "1", "price"),
    ("surplus price", "1", "surplus price"),
  )
  expect complaint("season a\n{keyword} {value}\n{keyword} x") == "3: the {subject} is given twice"
}

test "a line that's out of its place is refused for that, before its value is read" {
  keyword = each("inflows", "irrigation", "need", "price", "surplus price")
  expect complaint("{keyword} x") == "1: this belongs under a 'season' line"
  expect complaint("level x release x") == "1: this belongs under a 'table' line"
}

test "a line belongs to the heading just above it, and to no earlier one" {
  expect complaint(edited("level 1 release 2", "season Late\nlevel 1 release 2"))
    == "16: this belongs under a 'table' line"
}

test "a row has one release, or one for each season" {
  season_count = each(1..6)
  release_count = each(1..7)
  seasons = List.filled_by(season_count, index => "season {index}\ninflows 1\nirrigation 0\n")
  text = "capacity 0\nshortage limit 0%\n{seasons.join("")}table t\nlevel 0 release"
    + " 1".repeat(release_count)
  expect (complaint(text) == "accepted") == (release_count == 1 or release_count == season_count)
}

test "two tables whose names look the same are refused" {
  twin = each("Plan\u{a0}A", "Plan A\u{200b}")
  expect complaint(edited("table Careful", "table Plan A\nlevels 0-4 release 9\ntable {twin}"))
    == "14: the name '{twin}' is used twice"
}

test "a name that can't be seen is refused" {
  expect complaint(edited("Careful", each("\u{a0}", "\u{200b}"))) == "12: the name is blank"
}

// A name is a word or two, and may be typed with capitals, odd spaces, invisible characters and
// vowel signs in two parts.
table Word | text: Str | in_parts: Str {
  dry      | "dry"     | "dry"
  wet      | "wet"     | "wet"
  short    | "छोटो"    | "छ\u{93e}\u{947}ट\u{93e}\u{947}"
  paush    | "पौष"     | "प\u{93e}\u{948}ष"
}

table Space   | text: Str {
  plain       | " "
  wide        | " \t "
  no_break    | "\u{a0}"
  thin        | " \u{202f}"
  ideographic | "\u{3000}"
  braille     | "\u{2800}"
}

table Invisible | text: Str {
  nothing       | ""
  zero_width    | "\u{200b}"
  soft_hyphen   | "\u{ad}"
  joiner        | "\u{200d}"
  byte_order    | "\u{feff}"
}

data TypedName {
  words: [Word?; 2],
  is_upper: Bool,
  splits_vowels: Bool,
  space: Space,
  invisible: Invisible,
}

fn TypedName.meant(self) -> List<Word> { @words.filter_map(word => word) }

fn TypedName.text(self) -> Text {
  spelled = @meant().map(word => {
    typed = if @splits_vowels { word.in_parts } else { word.text }
    typed.char_list().map(char => "{char}").join(@invisible.text)
  })

  name = spelled.join(@space.text) + @space.text + @invisible.text
  if @is_upper { name.upper_ascii() } else { name }
}

test "names are accepted exactly when a reader can tell them apart" (names: [TypedName; 3]) {
  meant = names.map(name => name.meant())
  are_clear = Set.of(meant).size == 3 and meant.all(words => words.size > 0)
  tables = names.map(name => "table {name.text()}\nlevels 0-4 release 1\n").join("")
  seasons = names.map(name => "season {name.text()}\ninflows 1\nirrigation 0\n").join("")
  start = edited("release 3 1", "release 3")  // so that it suits any number of seasons
  for named in [tables, seasons] {
    expect (complaint("{start}\n{named}") == "accepted") == are_clear
  }
}

test "a name is the same in any two ways of typing it" (name: TypedName, style: TypedName) {
  if name.meant().is_empty() { return }

  again = TypedName { ..style, words: name.words }.text()
  text = "{sample}\ntable {name.text()}\nlevels 0-4 release 1"
  plan = parse("in use {again}\n{text}")
  expect plan.in_use?.name == plan.tables[1].name
  expect complaint("{text}\ntable {again}\nlevels 0-4 release 1").ends_with("used twice")
}

// Each is drawn with a bar, with one flag or two, or with a bar and then the flags.
table VowelSign | text: Str | strokes: Str {
  absent        | ""        | ""
  aa            | "\u{93e}" | "|"
  e             | "\u{947}" | "1"
  ai            | "\u{948}" | "2"
  o             | "\u{94b}" | "|1"
  au            | "\u{94c}" | "|2"
}

test "vowel signs make the same name exactly when they have the same strokes in the same order" {
  signs = [each(VowelSign.all), each(VowelSign.all), each(VowelSign.all)]
  name = "क" + signs.map(sign => sign.text).join("")
  for first in VowelSign.all {
    for second in VowelSign.all {
      tables = "table {name}\nlevels 0-4 release 1\ntable क{first.text}{second.text}"
      are_alike = signs.map(sign => sign.strokes).join("") == first.strokes + second.strokes
      expect (complaint(edited("table Careful", tables)) == "accepted") == not are_alike
    }
  }
}

test "other lookalikes are different names" {
  (one, other) = each(("आ", "अ\u{93e}"), ("ओ", "आ\u{947}"), ("A", "\u{410}"))
  expect complaint(edited("table Careful", "table {one}\nlevels 0-4 release 1\ntable {other}"))
    == "accepted"
}

test "a table covers each level and season exactly once" {
  expect complaint(edited("level 1 release 2", "")) == "12: this table has no row for level 1"
  expect complaint(edited("2-4", "2-3")) == "12: this table has no row for level 4"
  expect complaint(edited("2-4", "2-5")) == "13: level 5 is above the capacity of 4"
  expect complaint(edited("level 1", "levels 1-2")) == "13: level 2 is in two rows"
  expect complaint(edited("release 3 1", "release 3 1 1"))
    == "13: expected one release for each season (2) or one for all, not 3"
}

test "a row above the capacity is refused even after a gap" {
  expect complaint(edited("level 1 release 2", "level 1 release 2\nlevel 9 release 2"))
    == "16: level 9 is above the capacity of 4"
}

test "a damaged plan is refused, or has a release for every level and season" (
  position: u16,
  new_byte: u8?,
) {
  var bytes = copy sample.bytes
  index = Int(position) % bytes.size
  if new_byte is some(byte) { bytes[index] = byte } else { bytes.truncate(index) }
  plan = parse(bytes.utf8_lossy()) catch _ { return }
  for table in plan.tables {
    expect table.bands.all(band => band.releases.size == plan.seasons.size)
    for level in 0..=plan.capacity {
      expect table.bands.count(band => band.low <= level <= band.high) == 1
    }
  }
}

test "a need is one whole amount" {
  expect complaint(with_season_lines("need 0;", "need 1000000000000000000;")) == "accepted"
  expect complaint(with_season_lines("need;", "need 1;")) == "6: expected 'need UNITS', not 'need'"
  expect complaint(with_season_lines("need 3 kW;", "need 1;"))
    == "6: expected 'need UNITS', not 'need 3 kW'"

  word = each("-1", "1.5", "x", "1000000000000000001")
  expect complaint(with_season_lines("need {word};", "need 1;"))
    == "6: '{word}' isn't a whole number from 0 to 1000000000000000000"
}

test "if one season has a need, each has just one" {
  missing = "this season has no 'need' line; if one has it, they all must"
  expect complaint(with_season_lines("need 0;", "")) == "7: {missing}"
  expect complaint(with_season_lines("", "need 0;")) == "3: {missing}"
  expect complaint(with_season_lines("need 1; need 1;", "need 1;")) == "7: the need is given twice"
  expect complaint(edited("level 0 release 0", "need 1"))
    == "14: this belongs under a 'season' line"
}

test "a season's need and prices may come in any order" {
  lines = ["need 3", "price 10", "surplus price 8.40", "inflows 1; irrigation 0"]
  order = [each(0..4), each(0..4), each(0..4), each(0..4)]
  if Set.of(order).size < 4 { return }

  under = order.map(index => lines[index]).join(";")
  season = samples.plan_of("capacity 0; season a; {under}; table t; level 0 release 1").seasons[0]
  expect season.need == 3 and season.tariff == Tariff { price: 10, surplus_price: 8.40 }
}

test "a price is read exactly" (price: Price) {
  written = price.text()
  for word in [written, "00" + written, written.without_trailing_zeros()] {
    expect parse_price(1, word) == price
  }
}

test "a price is digits with at most two places, up to 1000000000" {
  expect complaint(with_season_lines("price 0;", "price 1000000000.00;")) == "accepted"

  word = each(
    "4.805",
    "4.800",
    ".5",
    "5.",
    ".",
    "1.2.3",
    "4,80",
    "1,000",
    "-1",
    "-0",
    "+1",
    "1.+5",
    "1e3",
    "Rs10",
    "५",
    "1000000000.01",
    "1000000001",
    "18446744073709551615",
    "99999999999999999999999",
  )
  refusal = "'{word}' isn't a price from 0 to 1000000000, such as 10, 4.8 or 8.40"
  expect complaint(with_season_lines("price {word};", "price 1;")) == "6: {refusal}"
  expect complaint(with_season_lines("need 1; price 1; surplus price {word};", ""))
    == "8: {refusal}"
}

test "a price's line has no word too many or too few" {
  (line, form) = each(
    ("price", "price AMOUNT"),
    ("price Rs 10", "price AMOUNT"),
    ("surplus 8.40", "surplus price AMOUNT"),
    ("surplus prize 8.40", "surplus price AMOUNT"),
    ("surplus price", "surplus price AMOUNT"),
    ("surplus price 8 40", "surplus price AMOUNT"),
  )
  expect complaint(with_season_lines("{line};", "")) == "6: expected '{form}', not '{line}'"
}

test "a misspelled need or price is named" {
  word = each("needs", "Need", "prize", "surplus-price")
  found = complaint(with_season_lines("{word} 3;", ""))
  expect found.starts_with("6: expected ") and found.ends_with(", not '{word}'")
}

test "if one season has a price, each has just one" {
  missing = "this season has no 'price' line; if one has it, they all must"
  expect complaint(with_season_lines("price 0;", "")) == "7: {missing}"
  expect complaint(with_season_lines("", "price 0;")) == "3: {missing}"
  expect complaint(with_season_lines("price 1; price 1;", "price 1;"))
    == "7: the price is given twice"
  expect complaint(edited("level 0 release 0", "price 1"))
    == "14: this belongs under a 'season' line"
}

test "a season may have one surplus price, beside both a need and a price" {
  both = "need 1; price 1;"
  expect complaint(with_season_lines("{both} surplus price 2;", both)) == "accepted"
  expect complaint(with_season_lines("{both} surplus price 2; surplus price 2;", both))
    == "9: the surplus price is given twice"
  expect complaint(with_season_lines("price 1; surplus price 2;", "price 1;"))
    == "7: a surplus price requires a 'need' line in its season"
  expect complaint(with_season_lines("need 1; surplus price 2;", "need 1;"))
    == "7: a surplus price requires a 'price' line in its season"
  expect complaint(with_season_lines("surplus price 2;", ""))
    == "6: a surplus price requires a 'need' line and a 'price' line in its season"
  expect complaint(edited("level 0 release 0", "surplus price 1"))
    == "14: this belongs under a 'season' line"
}

test "the table in use and its margin may stand anywhere, and change nothing else" {
  expected = Plan { ..parse(sample), in_use: InUse { name: "Careful", margin: Fraction(3, 100) } }
  for first in 0..=sample.lines().size {
    for second in 0..=sample.lines().size + 1 {
      var lines = sample.lines()
      lines.insert(first, "in use Careful # since 2019")
      lines.insert(second, "margin 3%")
      expect parse(lines.join("\n")) == expected
    }
  }
}

test "the table in use is found by any spelling of its name, and by no other name" (
  own: TypedName,
  drawn: TypedName,
) {
  if own.meant().is_empty() { return }

  // A name of nothing but plain spaces is seldom drawn.
  written =
    each(drawn, TypedName { ..drawn, words: [none, none], space: :wide, invisible: :nothing })
  text = "in use {written.text()}\n{sample}\ntable {own.text()}\nlevels 0-4 release 1"
  if written.meant() == own.meant() {
    plan = parse(text)
    expect plan.in_use == InUse { name: plan.tables[1].name, margin: Fraction(0, 1) }
  } else if written.text().words().count() == 0 {
    expect complaint(text) == "1: expected 'in use NAME', not 'in use'"
  } else {
    expect complaint(text).starts_with("1: the plan has no table named '")
  }
}

test "the name in use may have an invisible mark that a table's own name may not" {
  expect parse("in use \u{200e}careful\n{sample}").in_use?.name == "Careful"
}

test "the table in use is given once, by the whole name of a table" {
  expect complaint(with_first_lines("in use Careful; in use Careful"))
    == "2: the table in use is given twice"

  name = each("Care", "Careful one", "Early monsoon", "1", "\u{200b}")
  expect complaint(with_first_lines("margin 1%; in use {name}"))
    == "2: the plan has no table named '{name}'"
}

test "a margin is given once, and only with a table in use" {
  expect complaint(with_first_lines("in use Careful; margin 1%; margin 1%"))
    == "3: the margin is given twice"
  expect complaint(with_first_lines("; margin 0%")) == "2: a margin requires an 'in use' line"
}

test "a margin is written like the shortage limit" {
  for word in ["0%", "2.5%", "100%", "1/20", "0/1"] {
    plan = parse("in use Careful\nmargin {word}\n" + edited("10%", word))
    expect plan.in_use?.margin == plan.shortage_limit
  }

  word = each("3", "0.03", "-1%", "100.01%", "3/2", "1/0", "%", "three")
  expect complaint(with_first_lines("in use Careful; margin {word}"))
    == "2: '{word}' isn't a margin from 0% to 100%, such as 2.5% or 1/20"
}

test "an 'in use' or 'margin' line has no word too many or too few" {
  (line, form) = each(
    ("in", "in use NAME"),
    ("in use", "in use NAME"),
    ("in Careful", "in use NAME"),
    ("in used Careful", "in use NAME"),
    ("margin", "margin SHARE"),
    ("margin 3 %", "margin SHARE"),
    ("margin of 3%", "margin SHARE"),
  )
  expect complaint(with_first_lines(line)) == "1: expected '{form}', not '{line}'"
}

test "no visible word on an 'in use' or 'margin' line is dropped" (stray: Stray) {
  if stray.text().contains("#") or appearance(stray.text()) == "" { return }

  lines: List<List<Text>> = [["in", "use", "Careful"], ["margin", "3%"]]
  for index, own in lines {
    for at in 0..=own.size {
      damaged = (own[..at] + [stray.text()] + own[at..]).join(" ")
      expect complaint("{damaged}\n{lines[1 - index].join(" ")}\n{sample}").starts_with("1: ")
    }
  }
}
