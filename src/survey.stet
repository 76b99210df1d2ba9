// Reads a district from the three CSV sheets of a survey, and refuses anything doubtful.
import csv
import unicode
import ./district {
  Capacity, District, GivenMinutes, Link, LinkKind, Minutes, PlaceId, Venue, Village,
}
import ./two_way
import ./warnings { Warning }

pub table Sheet | file_name: Str | columns: List<Str> {
  villages      | "villages.csv" | ["name", "demand", "priority"]
  paths         | "paths.csv"    | ["from", "to", "minutes", "kind"]
  venues        | "venues.csv"   | ["name", "place", "power", "signal", "capacity"]
}

pub data Mistake { sheet: Sheet, line: Int, message: Text }

pub data Reading { district: District, warnings: List<Warning> }

// Reads the district that these three texts describe. Fails with the first Mistake in them.
pub fn read_sheets(villages: Str, paths: Str, venues: Str) -> Reading {
  var survey = Survey {}
  survey.add_sheet(:villages, villages)
  survey.add_sheet(:paths, paths)
  survey.add_sheet(:venues, venues)
  district = District {
    places: take survey.places,
    villages: take survey.villages,
    paths: two_way.paths_from(survey.path_rows),
    venues: take survey.venues,
  }

  found = survey.warnings + warnings.about_names(district)
  Reading { district, warnings: found }
}

// Names that read the same have the same key, whatever their case, spacing or invisible characters.
fn key_of(name: Str) -> Text {
  visible = unicode.split_where(name, unicode.is_default_ignorable).join("")
  unicode.name_key(unicode.words(visible).join(" "))
}

// What the sheets have said so far.
type Survey {
  places: List<Text> = [],
  villages: List<Village> = [],
  path_rows: List<Link> = [],  // Several of these may turn out to be one path.
  venues: List<Venue> = [],
  warnings: List<Warning> = [],
  // Names are looked up by their keys.
  place_keys: Map<Text, PlaceId> = Map(),
  venue_keys: Set<(Text, PlaceId)> = Set(),
}

// Adds each row below the header that isn't blank. This reads the header itself, because
// `csv.named_reader` refuses any heading that's repeated.
fn Survey.add_sheet(edit self, sheet: Sheet, text: Str) {
  {
    var reader = csv.reader(text, ',')
    headings: List<Text> = if reader.next() { reader.row.map(key_of) } else { [] }
    header = Row { sheet, headings, reader }
    @warn_if_long(header)
    for column in sheet.columns {
      count = headings.count(heading => heading == column)
      if count == 0 { fail header.mistake("there's no column named {column}") }
      if count > 1 { fail header.mistake("two columns are named {column}") }
    }

    while reader.next() {
      row = Row { sheet, headings, reader }
      if reader.row.size != headings.size { fail row.wrong_size() }
      @warn_if_long(row)

      // A spreadsheet saves a blank row as a line of commas.
      if reader.row.all(cell => cell.is_blank()) { continue }
      match sheet {
        :villages => @add_village(row)
        :paths => @add_path(row)
        :venues => @add_venue(row)
      }
    }
  } catch csv.ParseError(e) {
    fail Mistake { sheet, line: e.line, message: "{e.kind.message()}" }
  }
}

fn Survey.warn_if_long(edit self, row: Row) {
  first_line = row.reader.line
  last_line = first_line + row.reader.row.sum(cell => cell.count("\n"))
  if last_line > first_line {
    @warnings.push(:long_row(row.sheet.file_name, first_line, last_line))
  }
}

fn Survey.find_or_add_place(edit self, name: Str) -> PlaceId {
  key = key_of(name)
  if @place_keys.get(key) is some(place) { return place }
  place = PlaceId(@places.size)
  @places.push(name)
  @place_keys[key] = place
  place
}

fn Survey.add_village(edit self, row: Row) {
  name = row.name("name")
  if @place_keys.has(key_of(name)) {
    fail row.mistake("the village \"{name}\" is listed twice. Give each village its own name")
  }

  demand = row.number("demand", least: 0)
  is_priority = not row.cell("priority").is_empty() and row.yes_or_no("priority")
  place = @find_or_add_place(name)
  @villages.push(Village { place, demand, is_priority })
}

fn Survey.add_path(edit self, row: Row) {
  from = @find_or_add_place(row.name("from"))
  to = @find_or_add_place(row.name("to"))
  if from == to {
    fail row.mistake("the path starts and ends at the same place")
  }

  minutes = parse_minutes(row.cell("minutes"))
    else fail row.wrong_cell("minutes", "a number from 0 to {u32.max_value()}, {decimals_allowed}")
  kind = LinkKind.from_name(row.cell("kind").lower_ascii())
    else fail row.wrong_cell("kind", "footpath or road")
  @path_rows.push(Link { from, to, minutes, kind })
}

fn Survey.add_venue(edit self, row: Row) {
  name = row.name("name")
  place_name = row.name("place")
  place = @place_keys.get(key_of(place_name))
    else fail row.mistake("the place \"{place_name}\" is neither a village nor on any path")
  key = (key_of(name), place)
  if @venue_keys.has(key) {
    fail row.mistake("the venue \"{name}\" at \"{place_name}\" is listed twice")
  }

  @venue_keys.add(key)
  @venues.push(Venue {
    name,
    place,
    has_power: row.yes_or_no("power"),
    has_signal: row.yes_or_no("signal"),
    capacity: Capacity(row.number("capacity", least: 1)),
  })
}

// The current row of a sheet whose header has been checked.
type Row { sheet: Sheet, headings: [Text], reader: read csv.Reader }

fn Row.mistake(self, message: Str) -> Mistake {
  Mistake { sheet: @sheet, line: @reader.line, message }
}

fn Row.wrong_cell(self, column: Str, expected: Str) -> Mistake {
  @mistake("{column} must be {expected}, not \"{@cell(column)}\"")
}

// A time that's typed as 12,5, with no quotes around it, is split into two cells.
fn Row.wrong_size(self) -> Mistake {
  message = "a row has a different number of cells than the header"
  if @sheet is :paths and @reader.row.size == @headings.size + 1 {
    (whole, decimals) = (@cell("minutes"), unicode.trim(@reader.row[@position("minutes") + 1]))
    if parse_minutes("{whole}.{decimals}") is not none {
      return @mistake("{message}. Write minutes {decimals_allowed}, not as \"{whole},{decimals}\"")
    }
  }

  @mistake(message)
}

fn Row.position(self, column: Str) -> Int {
  @headings.find_where(heading => heading == column) else panic("add_sheet checks the header")
}

fn Row.cell(self, column: Str) -> Str { unicode.trim(@reader.row[@position(column)]) }

fn Row.name(self, column: Str) -> Str {
  name = @cell(column)
  if key_of(name).is_empty() { fail @mistake("{column} is blank") }
  name
}

fn Row.number(self, column: Str, least: u32) -> u32 {
  if @cell(column).to_int() is some(whole) and u32.of(whole) is some(number) and number >= least {
    return number
  }

  fail @wrong_cell(column, "a whole number from {least} to {u32.max_value()}")
}

const decimals_allowed = "with up to two decimals after a point"

// Reads a whole number, which may end with a point and one or two digits. `Minutes.read` alone
// would also take 12., .5, 12.500 and 1e2.
fn parse_minutes(text: Str) -> GivenMinutes? {
  (whole, decimals) = text.cut('.')
  if whole.to_int() is none { return none }
  if decimals is some(digits) and (digits.size > 2 or digits.parse_digits(10) is none) {
    return none
  }

  GivenMinutes.of(try Minutes.read(text))
}

fn Row.yes_or_no(self, column: Str) -> Bool {
  @cell(column).to_bool() else fail @wrong_cell(column, "yes or no")
}
