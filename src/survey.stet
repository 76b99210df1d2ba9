// Reads a district from the three CSV sheets of a survey, and refuses anything doubtful.
import csv
import unicode
import ./district {
  Capacity, District, GivenMinutes, Link, LinkKind, Minutes, PlaceId, Venue, Village,
}
import ./two_way

pub table Sheet | file_name: Str {
  villages      | "villages.csv"
  paths         | "paths.csv"
  venues        | "venues.csv"
}

pub data Mistake { sheet: Sheet, line: Int, message: Text }

// A row that runs over several lines. It may have a real note, or stray quotes may have swallowed
// the rows below it.
pub data LongRow { sheet: Sheet, first_line: Int, last_line: Int }

pub data Reading {
  district: District,
  long_rows: List<LongRow>,  // by sheet, and then by line
}

// Reads the district that these three texts describe. Fails with the first Mistake in them.
pub fn read_sheets(villages: Str, paths: Str, venues: Str) -> Reading {
  var survey = Survey {}, long_rows = List<LongRow>()
  village_columns: List<Str> = ["name", "demand", "priority"]
  each_row(:villages, villages, village_columns, edit long_rows, row => survey.add_village(row))
  path_columns: List<Str> = ["from", "to", "minutes", "kind"]
  each_row(:paths, paths, path_columns, edit long_rows, row => survey.add_path(row))
  survey.district.paths = two_way.paths_from(survey.district.paths)
  venue_columns: List<Str> = ["name", "place", "power", "signal", "capacity"]
  each_row(:venues, venues, venue_columns, edit long_rows, row => survey.add_venue(row))
  Reading { district: take survey.district, long_rows }
}

// Returns the villages that no path mentions, in the survey's order. Such a village may really be
// cut off, or the paths may spell it another way.
pub fn pathless_villages(district: District) -> List<Village> {
  claim result == district.villages.filter(village => {
    district.paths.all(path => path.from != village.place and path.to != village.place)
  })

  var is_on_a_path = SideTable<PlaceId, Bool>.filled(district.places, false)
  for at, path in district.paths {
    invariant is_on_a_path.items.size == district.places.size
    invariant every place, is_on in is_on_a_path.items {
      is_on == any earlier in district.paths[..at] {
        Int(earlier.from) == place or Int(earlier.to) == place
      }
    }

    is_on_a_path[path.from] = true
    is_on_a_path[path.to] = true
  }

  district.villages.filter(village => not is_on_a_path[village.place])
}

// Returns the places that the survey mentions just once, at the end of a path. Such a path leads
// nowhere, so the name is probably a misspelling.
pub fn dead_ends(district: District) -> List<Text> {
  var mentions = SideTable<PlaceId, Int>.filled(district.places, 0)
  for village in district.villages { mentions[village.place] += 2 }
  for venue in district.venues { mentions[venue.place] += 1 }
  for path in district.paths {
    mentions[path.from] += 1
    mentions[path.to] += 1
  }

  var names = List<Text>()
  for place: PlaceId, name in district.places {
    if mentions[place] == 1 { names.push(name) }
  }

  names
}

// Names that read the same have the same key, whatever their case, spacing or invisible characters.
fn key_of(name: Str) -> Text {
  visible = unicode.split_where(name, unicode.is_default_ignorable).join("")
  unicode.name_key(unicode.words(visible).join(" "))
}

// The district so far. Names are looked up by their keys.
type Survey {
  district: District = District { places: [], villages: [], paths: [], venues: [] },
  places: Map<Text, PlaceId> = Map(),
  venues: Set<(Text, PlaceId)> = Set(),
}

fn Survey.find_or_add_place(edit self, name: Str) -> PlaceId {
  key = key_of(name)
  if @places.get(key) is some(place) { return place }
  place = PlaceId(@district.places.size)
  @district.places.push(name)
  @places[key] = place
  place
}

fn Survey.add_village(edit self, row: Row) {
  name = row.name("name")
  if @places.has(key_of(name)) {
    fail row.mistake("the village \"{name}\" is listed twice. Give each village its own name")
  }

  demand = row.number("demand", least: 0)
  is_priority = not row.cell("priority").is_empty() and row.yes_or_no("priority")
  place = @find_or_add_place(name)
  @district.villages.push(Village { place, demand, is_priority })
}

fn Survey.add_path(edit self, row: Row) {
  from = @find_or_add_place(row.name("from"))
  to = @find_or_add_place(row.name("to"))
  if from == to {
    fail row.mistake("the path starts and ends at the same place")
  }

  minutes = parse_minutes(row.cell("minutes"))
    else fail row.wrong_cell("minutes", "a number from 0 to {u32.max_value()}, {decimals_allowed}")
  kind = LinkKind.from_name(row.cell("kind").lower_ascii())
    else fail row.wrong_cell("kind", "footpath or road")
  @district.paths.push(Link { from, to, minutes, kind })
}

fn Survey.add_venue(edit self, row: Row) {
  name = row.name("name")
  place_name = row.name("place")
  place = @places.get(key_of(place_name))
    else fail row.mistake("the place \"{place_name}\" is neither a village nor on any path")
  key = (key_of(name), place)
  if @venues.has(key) {
    fail row.mistake("the venue \"{name}\" at \"{place_name}\" is listed twice")
  }

  @venues.add(key)
  @district.venues.push(Venue {
    name,
    place,
    has_power: row.yes_or_no("power"),
    has_signal: row.yes_or_no("signal"),
    capacity: Capacity(row.number("capacity", least: 1)),
  })
}

// The current row of a sheet whose header has been checked.
type Row { sheet: Sheet, headings: [Text], reader: read csv.Reader }

// Handles each row below the header that isn't blank, and adds every row of several lines to
// `long_rows`. This reads the header itself, because `csv.named_reader` refuses any heading that's
// repeated.
fn each_row(
  sheet: Sheet,
  text: Str,
  columns: [Str],
  edit long_rows: List<LongRow>,
  handle: fn(Row) fails Mistake,
) {
  {
    var reader = csv.reader(text, ',')
    headings: List<Text> = if reader.next() { reader.row.map(key_of) } else { [] }
    header = Row { sheet, headings, reader }
    header.note_if_long(edit long_rows)
    for column in columns {
      count = headings.count(heading => heading == column)
      if count == 0 { fail header.mistake("there's no column named {column}") }
      if count > 1 { fail header.mistake("two columns are named {column}") }
    }

    while reader.next() {
      row = Row { sheet, headings, reader }
      if reader.row.size != headings.size { fail row.wrong_size() }
      row.note_if_long(edit long_rows)

      // A spreadsheet saves a blank row as a line of commas.
      if not reader.row.all(cell => cell.is_blank()) { handle(row) }
    }
  } catch csv.ParseError(e) {
    fail Mistake { sheet, line: e.line, message: "{e.kind.message()}" }
  }
}

fn Row.note_if_long(self, edit long_rows: List<LongRow>) {
  first_line = @reader.line
  last_line = first_line + @reader.row.sum(cell => cell.count("\n"))
  if last_line > first_line {
    long_rows.push(LongRow { sheet: @sheet, first_line, last_line })
  }
}

fn Row.mistake(self, message: Str) -> Mistake {
  Mistake { sheet: @sheet, line: @reader.line, message }
}

fn Row.wrong_cell(self, column: Str, expected: Str) -> Mistake {
  @mistake("{column} must be {expected}, not \"{@cell(column)}\"")
}

// A time that's typed as 12,5, with no quotes around it, is split into two cells.
fn Row.wrong_size(self) -> Mistake {
  message = "a row has a different number of cells than the header"
  if @sheet is :paths and @reader.row.size == @headings.size + 1 {
    (whole, decimals) = (@cell("minutes"), unicode.trim(@reader.row[@position("minutes") + 1]))
    if parse_minutes("{whole}.{decimals}") is not none {
      return @mistake("{message}. Write minutes {decimals_allowed}, not as \"{whole},{decimals}\"")
    }
  }

  @mistake(message)
}

fn Row.position(self, column: Str) -> Int {
  @headings.find_where(heading => heading == column) else panic("each_row checks the header")
}

fn Row.cell(self, column: Str) -> Str { unicode.trim(@reader.row[@position(column)]) }

fn Row.name(self, column: Str) -> Str {
  name = @cell(column)
  if key_of(name).is_empty() { fail @mistake("{column} is blank") }
  name
}

fn Row.number(self, column: Str, least: u32) -> u32 {
  if @cell(column).to_int() is some(whole) and u32.of(whole) is some(number) and number >= least {
    return number
  }

  fail @wrong_cell(column, "a whole number from {least} to {u32.max_value()}")
}

const decimals_allowed = "with up to two decimals after a point"

// Reads a whole number, which may end with a point and one or two digits. `Minutes.read` alone
// would also take 12., .5, 12.500 and 1e2.
fn parse_minutes(text: Str) -> GivenMinutes? {
  (whole, decimals) = text.cut('.')
  if whole.to_int() is none { return none }
  if decimals is some(digits) and (digits.size > 2 or digits.parse_digits(10) is none) {
    return none
  }

  GivenMinutes.of(try Minutes.read(text))
}

fn Row.yes_or_no(self, column: Str) -> Bool {
  @cell(column).to_bool() else fail @wrong_cell(column, "yes or no")
}
