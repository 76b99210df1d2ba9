import random
import ./samples { Sketch, district_of }

fn complaint(villages: [Str], paths: [Str] = [], venues: [Str] = []) -> Text {
  _ = district_of(villages, paths, venues) catch e { return "{e.sheet.name} {e.line}: {e.message}" }

  "accepted"
}

test "reads a spreadsheet's export, whatever its case, spaces and order of columns" {
  district = read_sheets(
    "\u{feff}Demand, Name ,Priority,Block\r\n120, Amba ,YES,x\r\n,,,\r\n0,सोनपुर,,x\r\n",
    "from,to,minutes,kind\nAMBA,\"Ford, north\",25,Footpath\n",
    "name,place,power,signal,capacity\nSchool,\"ford, north\",yes,no,80\n",
  ).district
  expect district.places == ["Amba", "सोनपुर", "Ford, north"]
  expect district.villages == [
    Village { place: PlaceId(0), demand: 120, is_priority: true },
    Village { place: PlaceId(1), demand: 0, is_priority: false },
  ]
  expect district.paths == [Link { from: PlaceId(0), to: PlaceId(2), minutes: 25, kind: :footpath }]
  expect district.venues == [
    Venue { name: "School", place: PlaceId(2), has_power: true, has_signal: false, capacity: 80 },
  ]
}

fn yes_or_no(is_so: Bool) -> Str {
  if is_so { "yes" } else { "no" }
}

// A district's rows, as a sheet has them. They name the places, whose numbers may differ.
fn rows_of(district: District) -> (List<Text>, List<Text>, List<Text>) {
  names = district.places
  villages = district.villages.map(
    one => "{names[Int(one.place)]},{one.demand},{yes_or_no(one.is_priority)}"
  )
  paths = district.paths.map(one => {
    minutes = one.minutes.text().without_trailing_zeros()
    "{names[Int(one.from)]},{names[Int(one.to)]},{minutes},{one.kind.name}"
  })

  venues = district.venues.map(one => {
    "{one.name},{names[Int(one.place)]},{yes_or_no(one.has_power)},{yes_or_no(one.has_signal)},{one.capacity}"
  })

  (villages, paths, venues)
}

// Turns each row to match the first that joins the same places, so that none are read as one path.
fn one_way_rows(rows: [Link]) -> List<Link> {
  rows.map(row => {
    first = rows.first_where(other => other.other_end(row.from) == row.to) else row
    Link { ..row, from: first.from, to: first.to }
  })
}

// Every proof starts from the district, so none of them would notice a cell that was misread.
test "a district reads back just as it was written, unless it has a mistake" (sketch: Sketch) {
  var district = sketch.district()
  district.paths = one_way_rows(district.paths)
  if each(true, false) { district.paths.retain(path => path.from != path.to) }
  known = district.villages.map(village => village.place)
    + district.paths.flat_map(path => [path.from, path.to])
  is_sound = district.paths.all(path => path.from != path.to)
    and district.venues.all(venue => known.has(venue.place))
  (villages, paths, venues) = rows_of(district)
  read_back = district_of(
    villages.map(row => row[..]),
    paths.map(row => row[..]),
    venues.map(row => row[..]),
  ) catch _ {
    expect not is_sound
    return
  }

  expect is_sound and rows_of(read_back) == (villages, paths, venues)
}

test "the least and the largest numbers are read as they are" {
  number = each(u32(0), u32.max_value())
  district = district_of(["A,{number},"], ["A,B,{number},road"], [])
  expect district.villages[0].demand == number and district.paths[0].minutes == Minutes(number)
}

test "a misspelled priority column is refused, so that priorities can't be lost" {
  expect read_sheets("name,demand,priorty\nAmba,1,yes\n", "", "") fails Mistake {
    sheet: :villages,
    line: 1,
    message: "there's no column named priority",
  }
}

test "two columns that aren't read may share a heading" {
  district = read_sheets(
    "name,Remarks,demand,Remarks,priority\nAmba,hilly,70,from 2011,yes\n",
    "from,to,minutes,kind\n",
    "name,place,power,signal,capacity\n",
  ).district
  expect rows_of(district).0 == ["Amba,70,yes"]
}

// Each column is a heading and the cell below it.
const sheet_columns: List<List<(Str, Str)>> = [
  [("name", "Amba"), ("demand", "70"), ("priority", "yes")],
  [("from", "Amba"), ("to", "Ford"), ("minutes", "25"), ("kind", "road")],
  [("name", "Hall"), ("place", "Ford"), ("power", "yes"), ("signal", "no"), ("capacity", "80")],
]

fn read_columns(sheets: [List<(Str, Str)>]) -> District {
  texts = sheets.map(columns => {
    "{columns.map(column => column.0).join(",")}\n{columns.map(column => column.1).join(",")}\n"
  })

  read_sheets(texts[0], texts[1], texts[2]).district
}

const other_headings: List<Str> = ["Remarks", "remarks ", "", " ", "\u{200b}", "names", "ब्लॉक"]

test "neither the order of the columns nor any other columns change what's read" (seed: u64) {
  var rng = random.new(seed), sheets = copy sheet_columns
  for edit columns in sheets {
    for _ in 0..rng.below(5) {
      columns.push((other_headings[rng.below(other_headings.size)], "1"))
    }

    rng.shuffle(edit columns)
  }

  expect read_columns(sheets) == read_columns(sheet_columns)
}

test "a column that's read can't be there twice, since either might be the one that's meant" {
  var sheets = copy sheet_columns
  sheet = each(Sheet.all)
  edit columns = sheets[Int(sheet)]
  (heading, cell) = columns[each(0..columns.size)]
  again = each(heading, " {heading.upper_ascii()}")
  columns.push((again, cell))
  _ = read_columns(sheets) catch mistake {
    expect mistake.sheet == sheet and mistake.line == 1 and mistake.message.contains("two columns")
    return
  }

  expect false
}

test "refuses a village that would be counted twice" {
  expect complaint(["Amba,1,", " amba,2,"])
    == `villages 3: the village "amba" is listed twice. Give each village its own name`
}

test "two spellings that look alike are one name" {
  // These differ in case, in how a letter with a dot is encoded, and in a space that doesn't break.
  (name, other) = each(("Ādi", "āDI"), ("\u{95b}ी", "\u{91c}\u{93c}ी"), ("Amba", "Amba\u{a0}"))
  expect complaint(["{name},1,", "{other},2,"]).contains("is listed twice")
  district = district_of(["{name},1,"], ["{other},Ford,5,road"], ["Hall,{other},yes,yes,5"])
  expect district.places == [name, "Ford"] and district.venues[0].place == PlaceId(0)
}

test "what can't be seen in a name neither cuts a village off nor lets it be listed twice" {
  (name, other) = each(
    ("Sana Tapu", "Sana\u{a0}Tapu"),
    ("Sana Tapu", "Sana  Tapu"),
    ("Amba", "Amba\u{200b}"),
    ("अम्बा", "अम्\u{200d}बा"),
  )
  district = district_of(["{name},1,"], ["West,{other},5,road", "{other},East,5,road"], [])
  expect district.places == [name, "West", "East"]
  expect complaint(["{name},1,", "{other},1,"]).contains("is listed twice")
}

// These differ as little as names can while a reader still tells them apart.
const near_names: List<Str> = ["sana tapu", "sanatapu", "sāna tapu", "अम्बा", "अमबा", "अम्ब"]
const spaces: List<Str> = [" ", "  ", "\t", "\u{a0}", " \u{a0}", "\u{2009}", "\u{202f}", "\u{3000}"]

const unseen: List<Str> = [
  "\u{ad}",
  "\u{34f}",
  "\u{200b}",
  "\u{200c}",
  "\u{200d}",
  "\u{200e}",
  "\u{2060}",
  "\u{fe0f}",
  "\u{feff}",
]

// Types a name so that it reads the same, in any case, spacing and encoding of its accents.
fn retyped(name: Str, edit rng: random.Rng) -> Text {
  var typed = ""
  for letter in unicode.nfd(" {name} ").chars {
    if rng.chance(0.2) { typed.add(unseen[rng.below(unseen.size)]) }
    if letter == ' ' {
      typed.add(spaces[rng.below(spaces.size)])
    } else {
      typed.push_char(if rng.chance(0.5) { unicode.upper_char(letter) } else { letter })
    }
  }

  if rng.chance(0.5) { unicode.nfc(typed) } else { typed }
}

test "in every sheet, two names are the same just when they read the same" (seed: u64) {
  var rng = random.new(seed)
  first = near_names[rng.below(near_names.size)]
  second = if each(true, false) { first } else { near_names[rng.below(near_names.size)] }
  is_same = first == second
  one = retyped(first, edit rng)
  other = retyped(second, edit rng)

  expect complaint(["{one},1,", "{other},1,"]).contains("is listed twice") == is_same
  expect complaint([], ["{one},{other},5,road"]).contains("at the same place") == is_same
  expect complaint(["{one},1,"], [], ["Hall,{other},yes,yes,5"]).contains("neither") != is_same
  expect complaint(["A,1,"], [], ["{one},A,yes,yes,5", "{other},A,yes,yes,5"])
      .contains("is listed twice")
    == is_same

  district = district_of(["{one},1,"], ["{other},Ford,5,road"], [])
  expect (district.paths[0].from == district.villages[0].place) == is_same
}

test "a name that shows nothing is blank" (seed: u64) {
  var rng = random.new(seed)
  expect complaint(["{retyped("", edit rng)},1,"]) == "villages 2: name is blank"
}

test "a space that doesn't break is trimmed like any other" {
  district = district_of(["\u{a0}Amba,7\u{a0},yes\u{a0}"], [], [])
  expect rows_of(district).0 == ["Amba,7,yes"]
}

test "refuses a number that's out of range or isn't whole" {
  number = each("-1", "4294967296", "1.5", "many", "")
  expect complaint(["Amba,{number},"])
    == "villages 2: demand must be a whole number from 0 to 4294967295, not \"{number}\""
  expect complaint(["A,1,"], [], ["Hall,A,yes,yes,{number}"])
    == "venues 2: capacity must be a whole number from 1 to 4294967295, not \"{number}\""
}

test "a path's minutes may end with a point and one or two digits" {
  (cell, hundredths) = each(
    ("12.5", 1250),
    ("7.25", 725),
    ("30.0", 3000),
    ("0.05", 5),
    ("5.50", 550),
    (" 0.29 ", 29),
    ("4294967294.99", 429496729499),
    ("4294967295.00", 429496729500),
  )
  expect district_of([], ["A,B,{cell},road"], []).paths[0].minutes.units == hundredths
}

test "minutes may be spelled as any whole number may, with or without decimals" {
  whole = each("12", "+12", "012", "-0", "+0", "0000000000000000000000012")
  district = district_of(["A,{whole},"], ["A,B,{whole}{each("", ".0", ".00")},road"], [])
  expect district.paths[0].minutes == Minutes(district.villages[0].demand)
}

test "refuses minutes that are out of range or written another way" {
  cell = each(
    "12.345",
    "12.",
    ".5",
    "12,5",
    "-0.5",
    "4294967295.01",
    "-1",
    "4294967296",
    "many",
    "",
    "12.500",
    "-0.01",
    "+.5",
    ".",
    "1e2",
    "1.e1",
    "1.5e1",
    "1.+5",
    "1.-0",
    "1. 5",
    "1 .5",
    "1.2.3",
    "1..5",
    "92233720368547759",
    "99999999999999999999.5",
    "१२.५",
  )
  expect complaint([], ["A,B,\"{cell}\",road"])
    == "paths 2: minutes must be a number from 0 to 4294967295, "
      + "with up to two decimals after a point, not \"{cell}\""
}

test "refuses a row with too few cells or too many, as a stray comma would make" {
  expect complaint(["A,1,", each("B,1", "B,1,000,", "B,1,,")])
    == "villages 3: a row has a different number of cells than the header"
}

test "minutes that a decimal comma splits in two are refused with a word on decimals" {
  paths = each("from,to,minutes,kind\nA,B,12,5,road\n", "from,to,kind,minutes\nA,B,road,12,5\n")
  expect read_sheets("name,demand,priority\n", paths, "") fails Mistake {
    sheet: :paths,
    line: 2,
    message: "a row has a different number of cells than the header. "
      + `Write minutes with up to two decimals after a point, not as "12,5"`,
  }
}

test "other paths with too few cells or too many get no word on decimals" {
  expect complaint([], [each("A,B", "A,B,12", "A,B,12,road,", "A,B,C,12,road", "A,B,1,000,road")])
    == "paths 2: a row has a different number of cells than the header"
}

test "refuses an empty sheet" {
  expect read_sheets("", "", "") fails Mistake {
    sheet: :villages,
    line: 1,
    message: "there's no column named name",
  }
}

test "refuses other mistakes, with their sheet and line" {
  expect complaint([",1,"]) == "villages 2: name is blank"
  expect complaint(["A,1,high"]) == `villages 2: priority must be yes or no, not "high"`
  expect complaint(["A,1,", "B,1"]).starts_with("villages 3: ")
  expect complaint([], ["A,a,5,road"]) == "paths 2: the path starts and ends at the same place"
  expect complaint([], ["A,B,5,boat"]) == `paths 2: kind must be footpath or road, not "boat"`
  expect complaint(["A,1,"], [], ["Hall,B,yes,yes,5"])
    == `venues 2: the place "B" is neither a village nor on any path`
  expect complaint(["A,1,"], [], ["Hall,A,,yes,5"]) == `venues 2: power must be yes or no, not ""`
  expect complaint(["A,1,"], [], ["Hall,A,yes,yes,0"])
    == `venues 2: capacity must be a whole number from 1 to 4294967295, not "0"`
  expect complaint(["A,1,"], [], ["Hall,A,yes,yes,5", "hall,A,no,no,9"])
    == `venues 3: the venue "hall" at "A" is listed twice`
}

test "venues in different places may share a name" {
  expect complaint(["A,1,", "B,1,"], [], ["Hall,A,yes,yes,5", "Hall,B,yes,yes,5"]) == "accepted"
}

test "a damaged sheet is read or refused, and never panics" (position: u16, new_byte: Ascii?) {
  var sheets: List<List<u8>> = [
    "name,demand,priority\nAmba,12,yes\n\"B\",3,\n".bytes,
    "from,to,minutes,kind\nAmba,B,25,road\n".bytes,
    "name,place,power,signal,capacity\nHall,B,yes,no,80\n".bytes,
  ]
  edit sheet = sheets[each(0..3)]
  index = Int(position) % sheet.size
  if new_byte is some(byte) { sheet[index] = byte } else { sheet.truncate(index) }
  texts = sheets.map(bytes => bytes.utf8_lossy())
  _ = read_sheets(texts[0], texts[1], texts[2]) catch mistake {
    expect mistake.line >= 1
    return
  }
}
