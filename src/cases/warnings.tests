// The warnings about sheets that may not say what was meant.
import random
import server/scenarios { CommandResult, run_command, write_file }
import ../main { limits, run_on, small_survey, with_sheets }
import ../samples { Sheets, Sketch, sheets_of }

// ## Rows of several lines

test "warns of ditto marks that swallow a village's row" with scenarios {
  sheets = Sheets {
    villages: "name,demand,priority,notes\nTown,30,no,\"\nHill,40,yes,\"\nAmba,5,no,\n",
    paths: "from,to,minutes,kind\nHill,Town,40,footpath\nHill,Amba,10,footpath\n",
    venues: "name,place,power,signal,capacity\nHall,Town,yes,yes,100\n",
  }

  stdout = """
    Served: 35 of 35 people
    Team days: 1 of 3, at 1 camp
    Travel limit: 60 min each way

    Camp 1: Hall at Town. 1 day, 35 people, up to 100 a day
    Day  Village  People  Minutes  Route
      1  Town         30        0  in the village
      1  Amba          5       50  footpath to Hill, footpath to Town

    Still unserved: nobody

    """
  stderr = "camp-sites: warning: villages.csv, lines 2 to 3 are read as one row. "
    + "Is there a stray quote?\n"
  expect run_on(sheets, "--team-days 3 --max-travel 60") == CommandResult { stdout, stderr }
}

test "a real note of several lines is read, with a warning" with scenarios {
  sheets = Sheets {
    villages: "name,demand,priority\nHill,40,yes\nTown,30,no\n",
    paths: "from,to,minutes,kind\nHill,Town,40,footpath\n",
    venues: "name,place,notes,power,signal,capacity\r\nShed,Hill,,no,no,20\r\nHall,Town,\"Ask for the key\r\nat the shop,\r\nbefore nine\",yes,yes,100\r\n",
  }

  stdout = """
    Served: 70 of 70 people
    Served from priority villages (*): 40 of 40 people
    Team days: 1 of 3, at 1 camp
    Travel limit: 60 min each way

    Camp 1: Hall at Town. 1 day, 70 people, up to 100 a day
    Day  Village  People  Minutes  Route
      1  Hill *       40       40  footpath to Town
      1  Town         30        0  in the village

    Still unserved: nobody

    """
  stderr = "camp-sites: warning: venues.csv, lines 3 to 5 are read as one row. "
    + "Is there a stray quote?\n"
  expect run_on(sheets, "--team-days 3 --max-travel 60") == CommandResult { stdout, stderr }
}

test "a run that stops at a mistake gives no warning of a row of several lines" with scenarios {
  sheets = sheets_of(["\"A\nB\",1,"], [], ["Hall,Ford,yes,yes,5"])
  expect run_on(sheets, limits) == CommandResult {
    exit_code: 1,
    stderr: "camp-sites: venues.csv, line 2: "
      + "the place \"Ford\" is neither a village nor on any path\n",
  }
}

// Writes a sheet with a column of notes at each end. Any cell may be quoted and have line breaks
// around its text, and there may be blank lines and blank rows. Returns the sheet and its warnings,
// for which it counts the lines as it writes them.
fn untidy_sheet(file_name: Str, rows: [Str], edit rng: random.Rng) -> (Text, Text) {
  line_ends: List<Str> = ["\n", "\r\n"]
  notes: List<Str> = ["", "x", "\"\"", "Hill,40,yes,"]
  var sheet = if rng.chance(0.2) { "\u{feff}" } else { "" }, warnings = "", line = 1
  for at, row in rows {
    is_blank = row.trim_chars(",").is_empty()
    if rng.chance(0.2) {
      sheet.add(line_ends[rng.below(2)])
      line += 1
    }

    first_line = line
    var cells = List<Text>()
    columns = ",{row},".split(',').list()
    for column, cell in columns {
      if rng.chance(0.85) {
        cells.push(cell)
        continue
      }

      is_note = column == 0 or column == columns.size - 1
      var quoted = if is_note and not is_blank { "{notes[rng.below(4)]}" } else { "{cell}" }
      for _ in 0..rng.below(4) {
        end = line_ends[rng.below(2)]
        quoted = if rng.chance(0.5) { "{end}{quoted}" } else { "{quoted}{end}" }
        line += 1
      }

      cells.push("\"{quoted}\"")
    }

    if line > first_line {
      warnings.add("camp-sites: warning: {file_name}, lines {first_line} to {line} ")
      warnings.add("are read as one row. Is there a stray quote?\n")
    }

    sheet.add(cells.join(","))
    if at < rows.size - 1 or rng.chance(0.5) { sheet.add(line_ends[rng.below(2)]) }
    line += 1
  }

  (sheet, warnings)
}

test "every row of several lines is warned of, first and in order, and nothing else changes" (
  seed: u64,
) with scenarios {
  sheets: List<(Str, List<Str>)> = [
    ("villages.csv", ["name,demand,priority", "Town,30,", ",,", "Hill,40,yes", "Isle,5,no"]),
    ("paths.csv", ["from,to,minutes,kind", "Hill,Town,9,road", "Town,Hil,9,road", ",,,"]),
    ("venues.csv", ["name,place,power,signal,capacity", ",,,,", "Hall,Town,yes,yes,50"]),
  ]
  tidy = sheets.map(sheet => sheet.1.join("\n"))
  with_sheets(Sheets { villages: tidy[0], paths: tidy[1], venues: tidy[2] }, () => {
    usual = run_command("survey {limits}")
    expect usual.exit_code == 0 and usual.stderr.lines().size == 2

    var rng = random.new(seed), stderr = ""
    for (file_name, rows) in sheets {
      (sheet, warnings) = untidy_sheet(file_name, rows, edit rng)
      write_file("survey/{file_name}", sheet)
      stderr.add(warnings)
    }

    expect run_command("survey {limits}")
      == CommandResult { ..usual, stderr: stderr + usual.stderr }
  })
}

// ## Villages on no path

test "warns of a village that's misspelled the same way on two paths" with scenarios {
  sheets = sheets_of(
    ["Amba,40,no", "Bela,25,no", "Sana Tapu,15,yes"],
    ["Amba,Sanatapu,20,footpath", "Sanatapu,Bela,25,footpath"],
    ["School,Amba,yes,yes,80"],
  )
  stdout = """
    Served: 65 of 80 people
    Served from priority villages (*): 0 of 15 people
    Team days: 1 of 1, at 1 camp
    Travel limit: 60 min each way

    Camp 1: School at Amba. 1 day, 65 people, up to 80 a day
    Day  Village  People  Minutes  Route
      1  Amba         40        0  in the village
      1  Bela         25       45  footpath to Sanatapu, footpath to Amba

    Still unserved: 15 people in 1 village
    Village      Unserved  Demand  Reason
    Sana Tapu *        15      15  no path leads to a venue with power and signal

    """
  stderr = `camp-sites: warning: the village "Sana Tapu" is on no path. Is it misspelled?` + "\n"
  expect run_on(sheets, "--team-days 1 --max-travel 60") == CommandResult { stdout, stderr }
}

test "warns of a village on no path, even if it has a venue of its own" with scenarios {
  sheets = sheets_of(
    ["Amba,40,no", "Bela,25,no", "Kusumi,30,no"],
    ["Amba,Bela,20,road"],
    ["School,Amba,yes,yes,80", "School,Kusumi,yes,yes,50"],
  )
  stdout = """
    Served: 95 of 95 people
    Team days: 2 of 2, at 2 camps
    Travel limit: 60 min each way

    Camp 1: School at Amba. 1 day, 65 people, up to 80 a day
    Day  Village  People  Minutes  Route
      1  Amba         40        0  in the village
      1  Bela         25       20  road to Amba

    Camp 2: School at Kusumi. 1 day, 30 people, up to 50 a day
    Day  Village  People  Minutes  Route
      1  Kusumi       30        0  in the village

    Still unserved: nobody

    """
  stderr = `camp-sites: warning: the village "Kusumi" is on no path. Is it misspelled?` + "\n"
  expect run_on(sheets, "--team-days 2 --max-travel 60") == CommandResult { stdout, stderr }
}

// The villages are named so that their order isn't the alphabet's, and the paths use other
// capitals.
test "warns first of each village that no path mentions, in order, and of no other" (sketch: Sketch)
    with scenarios {
  names: List<Str> = ["Gudari", "Amba", "Sana Tapu", "Bela", "Kusumi", "Chanda", "Ford"]
  paths = sketch.paths.filter(((from, to, _)) => from != to)
  var villages = List<Text>(), warnings = ""
  for at, (demand, is_priority) in sketch.villages {
    villages.push("{names[at]},{demand},{is_priority}")
    if paths.any(((from, to, _)) => from == at or to == at) { continue }
    warnings.add(
      "camp-sites: warning: the village \"{names[at]}\" is on no path. Is it misspelled?\n"
    )
  }

  path_rows = paths.map(
    ((from, to, minutes)) => "{names[from].upper_ascii()},{names[to].lower_ascii()},{minutes},road"
  )
  var venues = List<Text>()
  for number, (place, _, _) in sketch.venues {
    if place < villages.size { venues.push("Hall {number},{names[place]},yes,yes,5") }
  }

  sheets = sheets_of(
    villages.map(row => row[..]),
    path_rows.map(row => row[..]),
    venues.map(row => row[..]),
  )
  result = run_on(sheets, limits)
  expect result.exit_code == 0 and result.stderr.starts_with(warnings)
  expect result.stderr[warnings.size..].lines().all(line => line.contains("is on one path"))
}

test "a village's name can't add a line to its warning" with scenarios {
  sheets = sheets_of(["\"A\nB\",0,"], [], [])
  expect run_on(sheets, limits).stderr
    == "camp-sites: warning: villages.csv, lines 2 to 3 are read as one row. "
      + "Is there a stray quote?\n"
      + `camp-sites: warning: the village "A\x0aB" is on no path. Is it misspelled?`
      + "\n"
}

// ## Dead ends

test "warns of a path that leads nowhere, and carries on" with scenarios {
  sheets = Sheets { ..small_survey(), paths: "from,to,minutes,kind\nAmba,Borri,40,footpath\n" }
  result = run_on(sheets, limits)
  expect result.exit_code == 0
  expect result.stderr
    == "camp-sites: warning: the village \"Bori\" is on no path. Is it misspelled?\n"
      + "camp-sites: warning: \"Borri\" is on one path, "
      + "and has no village or venue. Is it misspelled?\n"
}

test "a path that's listed each way is one path for the warnings" with scenarios {
  sheets = sheets_of(
    ["Hill,40,yes", "Town,30,no", "Amba,5,no"],
    ["Hil,Town,40,footpath", "Town,Hil,40,footpath", "Hill,Amba,10,footpath"],
    ["Hall,Town,yes,yes,100"],
  )
  stdout = """
    Served: 30 of 75 people
    Served from priority villages (*): 0 of 40 people
    Team days: 1 of 3, at 1 camp
    Travel limit: 60 min each way

    Camp 1: Hall at Town. 1 day, 30 people, up to 100 a day
    Day  Village  People  Minutes  Route
      1  Town         30        0  in the village

    Still unserved: 45 people in 2 villages
    Village  Unserved  Demand  Reason
    Hill *         40      40  no path leads to a venue with power and signal
    Amba            5       5  no path leads to a venue with power and signal

    """
  stderr = `camp-sites: warning: "Hil" is on one path, and has no village or venue. `
    + "Is it misspelled?\n"
  expect run_on(sheets, "--team-days 3 --max-travel 60") == CommandResult { stdout, stderr }
}
