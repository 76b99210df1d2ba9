// These tests run the real main on a simulated machine.
import random
import server/scenarios { CommandResult, run_command, start_command, write_file }
import ./samples { Sheets, Sketch, sheets_of }

const limits = "--team-days 3 --max-travel 40"

// Runs a test's commands on a machine whose folder `survey` has these sheets.
fn with_sheets(sheets: Sheets, scene: fn()) {
  files: List<(Str, [u8])> = [
    ("survey/villages.csv", sheets.villages.bytes),
    ("survey/paths.csv", sheets.paths.bytes),
    ("survey/venues.csv", sheets.venues.bytes),
  ]
  scenarios.run(main, autostart: false, files: files, scene)
}

// Runs the command once on these sheets.
fn run_on(sheets: Sheets, options: Str) -> CommandResult {
  var result: CommandResult? = none
  with_sheets(sheets, () => { result = run_command("survey {options}") })
  result else panic("the command has run")
}

fn small_survey() -> Sheets {
  sheets_of(["Amba,70,", "Bori,20,yes"], ["Amba,Bori,40,footpath"], ["School,Amba,yes,yes,50"])
}

test "prints a plan" with scenarios {
  stdout = """
    Served: 90 of 90 people
    Served from priority villages (*): 20 of 20 people
    Team days: 2 of 3, at 1 camp
    Travel limit: 40 min each way

    Camp 1: School at Amba. 2 days, 90 people, up to 50 a day
    Day  Village  People  Minutes  Route
      1  Amba         50        0  in the village
      2  Amba         20        0  in the village
      2  Bori *       20       40  footpath to Amba

    Still unserved: nobody

    """
  expect run_on(small_survey(), limits) == CommandResult { stdout }
}

test "a missing or negative limit exits with 2" with scenarios {
  options = each("--team-days 3", "--max-travel 40", "--team-days -1 --max-travel 40")
  result = run_on(small_survey(), options)
  expect result.exit_code == 2 and result.stdout == ""
}

test "warns of a path that leads nowhere, and carries on" with scenarios {
  sheets = Sheets { ..small_survey(), paths: "from,to,minutes,kind\nAmba,Borri,40,footpath\n" }
  result = run_on(sheets, limits)
  expect result.exit_code == 0
  expect result.stderr
    == "camp-sites: warning: the village \"Bori\" is on no path. Is it misspelled?\n"
      + "camp-sites: warning: \"Borri\" is on one path, "
      + "and has no village or venue. Is it misspelled?\n"
}

test "a mistake in the survey exits with 1" with scenarios {
  sheets = Sheets { ..small_survey(), villages: "name,demand,priority\nAmba,70,soon\n" }
  expect run_on(sheets, limits) == CommandResult {
    exit_code: 1,
    stderr: "camp-sites: villages.csv, line 2: priority must be yes or no, not \"soon\"\n",
  }
}

test "a sheet that can't be read exits with 2" with scenarios {
  with_sheets(small_survey(), () => {
    expect run_command("other {limits}") == CommandResult {
      exit_code: 2,
      stderr: "camp-sites: other/villages.csv: no such file or folder\n",
    }
  })
}

test "a reader that goes away ends the tool with 141" with scenarios {
  with_sheets(small_survey(), () => {
    process = start_command("survey {limits}")
    process.close_output()
    expect process.wait_for_exit(1m) == 141
  })
}

const example_villages: Str = embed "../example/villages.csv"
const example_paths: Str = embed "../example/paths.csv"
const example_venues: Str = embed "../example/venues.csv"

test "the README's example" with scenarios {
  example = Sheets { villages: example_villages, paths: example_paths, venues: example_venues }
  result = run_on(example, "--team-days 4 --max-travel 60")
  expect result.exit_code == 0
  expect result.stderr
    == "camp-sites: warning: the village \"Sana Tapu\" is on no path. Is it misspelled?\n"
  expect result.stdout.starts_with("Served: 315 of 465 people\n")
  expect result.stdout.ends_with("it could use Primary School at Tikiri (0 min)\n")

  hiring = run_on(example, "--team-days 10 --max-travel 60 --generator-days 2 --dish-days 1")
  expect Set.of(hiring.stdout.lines()).has_all(Set.of([
    "Served: 415 of 465 people",
    "Team days: 9 of 10, at 5 camps",
    "Generator days: 0 of 2",
    "Dish days: 1 of 1",
    "Camp 4: Anganwadi at Kusumi. 1 day, 40 people, up to 40 a day, with a dish",
    "Kusumi            5      45  out of dish days: its camp, Anganwadi at Kusumi (0 min), is full",
  ]))
}

// ## Who gets the seats

test "a camp seats its own village before people from farther away" with scenarios {
  sheets = sheets_of(
    ["Amba,10,no", "Bela,40,no", "Chanda,80,no", "Dongar,25,no", "Gudari,95,no"],
    [
      "Amba,Bela,60,footpath", "Bela,Chanda,55,footpath", "Chanda,Dongar,20,road",
      "Amba,Gudari,15,footpath",
    ],
    ["School,Amba,yes,yes,100", "School,Gudari,yes,yes,50"],
  )
  stdout = """
    Served: 100 of 250 people
    Team days: 1 of 1, at 1 camp
    Travel limit: 60 min each way

    Camp 1: School at Amba. 1 day, 100 people, up to 100 a day
    Day  Village  People  Minutes  Route
      1  Gudari       90       15  footpath to Amba
      1  Amba         10        0  in the village

    Still unserved: 150 people in 4 villages
    Village  Unserved  Demand  Reason
    Bela           40      40  out of team days: every camp in reach is full, the nearest being School at Amba (60 min)
    Chanda         80      80  too far: the nearest usable venue is School at Amba (115 min)
    Dongar         25      25  too far: the nearest usable venue is School at Amba (135 min)
    Gudari          5      95  out of team days: its camp, School at Amba (15 min), is full

    """
  expect run_on(sheets, "--team-days 1 --max-travel 60") == CommandResult { stdout }
}

test "the nearer people come first at a camp of two days" with scenarios {
  sheets = sheets_of(
    ["Amba,35,no", "Bela,85,no", "Chanda,85,no"],
    ["Amba,Bela,55,footpath", "Bela,Chanda,15,footpath"],
    ["School,Bela,yes,yes,80", "School,Chanda,yes,yes,60"],
  )
  stdout = """
    Served: 160 of 205 people
    Team days: 2 of 2, at 1 camp
    Travel limit: 60 min each way

    Camp 1: School at Bela. 2 days, 160 people, up to 80 a day
    Day  Village  People  Minutes  Route
      1  Bela         80        0  in the village
      2  Bela          5        0  in the village
      2  Chanda       75       15  footpath to Bela

    Still unserved: 45 people in 2 villages
    Village  Unserved  Demand  Reason
    Amba           35      35  out of team days: every camp in reach is full, the nearest being School at Bela (55 min)
    Chanda         10      85  out of team days: its camp, School at Bela (15 min), is full

    """
  expect run_on(sheets, "--team-days 2 --max-travel 60") == CommandResult { stdout }
}

test "the nearer people come first among priority villages" with scenarios {
  sheets = sheets_of(
    ["Amba,70,yes", "Bela,20,yes", "Chanda,25,yes", "Dongar,45,no"],
    ["Amba,Bela,30,road", "Bela,Chanda,50,road", "Chanda,Dongar,35,road"],
    ["School,Amba,yes,yes,60", "School,Bela,yes,yes,70"],
  )
  stdout = """
    Served: 70 of 160 people
    Served from priority villages (*): 70 of 115 people
    Team days: 1 of 1, at 1 camp
    Travel limit: 60 min each way

    Camp 1: School at Bela. 1 day, 70 people, up to 70 a day
    Day  Village  People  Minutes  Route
      1  Amba *       50       30  road to Bela
      1  Bela *       20        0  in the village

    Still unserved: 90 people in 3 villages
    Village   Unserved  Demand  Reason
    Amba *          20      70  out of team days: its camp, School at Bela (30 min), is full
    Chanda *        25      25  out of team days: every camp in reach is full, the nearest being School at Bela (50 min)
    Dongar          45      45  too far: the nearest usable venue is School at Bela (85 min)

    """
  expect run_on(sheets, "--team-days 1 --max-travel 60") == CommandResult { stdout }
}

test "a priority village comes before a nearer one that has no priority" with scenarios {
  sheets = sheets_of(
    ["Amba,50,no", "Bela,40,yes", "Chanda,30,no"],
    ["Amba,Bela,55,footpath", "Amba,Chanda,10,road"],
    ["School,Amba,yes,yes,60"],
  )
  stdout = """
    Served: 60 of 120 people
    Served from priority villages (*): 40 of 40 people
    Team days: 1 of 1, at 1 camp
    Travel limit: 60 min each way

    Camp 1: School at Amba. 1 day, 60 people, up to 60 a day
    Day  Village  People  Minutes  Route
      1  Bela *       40       55  footpath to Amba
      1  Amba         20        0  in the village

    Still unserved: 60 people in 2 villages
    Village  Unserved  Demand  Reason
    Amba           30      50  out of team days: its camp, School at Amba (0 min), is full
    Chanda         30      30  out of team days: every camp in reach is full, the nearest being School at Amba (10 min)

    """
  expect run_on(sheets, "--team-days 1 --max-travel 60") == CommandResult { stdout }
}

test "a village isn't split, even if it's nearer to another camp than that camp's people are"
    with scenarios {
  sheets = sheets_of(
    ["Amba,70,no", "Bela,20,no", "Chanda,40,no"],
    ["Amba,Bela,10,road", "Bela,Chanda,55,footpath"],
    ["School,Amba,yes,yes,60", "School,Bela,yes,yes,50"],
  )
  stdout = """
    Served: 110 of 130 people
    Team days: 2 of 2, at 2 camps
    Travel limit: 60 min each way

    Camp 1: School at Amba. 1 day, 60 people, up to 60 a day
    Day  Village  People  Minutes  Route
      1  Amba         60        0  in the village

    Camp 2: School at Bela. 1 day, 50 people, up to 50 a day
    Day  Village  People  Minutes  Route
      1  Chanda       30       55  footpath to Bela
      1  Bela         20        0  in the village

    Still unserved: 20 people in 2 villages
    Village  Unserved  Demand  Reason
    Amba           10      70  out of team days: its camp, School at Amba (0 min), is full
    Chanda         10      40  out of team days: its camp, School at Bela (55 min), is full

    """
  expect run_on(sheets, "--team-days 2 --max-travel 60") == CommandResult { stdout }
}

// ## Villages on no path

test "warns of a village that's misspelled the same way on two paths" with scenarios {
  sheets = sheets_of(
    ["Amba,40,no", "Bela,25,no", "Sana Tapu,15,yes"],
    ["Amba,Sanatapu,20,footpath", "Sanatapu,Bela,25,footpath"],
    ["School,Amba,yes,yes,80"],
  )
  stdout = """
    Served: 65 of 80 people
    Served from priority villages (*): 0 of 15 people
    Team days: 1 of 1, at 1 camp
    Travel limit: 60 min each way

    Camp 1: School at Amba. 1 day, 65 people, up to 80 a day
    Day  Village  People  Minutes  Route
      1  Amba         40        0  in the village
      1  Bela         25       45  footpath to Sanatapu, footpath to Amba

    Still unserved: 15 people in 1 village
    Village      Unserved  Demand  Reason
    Sana Tapu *        15      15  no path leads to a venue with power and signal

    """
  stderr = `camp-sites: warning: the village "Sana Tapu" is on no path. Is it misspelled?` + "\n"
  expect run_on(sheets, "--team-days 1 --max-travel 60") == CommandResult { stdout, stderr }
}

test "warns of a village on no path, even if it has a venue of its own" with scenarios {
  sheets = sheets_of(
    ["Amba,40,no", "Bela,25,no", "Kusumi,30,no"],
    ["Amba,Bela,20,road"],
    ["School,Amba,yes,yes,80", "School,Kusumi,yes,yes,50"],
  )
  stdout = """
    Served: 95 of 95 people
    Team days: 2 of 2, at 2 camps
    Travel limit: 60 min each way

    Camp 1: School at Amba. 1 day, 65 people, up to 80 a day
    Day  Village  People  Minutes  Route
      1  Amba         40        0  in the village
      1  Bela         25       20  road to Amba

    Camp 2: School at Kusumi. 1 day, 30 people, up to 50 a day
    Day  Village  People  Minutes  Route
      1  Kusumi       30        0  in the village

    Still unserved: nobody

    """
  stderr = `camp-sites: warning: the village "Kusumi" is on no path. Is it misspelled?` + "\n"
  expect run_on(sheets, "--team-days 2 --max-travel 60") == CommandResult { stdout, stderr }
}

// The villages are named so that their order isn't the alphabet's, and the paths use other
// capitals.
test "warns first of each village that no path mentions, in order, and of no other" (sketch: Sketch)
    with scenarios {
  names: List<Str> = ["Gudari", "Amba", "Sana Tapu", "Bela", "Kusumi", "Chanda", "Ford"]
  paths = sketch.paths.filter(((from, to, _)) => from != to)
  var villages = List<Text>(), warnings = ""
  for at, (demand, is_priority) in sketch.villages {
    villages.push("{names[at]},{demand},{is_priority}")
    if paths.any(((from, to, _)) => from == at or to == at) { continue }
    warnings.add(
      "camp-sites: warning: the village \"{names[at]}\" is on no path. Is it misspelled?\n"
    )
  }

  path_rows = paths.map(
    ((from, to, minutes)) => "{names[from].upper_ascii()},{names[to].lower_ascii()},{minutes},road"
  )
  var venues = List<Text>()
  for number, (place, _, _) in sketch.venues {
    if place < villages.size { venues.push("Hall {number},{names[place]},yes,yes,5") }
  }

  sheets = sheets_of(
    villages.map(row => row[..]),
    path_rows.map(row => row[..]),
    venues.map(row => row[..]),
  )
  result = run_on(sheets, limits)
  expect result.exit_code == 0 and result.stderr.starts_with(warnings)
  expect result.stderr[warnings.size..].lines().all(line => line.contains("is on one path"))
}

test "a village's name can't add a line to its warning" with scenarios {
  sheets = sheets_of(["\"A\nB\",0,"], [], [])
  expect run_on(sheets, limits).stderr
    == "camp-sites: warning: villages.csv, lines 2 to 3 are read as one row. "
      + "Is there a stray quote?\n"
      + `camp-sites: warning: the village "A\x0aB" is on no path. Is it misspelled?`
      + "\n"
}

// ## Hiring

test "hires a generator and a dish for the venues that lack them" with scenarios {
  sheets = sheets_of(
    ["Amba,70,no", "Bela,45,no", "Kusumi,55,yes", "Dongar,20,no"],
    ["Amba,Bela,80,road", "Bela,Kusumi,90,footpath", "Kusumi,Dongar,30,footpath"],
    ["School,Amba,yes,yes,80", "Temple Hall,Bela,no,yes,50", "Anganwadi,Kusumi,yes,no,40"],
  )
  stdout = """
    Served: 190 of 190 people
    Served from priority villages (*): 55 of 55 people
    Team days: 4 of 5, at 3 camps
    Generator days: 1 of 2
    Dish days: 2 of 2
    Travel limit: 60 min each way

    Camp 1: School at Amba. 1 day, 70 people, up to 80 a day
    Day  Village  People  Minutes  Route
      1  Amba         70        0  in the village

    Camp 2: Temple Hall at Bela. 1 day, 45 people, up to 50 a day, with a generator
    Day  Village  People  Minutes  Route
      1  Bela         45        0  in the village

    Camp 3: Anganwadi at Kusumi. 2 days, 75 people, up to 40 a day, with a dish
    Day  Village   People  Minutes  Route
      1  Kusumi *      40        0  in the village
      2  Kusumi *      15        0  in the village
      2  Dongar        20       30  footpath to Kusumi

    Still unserved: nobody

    """
  options = "--team-days 5 --max-travel 60 --generator-days 2 --dish-days 2"
  expect run_on(sheets, options) == CommandResult { stdout }
}

test "with both hired budgets at 0, it hires nothing" with scenarios {
  sheets = sheets_of(
    ["Amba,70,no", "Bela,45,no", "Kusumi,55,yes", "Dongar,20,no"],
    ["Amba,Bela,80,road", "Bela,Kusumi,90,footpath", "Kusumi,Dongar,30,footpath"],
    ["School,Amba,yes,yes,80", "Temple Hall,Bela,no,yes,50", "Anganwadi,Kusumi,yes,no,40"],
  )
  stdout = """
    Served: 70 of 190 people
    Served from priority villages (*): 0 of 55 people
    Team days: 1 of 5, at 1 camp
    Travel limit: 60 min each way

    Camp 1: School at Amba. 1 day, 70 people, up to 80 a day
    Day  Village  People  Minutes  Route
      1  Amba         70        0  in the village

    Still unserved: 120 people in 3 villages
    Village   Unserved  Demand  Reason
    Kusumi *        55      55  no usable venue in reach: Anganwadi at Kusumi (0 min) has no signal
    Bela            45      45  no usable venue in reach: Temple Hall at Bela (0 min) has no power
    Dongar          20      20  no usable venue in reach: Anganwadi at Kusumi (30 min) has no signal

    """
  options = "--team-days 5 --max-travel 60 --generator-days 0 --dish-days 0"
  expect run_on(sheets, options) == CommandResult { stdout }
}

test "a priority village has the last generator day, and others still get team days"
    with scenarios {
  sheets = sheets_of(
    ["Amba,70,no", "Bela,90,no", "Jhirpani,12,yes"],
    ["Amba,Bela,80,road", "Amba,Jhirpani,100,road"],
    ["School,Amba,yes,yes,80", "Temple Hall,Bela,no,yes,100", "Anganwadi,Jhirpani,no,yes,40"],
  )
  stdout = """
    Served: 82 of 172 people
    Served from priority villages (*): 12 of 12 people
    Team days: 2 of 4, at 2 camps
    Generator days: 1 of 1
    Travel limit: 60 min each way

    Camp 1: School at Amba. 1 day, 70 people, up to 80 a day
    Day  Village  People  Minutes  Route
      1  Amba         70        0  in the village

    Camp 2: Anganwadi at Jhirpani. 1 day, 12 people, up to 40 a day, with a generator
    Day  Village     People  Minutes  Route
      1  Jhirpani *      12        0  in the village

    Still unserved: 90 people in 1 village
    Village  Unserved  Demand  Reason
    Bela           90      90  out of generator days: it could use Temple Hall at Bela (0 min)

    """
  options = "--team-days 4 --max-travel 60 --generator-days 1"
  expect run_on(sheets, options) == CommandResult { stdout }
}

test "a generator only goes where there's a road, and a dish goes anywhere" with scenarios {
  sheets = sheets_of(
    ["Amba,30,no", "Bela,25,yes", "Kusumi,35,no", "Dongar,20,no", "Nuagaon,15,no"],
    [
      "Amba,Bela,80,footpath", "Amba,Kusumi,90,footpath", "Amba,Dongar,95,footpath",
      "Kusumi,Nuagaon,70,footpath", "Amba,Ford,20,road", "Ford,Bela,65,footpath",
    ],
    [
      "School,Amba,no,yes,50",
      "Temple Hall,Bela,no,yes,50",
      "Anganwadi,Kusumi,yes,no,40",
      "Shed,Dongar,no,no,40",
    ],
  )
  stdout = """
    Served: 65 of 125 people
    Served from priority villages (*): 0 of 25 people
    Team days: 2 of 4, at 2 camps
    Generator days: 1 of 3
    Dish days: 1 of 3
    Travel limit: 60 min each way

    Camp 1: School at Amba. 1 day, 30 people, up to 50 a day, with a generator
    Day  Village  People  Minutes  Route
      1  Amba         30        0  in the village

    Camp 2: Anganwadi at Kusumi. 1 day, 35 people, up to 40 a day, with a dish
    Day  Village  People  Minutes  Route
      1  Kusumi       35        0  in the village

    Still unserved: 60 people in 3 villages
    Village  Unserved  Demand  Reason
    Bela *         25      25  no usable venue in reach: Temple Hall at Bela (0 min) has no power, and no road for a generator
    Dongar         20      20  no usable venue in reach: Shed at Dongar (0 min) has no power or signal, and no road for a generator
    Nuagaon        15      15  too far: the nearest usable venue is Anganwadi at Kusumi (70 min)

    """
  options = "--team-days 4 --max-travel 60 --generator-days 3 --dish-days 3"
  expect run_on(sheets, options) == CommandResult { stdout }
}

test "a reason names the hired budgets that are out" with scenarios {
  sheets = sheets_of(
    ["Amba,50,no", "Bela,45,no", "Gudari,20,no", "Tikiri,10,no", "Nuagaon,8,no"],
    [
      "Amba,Bela,20,road", "Amba,Gudari,40,footpath", "Amba,Tikiri,120,footpath",
      "Tikiri,Nuagaon,100,footpath",
    ],
    ["School,Amba,no,no,40", "Health Centre,Tikiri,yes,no,30"],
  )
  stdout = """
    Served: 80 of 133 people
    Team days: 2 of 3, at 1 camp
    Generator days: 2 of 2
    Dish days: 2 of 2
    Travel limit: 60 min each way

    Camp 1: School at Amba. 2 days, 80 people, up to 40 a day, with a generator and a dish
    Day  Village  People  Minutes  Route
      1  Amba         40        0  in the village
      2  Amba         10        0  in the village
      2  Bela         30       20  road to Amba

    Still unserved: 53 people in 4 villages
    Village  Unserved  Demand  Reason
    Bela           15      45  out of generator and dish days: its camp, School at Amba (20 min), is full
    Gudari         20      20  out of generator and dish days: every camp in reach is full, the nearest being School at Amba (40 min)
    Tikiri         10      10  out of dish days: it could use Health Centre at Tikiri (0 min)
    Nuagaon         8       8  too far: the nearest usable venue is Health Centre at Tikiri (100 min)

    """
  options = "--team-days 3 --max-travel 60 --generator-days 2 --dish-days 2"
  expect run_on(sheets, options) == CommandResult { stdout }
}

test "it hires to save a team day, but not a walk" with scenarios {
  sheets = sheets_of(
    ["Amba,40,no", "Bela,30,no", "Gudari,60,no", "Tikiri,35,no"],
    ["Amba,Bela,45,road", "Amba,Gudari,150,road", "Gudari,Tikiri,25,footpath"],
    [
      "School,Amba,no,yes,100",
      "Panchayat Office,Bela,yes,yes,100",
      "Anganwadi,Gudari,yes,yes,50",
      "High School,Tikiri,yes,no,100",
    ],
  )
  stdout = """
    Served: 165 of 165 people
    Team days: 2 of 4, at 2 camps
    Generator days: 0 of 1
    Dish days: 1 of 1
    Travel limit: 60 min each way

    Camp 1: Panchayat Office at Bela. 1 day, 70 people, up to 100 a day
    Day  Village  People  Minutes  Route
      1  Amba         40       45  road to Bela
      1  Bela         30        0  in the village

    Camp 2: High School at Tikiri. 1 day, 95 people, up to 100 a day, with a dish
    Day  Village  People  Minutes  Route
      1  Gudari       60       25  footpath to Tikiri
      1  Tikiri       35        0  in the village

    Still unserved: nobody

    """
  options = "--team-days 4 --max-travel 60 --generator-days 1 --dish-days 1"
  expect run_on(sheets, options) == CommandResult { stdout }
}

test "a priority village walks, so that another can have the generator" with scenarios {
  sheets = sheets_of(
    [
      "Amba,40,yes", "Bela,15,no", "Jhirpani,30,yes", "Gudari,60,no", "Tikiri,25,no",
      "Dongar,18,no",
    ],
    [
      "Amba,Bela,50,footpath", "Amba,Jhirpani,130,road", "Jhirpani,Gudari,90,road",
      "Gudari,Tikiri,100,footpath", "Tikiri,Dongar,110,road",
    ],
    [
      "School,Amba,no,yes,60",
      "Panchayat Office,Bela,yes,yes,50",
      "Anganwadi,Jhirpani,no,no,40",
      "Temple Hall,Gudari,no,no,80",
      "Health Centre,Tikiri,yes,yes,40",
      "Shed,Dongar,yes,no,30",
    ],
  )
  stdout = """
    Served: 80 of 188 people
    Served from priority villages (*): 70 of 70 people
    Team days: 2 of 2, at 2 camps
    Generator days: 1 of 1
    Dish days: 1 of 1
    Travel limit: 60 min each way

    Camp 1: Panchayat Office at Bela. 1 day, 50 people, up to 50 a day
    Day  Village  People  Minutes  Route
      1  Amba *       40       50  footpath to Bela
      1  Bela         10        0  in the village

    Camp 2: Anganwadi at Jhirpani. 1 day, 30 people, up to 40 a day, with a generator and a dish
    Day  Village     People  Minutes  Route
      1  Jhirpani *      30        0  in the village

    Still unserved: 108 people in 4 villages
    Village  Unserved  Demand  Reason
    Bela            5      15  out of team days: its camp, Panchayat Office at Bela (0 min), is full
    Gudari         60      60  out of team, generator and dish days: it could use Temple Hall at Gudari (0 min)
    Tikiri         25      25  out of team days: it could use Health Centre at Tikiri (0 min)
    Dongar         18      18  out of team and dish days: it could use Shed at Dongar (0 min)

    """
  options = "--team-days 2 --max-travel 60 --generator-days 1 --dish-days 1"
  expect run_on(sheets, options) == CommandResult { stdout }
}

test "a hired budget takes the same numbers as the team days" with scenarios {
  option = each("--generator-days", "--dish-days")
  expect run_on(small_survey(), "{limits} {option} 4294967295").stdout
    .contains(": 0 of 4294967295\n")
  result = run_on(small_survey(), "{limits} {option} {each("-1", "1.5", "4294967296")}")
  expect result.exit_code == 2 and result.stdout == "" and result.stderr.contains(option)
}

// ## Times with decimals

test "path times may have decimals, and the report shows whole minutes" with scenarios {
  sheets = sheets_of(
    ["Ambapani,40,no", "Bhalupada,25,yes", "Chandpur,15,no", "Dongar,10,no", "Gudari,5,no"],
    [
      "Bhalupada,Ambapani,12.5,footpath", "Chandpur,Ambapani,7.25,road",
      "Dongar,Ambapani,30.0,footpath", "Gudari,Ambapani,18,road",
    ],
    ["School,Ambapani,yes,yes,100"],
  )
  stdout = """
    Served: 95 of 95 people
    Served from priority villages (*): 25 of 25 people
    Team days: 1 of 1, at 1 camp
    Travel limit: 60 min each way

    Camp 1: School at Ambapani. 1 day, 95 people, up to 100 a day
    Day  Village      People  Minutes  Route
      1  Ambapani         40        0  in the village
      1  Bhalupada *      25       13  footpath to Ambapani
      1  Chandpur         15        7  road to Ambapani
      1  Dongar           10       30  footpath to Ambapani
      1  Gudari            5       18  road to Ambapani

    Still unserved: nobody

    """
  expect run_on(sheets, "--team-days 1 --max-travel 60") == CommandResult { stdout }
}

test "a trip's paths are added up before it's rounded" with scenarios {
  sheets = sheets_of(
    ["Ambapani,40,no", "Bhalupada,25,no", "Chandpur,15,no", "Dongar,10,no", "Gudari,5,no"],
    [
      "Bhalupada,Ford,10.4,footpath", "Ford,Bridge,10.4,footpath", "Bridge,Ambapani,10.4,road",
      "Chandpur,Crossing,5.5,footpath", "Crossing,Ambapani,5.50,road",
      "Dongar,Crossing,3.99,footpath", "Gudari,Ambapani,0.05,footpath",
    ],
    ["School,Ambapani,yes,yes,100"],
  )
  stdout = """
    Served: 95 of 95 people
    Team days: 1 of 1, at 1 camp
    Travel limit: 60 min each way

    Camp 1: School at Ambapani. 1 day, 95 people, up to 100 a day
    Day  Village    People  Minutes  Route
      1  Ambapani       40        0  in the village
      1  Bhalupada      25       31  footpath to Ford, footpath to Bridge, road to Ambapani
      1  Chandpur       15       11  footpath to Crossing, road to Ambapani
      1  Dongar         10        9  footpath to Crossing, road to Ambapani
      1  Gudari          5        0  footpath to Ambapani

    Still unserved: nobody

    """
  expect run_on(sheets, "--team-days 1 --max-travel 60") == CommandResult { stdout }
}

test "of two routes, the quicker is the one with the smaller total before rounding" with scenarios {
  sheets = sheets_of(
    ["Ambapani,40,no", "Bhalupada,25,no"],
    [
      "Bhalupada,Ambapani,23.4,footpath", "Bhalupada,Ford,7.5,footpath", "Ford,Bridge,7.5,road",
      "Bridge,Ambapani,7.5,road",
    ],
    ["School,Ambapani,yes,yes,100"],
  )
  stdout = """
    Served: 65 of 65 people
    Team days: 1 of 1, at 1 camp
    Travel limit: 45 min each way

    Camp 1: School at Ambapani. 1 day, 65 people, up to 100 a day
    Day  Village    People  Minutes  Route
      1  Ambapani       40        0  in the village
      1  Bhalupada      25       23  footpath to Ford, road to Bridge, road to Ambapani

    Still unserved: nobody

    """
  expect run_on(sheets, "--team-days 1 --max-travel 45") == CommandResult { stdout }
}

test "the minutes in every reason are rounded" with scenarios {
  sheets = sheets_of(
    [
      "Ambapani,30,no", "Bhalupada,25,no", "Chandpur,15,no", "Dongar,10,no", "Gudari,12,no",
      "Kusumi,8,no",
    ],
    [
      "Bhalupada,Ambapani,20.75,footpath", "Chandpur,Ambapani,33.3,footpath",
      "Dongar,Ambapani,75.5,footpath", "Gudari,Hilltop,14.25,footpath",
      "Hilltop,Ambapani,90.1,footpath", "Kusumi,Market,9.5,road", "Market,Ambapani,120,road",
    ],
    ["School,Ambapani,yes,no,50", "Anganwadi,Hilltop,no,yes,40", "Hall,Market,yes,yes,40"],
  )
  stdout = """
    Served: 50 of 100 people
    Team days: 1 of 1, at 1 camp
    Generator days: 0 of 1
    Dish days: 1 of 1
    Travel limit: 60 min each way

    Camp 1: School at Ambapani. 1 day, 50 people, up to 50 a day, with a dish
    Day  Village    People  Minutes  Route
      1  Ambapani       30        0  in the village
      1  Bhalupada      20       21  footpath to Ambapani

    Still unserved: 50 people in 5 villages
    Village    Unserved  Demand  Reason
    Bhalupada         5      25  out of team and dish days: its camp, School at Ambapani (21 min), is full
    Chandpur         15      15  out of team and dish days: every camp in reach is full, the nearest being School at Ambapani (33 min)
    Dongar           10      10  too far: the nearest usable venue is School at Ambapani (76 min)
    Gudari           12      12  no usable venue in reach: Anganwadi at Hilltop (14 min) has no power, and no road for a generator
    Kusumi            8       8  out of team days: it could use Hall at Market (10 min)

    """
  options = "--team-days 1 --max-travel 60 --generator-days 1 --dish-days 1"
  expect run_on(sheets, options) == CommandResult { stdout }
}

test "the longest times may have decimals too" with scenarios {
  sheets = sheets_of(
    ["Ambapani,40,no", "Bhalupada,25,no", "Chandpur,15,no"],
    ["Bhalupada,Ambapani,4294967293.5,road", "Chandpur,Bhalupada,4294967295.00,road"],
    ["School,Ambapani,yes,yes,100"],
  )
  stdout = """
    Served: 65 of 80 people
    Team days: 1 of 1, at 1 camp
    Travel limit: 4294967295 min each way

    Camp 1: School at Ambapani. 1 day, 65 people, up to 100 a day
    Day  Village    People     Minutes  Route
      1  Ambapani       40           0  in the village
      1  Bhalupada      25  4294967294  road to Ambapani

    Still unserved: 15 people in 1 village
    Village   Unserved  Demand  Reason
    Chandpur        15      15  too far: the nearest usable venue is School at Ambapani (8589934589 min)

    """
  expect run_on(sheets, "--team-days 1 --max-travel 4294967295") == CommandResult { stdout }
}

test "a time with three decimals, or below 0, exits with 1" with scenarios {
  minutes = each("12.345", "-0.5")
  sheets = sheets_of(
    ["Ambapani,40,no", "Bhalupada,25,no", "Chandpur,15,no"],
    ["Chandpur,Ambapani,7.5,road", "Bhalupada,Ambapani,{minutes},footpath"],
    ["School,Ambapani,yes,yes,100"],
  )
  stderr = "camp-sites: paths.csv, line 3: minutes must be a number from 0 to 4294967295, "
    + "with up to two decimals after a point, not \"{minutes}\"\n"
  expect run_on(sheets, "--team-days 1 --max-travel 60") == CommandResult { exit_code: 1, stderr }
}

test "a demand stays a whole number" with scenarios {
  sheets = sheets_of(
    ["Ambapani,40,no", "Bhalupada,25.5,no", "Chandpur,15,no"],
    ["Chandpur,Ambapani,7.5,road", "Bhalupada,Ambapani,12,footpath"],
    ["School,Ambapani,yes,yes,100"],
  )
  stderr = "camp-sites: villages.csv, line 3: "
    + `demand must be a whole number from 0 to 4294967295, not "25.5"`
    + "\n"
  expect run_on(sheets, "--team-days 1 --max-travel 60") == CommandResult { exit_code: 1, stderr }
}

test "the travel limit stays a whole number" with scenarios {
  result = run_on(small_survey(), "--team-days 3 --max-travel {each("40.5", "40.0")}")
  expect result.exit_code == 2 and result.stdout == "" and result.stderr.contains("--max-travel")
}

// ## Paths listed each way

test "a village isn't sent down a path whose climb home is over the limit" with scenarios {
  sheets = sheets_of(
    ["Hill,40,yes", "Town,30,no"],
    ["Hill,Town,40,footpath", "Town,Hill,110,footpath"],
    ["Hall,Town,yes,yes,100"],
  )
  stdout = """
    Served: 30 of 70 people
    Served from priority villages (*): 0 of 40 people
    Team days: 1 of 3, at 1 camp
    Travel limit: 60 min each way

    Camp 1: Hall at Town. 1 day, 30 people, up to 100 a day
    Day  Village  People  Minutes  Route
      1  Town         30        0  in the village

    Still unserved: 40 people in 1 village
    Village  Unserved  Demand  Reason
    Hill *         40      40  too far: the nearest usable venue is Hall at Town (110 min)

    """
  expect run_on(sheets, "--team-days 3 --max-travel 60") == CommandResult { stdout }
}

test "only rows of one kind that go both ways are one path" with scenarios {
  sheets = sheets_of(
    ["Amba,10,no", "Bela,12,no", "Chanda,14,no", "Dongar,16,no", "Town,30,no"],
    [
      "Amba,Town,45.5,footpath", "Town,Amba,25,footpath", "Bela,Town,20,road",
      "Town,Bela,90,footpath", "Chanda,Town,80,footpath", "Chanda,Town,35,footpath",
      "Dongar,Town,95,footpath", "Dongar,Town,40,footpath", "Town,Dongar,50,footpath",
      "Town,Dongar,100,footpath",
    ],
    ["Hall,Town,yes,yes,100"],
  )
  stdout = """
    Served: 82 of 82 people
    Team days: 1 of 1, at 1 camp
    Travel limit: 60 min each way

    Camp 1: Hall at Town. 1 day, 82 people, up to 100 a day
    Day  Village  People  Minutes  Route
      1  Town         30        0  in the village
      1  Dongar       16       50  footpath to Town
      1  Chanda       14       35  footpath to Town
      1  Bela         12       20  road to Town
      1  Amba         10       46  footpath to Town

    Still unserved: nobody

    """
  expect run_on(sheets, "--team-days 1 --max-travel 60") == CommandResult { stdout }
}

test "a path that's listed each way is one path for the warnings" with scenarios {
  sheets = sheets_of(
    ["Hill,40,yes", "Town,30,no", "Amba,5,no"],
    ["Hil,Town,40,footpath", "Town,Hil,40,footpath", "Hill,Amba,10,footpath"],
    ["Hall,Town,yes,yes,100"],
  )
  stdout = """
    Served: 30 of 75 people
    Served from priority villages (*): 0 of 40 people
    Team days: 1 of 3, at 1 camp
    Travel limit: 60 min each way

    Camp 1: Hall at Town. 1 day, 30 people, up to 100 a day
    Day  Village  People  Minutes  Route
      1  Town         30        0  in the village

    Still unserved: 45 people in 2 villages
    Village  Unserved  Demand  Reason
    Hill *         40      40  no path leads to a venue with power and signal
    Amba            5       5  no path leads to a venue with power and signal

    """
  stderr = `camp-sites: warning: "Hil" is on one path, and has no village or venue. `
    + "Is it misspelled?\n"
  expect run_on(sheets, "--team-days 3 --max-travel 60") == CommandResult { stdout, stderr }
}

// ## Rows of several lines

test "warns of ditto marks that swallow a village's row" with scenarios {
  sheets = Sheets {
    villages: "name,demand,priority,notes\nTown,30,no,\"\nHill,40,yes,\"\nAmba,5,no,\n",
    paths: "from,to,minutes,kind\nHill,Town,40,footpath\nHill,Amba,10,footpath\n",
    venues: "name,place,power,signal,capacity\nHall,Town,yes,yes,100\n",
  }

  stdout = """
    Served: 35 of 35 people
    Team days: 1 of 3, at 1 camp
    Travel limit: 60 min each way

    Camp 1: Hall at Town. 1 day, 35 people, up to 100 a day
    Day  Village  People  Minutes  Route
      1  Town         30        0  in the village
      1  Amba          5       50  footpath to Hill, footpath to Town

    Still unserved: nobody

    """
  stderr = "camp-sites: warning: villages.csv, lines 2 to 3 are read as one row. "
    + "Is there a stray quote?\n"
  expect run_on(sheets, "--team-days 3 --max-travel 60") == CommandResult { stdout, stderr }
}

test "a real note of several lines is read, with a warning" with scenarios {
  sheets = Sheets {
    villages: "name,demand,priority\nHill,40,yes\nTown,30,no\n",
    paths: "from,to,minutes,kind\nHill,Town,40,footpath\n",
    venues: "name,place,notes,power,signal,capacity\r\nShed,Hill,,no,no,20\r\nHall,Town,\"Ask for the key\r\nat the shop,\r\nbefore nine\",yes,yes,100\r\n",
  }

  stdout = """
    Served: 70 of 70 people
    Served from priority villages (*): 40 of 40 people
    Team days: 1 of 3, at 1 camp
    Travel limit: 60 min each way

    Camp 1: Hall at Town. 1 day, 70 people, up to 100 a day
    Day  Village  People  Minutes  Route
      1  Hill *       40       40  footpath to Town
      1  Town         30        0  in the village

    Still unserved: nobody

    """
  stderr = "camp-sites: warning: venues.csv, lines 3 to 5 are read as one row. "
    + "Is there a stray quote?\n"
  expect run_on(sheets, "--team-days 3 --max-travel 60") == CommandResult { stdout, stderr }
}

test "a run that stops at a mistake gives no warning of a row of several lines" with scenarios {
  sheets = sheets_of(["\"A\nB\",1,"], [], ["Hall,Ford,yes,yes,5"])
  expect run_on(sheets, limits) == CommandResult {
    exit_code: 1,
    stderr: "camp-sites: venues.csv, line 2: "
      + "the place \"Ford\" is neither a village nor on any path\n",
  }
}

// Writes a sheet with a column of notes at each end. Any cell may be quoted and have line breaks
// around its text, and there may be blank lines and blank rows. Returns the sheet and its warnings,
// for which it counts the lines as it writes them.
fn untidy_sheet(file_name: Str, rows: [Str], edit rng: random.Rng) -> (Text, Text) {
  line_ends: List<Str> = ["\n", "\r\n"]
  notes: List<Str> = ["", "x", "\"\"", "Hill,40,yes,"]
  var sheet = if rng.chance(0.2) { "\u{feff}" } else { "" }, warnings = "", line = 1
  for at, row in rows {
    is_blank = row.trim_chars(",").is_empty()
    if rng.chance(0.2) {
      sheet.add(line_ends[rng.below(2)])
      line += 1
    }

    first_line = line
    var cells = List<Text>()
    columns = ",{row},".split(',').list()
    for column, cell in columns {
      if rng.chance(0.85) {
        cells.push(cell)
        continue
      }

      is_note = column == 0 or column == columns.size - 1
      var quoted = if is_note and not is_blank { "{notes[rng.below(4)]}" } else { "{cell}" }
      for _ in 0..rng.below(4) {
        end = line_ends[rng.below(2)]
        quoted = if rng.chance(0.5) { "{end}{quoted}" } else { "{quoted}{end}" }
        line += 1
      }

      cells.push("\"{quoted}\"")
    }

    if line > first_line {
      warnings.add("camp-sites: warning: {file_name}, lines {first_line} to {line} ")
      warnings.add("are read as one row. Is there a stray quote?\n")
    }

    sheet.add(cells.join(","))
    if at < rows.size - 1 or rng.chance(0.5) { sheet.add(line_ends[rng.below(2)]) }
    line += 1
  }

  (sheet, warnings)
}

test "every row of several lines is warned of, first and in order, and nothing else changes" (
  seed: u64,
) with scenarios {
  sheets: List<(Str, List<Str>)> = [
    ("villages.csv", ["name,demand,priority", "Town,30,", ",,", "Hill,40,yes", "Isle,5,no"]),
    ("paths.csv", ["from,to,minutes,kind", "Hill,Town,9,road", "Town,Hil,9,road", ",,,"]),
    ("venues.csv", ["name,place,power,signal,capacity", ",,,,", "Hall,Town,yes,yes,50"]),
  ]
  tidy = sheets.map(sheet => sheet.1.join("\n"))
  with_sheets(Sheets { villages: tidy[0], paths: tidy[1], venues: tidy[2] }, () => {
    usual = run_command("survey {limits}")
    expect usual.exit_code == 0 and usual.stderr.lines().size == 2

    var rng = random.new(seed), stderr = ""
    for (file_name, rows) in sheets {
      (sheet, warnings) = untidy_sheet(file_name, rows, edit rng)
      write_file("survey/{file_name}", sheet)
      stderr.add(warnings)
    }

    expect run_command("survey {limits}")
      == CommandResult { ..usual, stderr: stderr + usual.stderr }
  })
}

// ## Trips just over the limit

test "a trip that's over the limit but rounds to it is just over" with scenarios {
  sheets = sheets_of(
    ["Amba,10,no", "Bela,12,yes", "Chanda,14,no", "Dongar,16,no", "Gudari,18,no", "Town,30,no"],
    [
      "Amba,Town,60,road", "Bela,Town,60.01,road", "Chanda,Ford,30.25,footpath",
      "Ford,Town,30.24,road", "Dongar,Town,60.5,road", "Gudari,Town,61.4,road",
    ],
    ["Hall,Town,yes,yes,100"],
  )
  stdout = """
    Served: 40 of 100 people
    Served from priority villages (*): 0 of 12 people
    Team days: 1 of 1, at 1 camp
    Travel limit: 60 min each way

    Camp 1: Hall at Town. 1 day, 40 people, up to 100 a day
    Day  Village  People  Minutes  Route
      1  Town         30        0  in the village
      1  Amba         10       60  road to Town

    Still unserved: 60 people in 4 villages
    Village  Unserved  Demand  Reason
    Bela *         12      12  too far: the nearest usable venue is Hall at Town (just over 60 min)
    Chanda         14      14  too far: the nearest usable venue is Hall at Town (just over 60 min)
    Dongar         16      16  too far: the nearest usable venue is Hall at Town (61 min)
    Gudari         18      18  too far: the nearest usable venue is Hall at Town (61 min)

    """
  expect run_on(sheets, "--team-days 1 --max-travel 60") == CommandResult { stdout }
}

test "a trip that's within the limit and rounds to it shows as the limit" with scenarios {
  sheets = sheets_of(
    ["Hill,40,no", "Town,70,no", "Amba,9,no"],
    ["Hill,Town,44.6,footpath", "Amba,Town,45.4,footpath"],
    ["Hall,Town,yes,yes,100"],
  )
  stdout = """
    Served: 100 of 119 people
    Team days: 1 of 1, at 1 camp
    Travel limit: 45 min each way

    Camp 1: Hall at Town. 1 day, 100 people, up to 100 a day
    Day  Village  People  Minutes  Route
      1  Town         70        0  in the village
      1  Hill         30       45  footpath to Town

    Still unserved: 19 people in 2 villages
    Village  Unserved  Demand  Reason
    Hill           10      40  out of team days: its camp, Hall at Town (45 min), is full
    Amba            9       9  too far: the nearest usable venue is Hall at Town (just over 45 min)

    """
  expect run_on(sheets, "--team-days 1 --max-travel 45") == CommandResult { stdout }
}

// ## A camp that's out of hired days

test "a priority village goes where the hired days serve more of it" with scenarios {
  sheets = sheets_of(
    ["Hill,250,yes", "Town,40,yes"],
    ["Hill,Ford,40,road", "Town,Ford,30,road"],
    ["Shed,Hill,no,yes,100", "Hall,Ford,yes,no,90"],
  )
  stdout = """
    Served: 270 of 290 people
    Served from priority villages (*): 270 of 290 people
    Team days: 3 of 3, at 1 camp
    Generator days: 0 of 2
    Dish days: 3 of 3
    Travel limit: 60 min each way

    Camp 1: Hall at Ford. 3 days, 270 people, up to 90 a day, with a dish
    Day  Village  People  Minutes  Route
      1  Hill *       90       40  road to Ford
      2  Hill *       90       40  road to Ford
      3  Hill *       50       40  road to Ford
      3  Town *       40       30  road to Ford

    Still unserved: 20 people in 1 village
    Village  Unserved  Demand  Reason
    Hill *         20     250  out of team and dish days: its camp, Hall at Ford (40 min), is full

    """
  options = "--team-days 3 --max-travel 60 --generator-days 2 --dish-days 3"
  expect run_on(sheets, options) == CommandResult { stdout }
}
