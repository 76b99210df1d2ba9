// These tests run the real main on a simulated machine. So do those in cases/, which has a file for
// each subject.
import server/scenarios { CommandResult, run_command, start_command }
import ./samples { Sheets, sheets_of }

pub const limits = "--team-days 3 --max-travel 40"

// Runs a test's commands on a machine whose folder `survey` has these sheets.
pub fn with_sheets(sheets: Sheets, scene: fn()) {
  files: List<(Str, [u8])> = [
    ("survey/villages.csv", sheets.villages.bytes),
    ("survey/paths.csv", sheets.paths.bytes),
    ("survey/venues.csv", sheets.venues.bytes),
  ]
  scenarios.run(main, autostart: false, files: files, scene)
}

// Runs the command once on these sheets.
pub fn run_on(sheets: Sheets, options: Str) -> CommandResult {
  var result: CommandResult? = none
  with_sheets(sheets, () => { result = run_command("survey {options}") })
  result else panic("the command has run")
}

pub fn small_survey() -> Sheets {
  sheets_of(["Amba,70,", "Bori,20,yes"], ["Amba,Bori,40,footpath"], ["School,Amba,yes,yes,50"])
}

test "prints a plan" with scenarios {
  stdout = """
    Served: 90 of 90 people
    Served from priority villages (*): 20 of 20 people
    Team days: 2 of 3, at 1 camp
    Travel limit: 40 min each way

    Camp 1: School at Amba. 2 days, 90 people, up to 50 a day
    Day  Village  People  Minutes  Route
      1  Amba         50        0  in the village
      2  Amba         20        0  in the village
      2  Bori *       20       40  footpath to Amba

    Still unserved: nobody

    """
  expect run_on(small_survey(), limits) == CommandResult { stdout }
}

const example_villages: Str = embed "../example/villages.csv"
const example_paths: Str = embed "../example/paths.csv"
const example_venues: Str = embed "../example/venues.csv"

test "the README's example" with scenarios {
  example = Sheets { villages: example_villages, paths: example_paths, venues: example_venues }
  result = run_on(example, "--team-days 4 --max-travel 60")
  expect result.exit_code == 0
  expect result.stderr
    == "camp-sites: warning: the village \"Sana Tapu\" is on no path. Is it misspelled?\n"
  expect result.stdout == """
    Served: 315 of 465 people
    Served from priority villages (*): 60 of 60 people
    Team days: 4 of 4, at 3 camps
    Travel limit: 60 min each way

    Camp 1: Panchayat Office at Ambapani. 2 days, 160 people, up to 80 a day
    Day  Village      People  Minutes  Route
      1  Ambapani         70        0  in the village
      1  Gudari           10       55  road to Chandpur, road to Ambapani
      2  Gudari           45       55  road to Chandpur, road to Ambapani
      2  Bhalupada *      35       45  footpath to River Ford, road to Ambapani

    Camp 2: High School at Chandpur. 1 day, 95 people, up to 100 a day
    Day  Village   People  Minutes  Route
      1  Chandpur      95        0  in the village

    Camp 3: Health Centre at Dongar. 1 day, 60 people, up to 60 a day
    Day  Village     People  Minutes  Route
      1  Dongar          35        0  in the village
      1  Jhirpani *      25       50  footpath to Dongar

    Still unserved: 150 people in 6 villages
    Village    Unserved  Demand  Reason
    Dongar            5      40  out of team days: its camp, Health Centre at Dongar (0 min), is full
    Gudari            5      60  out of team days: its camp, Panchayat Office at Ambapani (55 min), is full
    Kusumi           45      45  no usable venue in reach: Anganwadi at Kusumi (0 min) has no signal
    Nuagaon          30      30  too far: the nearest usable venue is Primary School at Tikiri (75 min)
    Sana Tapu        15      15  no path leads to a venue with power and signal
    Tikiri           50      50  out of team days: it could use Primary School at Tikiri (0 min)

    """

  hiring = run_on(example, "--team-days 10 --max-travel 60 --generator-days 2 --dish-days 1")
  expect Set.of(hiring.stdout.lines()).has_all(Set.of([
    "Served: 415 of 465 people",
    "Team days: 9 of 10, at 5 camps",
    "Generator days: 0 of 2",
    "Dish days: 1 of 1",
    "Camp 4: Anganwadi at Kusumi. 1 day, 40 people, up to 40 a day, with a dish",
    "Kusumi            5      45  out of dish days: its camp, Anganwadi at Kusumi (0 min), is full",
  ]))
}

// ## Options

test "a missing or negative limit exits with 2" with scenarios {
  options = each("--team-days 3", "--max-travel 40", "--team-days -1 --max-travel 40")
  result = run_on(small_survey(), options)
  expect result.exit_code == 2 and result.stdout == ""
}

test "a hired budget takes the same numbers as the team days" with scenarios {
  option = each("--generator-days", "--dish-days")
  expect run_on(small_survey(), "{limits} {option} 4294967295").stdout
    .contains(": 0 of 4294967295\n")
  result = run_on(small_survey(), "{limits} {option} {each("-1", "1.5", "4294967296")}")
  expect result.exit_code == 2 and result.stdout == "" and result.stderr.contains(option)
}

test "the travel limit stays a whole number" with scenarios {
  result = run_on(small_survey(), "--team-days 3 --max-travel {each("40.5", "40.0")}")
  expect result.exit_code == 2 and result.stdout == "" and result.stderr.contains("--max-travel")
}

// ## Files and streams

test "a sheet that can't be read exits with 2" with scenarios {
  with_sheets(small_survey(), () => {
    expect run_command("other {limits}") == CommandResult {
      exit_code: 2,
      stderr: "camp-sites: other/villages.csv: no such file or folder\n",
    }
  })
}

test "a folder that lacks just one sheet exits with 2" with scenarios {
  sheets = sheets_of(["Amba,40,no", "Bela,25,yes"], ["Amba,Bela,20,road"], [])
  files: List<(Str, [u8])> = [
    ("survey/villages.csv", sheets.villages.bytes),
    ("survey/paths.csv", sheets.paths.bytes),
  ]
  scenarios.run(main, autostart: false, files: files, () => {
    expect run_command("survey --team-days 1 --max-travel 60") == CommandResult {
      exit_code: 2,
      stderr: "camp-sites: survey/venues.csv: no such file or folder\n",
    }
  })
}

test "a reader that goes away ends the tool with 141" with scenarios {
  with_sheets(small_survey(), () => {
    process = start_command("survey {limits}")
    process.close_output()
    expect process.wait_for_exit(1m) == 141
  })
}
