// These tests run the real main on a simulated machine.
import server/scenarios { CommandResult, run_command, start_command, write_file }

const limits = "--team-days 3 --max-travel 40"

// Runs a test's commands on a machine that has a small survey in the folder `block`.
fn with_survey(scene: fn()) {
  files: List<(Str, Str)> = [
    ("block/villages.csv", "name,demand,priority\nAmba,70,\nBori,20,yes\n"),
    ("block/paths.csv", "from,to,minutes,kind\nAmba,Bori,40,footpath\n"),
    ("block/venues.csv", "name,place,power,signal,capacity\nSchool,Amba,yes,yes,50\n"),
  ]
  scenarios.run(main, autostart: false, files: files.map(x => (x.0, x.1.bytes)), scene)
}

test "prints a plan" with scenarios {
  stdout = """
    Served: 90 of 90 people
    Served from priority villages (*): 20 of 20 people
    Team days: 2 of 3, at 1 camp
    Travel limit: 40 min each way

    Camp 1: School at Amba. 2 days, 90 people, up to 50 a day
    Day  Village  People  Minutes  Route
      1  Amba         50        0  in the village
      2  Amba         20        0  in the village
      2  Bori *       20       40  footpath to Amba

    Still unserved: nobody

    """
  with_survey(() => {
    expect run_command("block {limits}") == CommandResult { stdout }
  })
}

test "a missing or negative limit exits with 2" with scenarios {
  with_survey(() => {
    options = each("--team-days 3", "--max-travel 40", "--team-days -1 --max-travel 40")
    result = run_command("block {options}")
    expect result.exit_code == 2 and result.stdout == ""
  })
}

test "warns of a path that leads nowhere, and carries on" with scenarios {
  with_survey(() => {
    write_file("block/paths.csv", "from,to,minutes,kind\nAmba,Borri,40,footpath\n")
    result = run_command("block {limits}")
    expect result.exit_code == 0
    expect result.stderr
      == "camp-sites: warning: \"Borri\" is on one path, "
        + "and has no village or venue. Is it misspelled?\n"
  })
}

test "a mistake in the survey exits with 1" with scenarios {
  with_survey(() => {
    write_file("block/villages.csv", "name,demand,priority\nAmba,70,soon\n")
    expect run_command("block {limits}") == CommandResult {
      exit_code: 1,
      stderr: "camp-sites: villages.csv, line 2: priority must be yes or no, not \"soon\"\n",
    }
  })
}

test "a sheet that can't be read exits with 2" with scenarios {
  with_survey(() => {
    expect run_command("other {limits}") == CommandResult {
      exit_code: 2,
      stderr: "camp-sites: other/villages.csv: no such file or folder\n",
    }
  })
}

test "a reader that goes away ends the tool with 141" with scenarios {
  with_survey(() => {
    process = start_command("block {limits}")
    process.close_output()
    expect process.wait_for_exit(1m) == 141
  })
}

const example_villages: [u8] = embed "../example/villages.csv"
const example_paths: [u8] = embed "../example/paths.csv"
const example_venues: [u8] = embed "../example/venues.csv"

test "the README's example" with scenarios {
  files: List<(Str, [u8])> = [
    ("example/villages.csv", example_villages),
    ("example/paths.csv", example_paths),
    ("example/venues.csv", example_venues),
  ]
  scenarios.run(main, autostart: false, files: files, () => {
    result = run_command("example --team-days 4 --max-travel 60")
    expect result.exit_code == 0 and result.stderr == ""
    expect result.stdout.starts_with("Served: 315 of 465 people\n")
    expect result.stdout.ends_with("it could use Primary School at Tikiri (0 min)\n")
  })
}
