// These tests run the real main on a simulated machine.
import server/scenarios { CommandResult, run_command, start_command, write_file }

// Runs a test's commands on a machine that has a small survey in the folder `block`.
fn with_survey(scene: fn()) {
  files: List<(Str, Str)> = [
    ("block/villages.csv", "name,demand,priority\nAmba,70,\nBori,20,yes\n"),
    ("block/paths.csv", "from,to,minutes,kind\nAmba,Bori,40,footpath\n"),
    ("block/venues.csv", "name,place,power,signal,capacity\nSchool,Amba,yes,yes,50\n"),
  ]
  scenarios.run(main, autostart: false, files: files.map(x => (x.0, x.1.bytes)), scene)
}

test "reads a survey" with scenarios {
  with_survey(() => {
    expect run_command("block") == CommandResult { stdout: "2 villages, 1 venues\n" }
  })
}

test "warns of a path that leads nowhere, and carries on" with scenarios {
  with_survey(() => {
    write_file("block/paths.csv", "from,to,minutes,kind\nAmba,Borri,40,footpath\n")
    result = run_command("block")
    expect result.exit_code == 0
    expect result.stderr
      == "camp-sites: warning: \"Borri\" is on one path, "
        + "and has no village or venue. Is it misspelled?\n"
  })
}

test "a mistake in the survey exits with 1" with scenarios {
  with_survey(() => {
    write_file("block/villages.csv", "name,demand,priority\nAmba,70,soon\n")
    expect run_command("block") == CommandResult {
      exit_code: 1,
      stderr: "camp-sites: villages.csv, line 2: priority must be yes or no, not \"soon\"\n",
    }
  })
}

test "a sheet that can't be read exits with 2" with scenarios {
  with_survey(() => {
    expect run_command("other") == CommandResult {
      exit_code: 2,
      stderr: "camp-sites: other/villages.csv: no such file or folder\n",
    }
  })
}

test "a reader that goes away ends the tool with 141" with scenarios {
  with_survey(() => {
    process = start_command("block")
    process.close_output()
    expect process.wait_for_exit(1m) == 141
  })
}
