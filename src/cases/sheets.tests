// How the sheets are read, and the mistakes in them that stop a run.
import server/scenarios { CommandResult }
import ../main { limits, run_on, small_survey }
import ../samples { Sheets, sheets_of }

test "a mistake in the survey exits with 1" with scenarios {
  sheets = Sheets { ..small_survey(), villages: "name,demand,priority\nAmba,70,soon\n" }
  expect run_on(sheets, limits) == CommandResult {
    exit_code: 1,
    stderr: "camp-sites: villages.csv, line 2: priority must be yes or no, not \"soon\"\n",
  }
}

test "a time with three decimals, or below 0, exits with 1" with scenarios {
  minutes = each("12.345", "-0.5")
  sheets = sheets_of(
    ["Ambapani,40,no", "Bhalupada,25,no", "Chandpur,15,no"],
    ["Chandpur,Ambapani,7.5,road", "Bhalupada,Ambapani,{minutes},footpath"],
    ["School,Ambapani,yes,yes,100"],
  )
  stderr = "camp-sites: paths.csv, line 3: minutes must be a number from 0 to 4294967295, "
    + "with up to two decimals after a point, not \"{minutes}\"\n"
  expect run_on(sheets, "--team-days 1 --max-travel 60") == CommandResult { exit_code: 1, stderr }
}

test "a demand stays a whole number" with scenarios {
  sheets = sheets_of(
    ["Ambapani,40,no", "Bhalupada,25.5,no", "Chandpur,15,no"],
    ["Chandpur,Ambapani,7.5,road", "Bhalupada,Ambapani,12,footpath"],
    ["School,Ambapani,yes,yes,100"],
  )
  stderr = "camp-sites: villages.csv, line 3: "
    + `demand must be a whole number from 0 to 4294967295, not "25.5"`
    + "\n"
  expect run_on(sheets, "--team-days 1 --max-travel 60") == CommandResult { exit_code: 1, stderr }
}
