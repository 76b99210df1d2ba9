// How the sheets are read, and the mistakes in them that stop a run.
import server/scenarios { CommandResult }
import ../main { limits, run_on, small_survey }
import ../samples { Sheets, sheets_of }

test "reads a spreadsheet's export, with its own columns, capitals and spaces" with scenarios {
  sheets = Sheets {
    villages: "\u{feff}Priority,Block, Name ,Demand\r\nYES,North,Sana Tapu,35\r\n,,,\r\n,South, Amba ,50\r\n",
    paths: "Kind,Minutes,From,To\r\nFootpath,20,SANA  TAPU,River Ford\r\nROAD,15,river ford,amba\r\n",
    venues: "Capacity,Remarks,Name,Place,Signal,Power,Remarks\r\n100,\"new roof, no fan\",School,AMBA,Yes,Yes,\r\n",
  }

  stdout = """
    Served: 85 of 85 people
    Served from priority villages (*): 35 of 35 people
    Team days: 1 of 2, at 1 camp
    Travel limit: 60 min each way

    Camp 1: School at Amba. 1 day, 85 people, up to 100 a day
    Day  Village      People  Minutes  Route
      1  Amba             50        0  in the village
      1  Sana Tapu *      35       35  footpath to River Ford, road to Amba

    Still unserved: nobody

    """
  expect run_on(sheets, "--team-days 2 --max-travel 60") == CommandResult { stdout }
}

test "a mistake in the survey exits with 1" with scenarios {
  sheets = Sheets { ..small_survey(), villages: "name,demand,priority\nAmba,70,soon\n" }
  expect run_on(sheets, limits) == CommandResult {
    exit_code: 1,
    stderr: "camp-sites: villages.csv, line 2: priority must be yes or no, not \"soon\"\n",
  }
}

test "a time with three decimals, or below 0, exits with 1" with scenarios {
  minutes = each("12.345", "-0.5")
  sheets = sheets_of(
    ["Ambapani,40,no", "Bhalupada,25,no", "Chandpur,15,no"],
    ["Chandpur,Ambapani,7.5,road", "Bhalupada,Ambapani,{minutes},footpath"],
    ["School,Ambapani,yes,yes,100"],
  )
  stderr = "camp-sites: paths.csv, line 3: minutes must be a number from 0 to 4294967295, "
    + "with up to two decimals after a point, not \"{minutes}\"\n"
  expect run_on(sheets, "--team-days 1 --max-travel 60") == CommandResult { exit_code: 1, stderr }
}

test "a demand stays a whole number" with scenarios {
  sheets = sheets_of(
    ["Ambapani,40,no", "Bhalupada,25.5,no", "Chandpur,15,no"],
    ["Chandpur,Ambapani,7.5,road", "Bhalupada,Ambapani,12,footpath"],
    ["School,Ambapani,yes,yes,100"],
  )
  stderr = "camp-sites: villages.csv, line 3: "
    + `demand must be a whole number from 0 to 4294967295, not "25.5"`
    + "\n"
  expect run_on(sheets, "--team-days 1 --max-travel 60") == CommandResult { exit_code: 1, stderr }
}

test "a village that's listed twice exits with 1" with scenarios {
  sheets = sheets_of(
    ["Amba,40,no", "Bela,25,yes", " AMBA ,15,no"],
    ["Amba,Bela,20,road"],
    ["School,Amba,yes,yes,80"],
  )
  stderr = `camp-sites: villages.csv, line 4: the village "AMBA" is listed twice. `
    + "Give each village its own name\n"
  expect run_on(sheets, "--team-days 1 --max-travel 60") == CommandResult { exit_code: 1, stderr }
}

test "a time with a decimal comma exits with 1" with scenarios {
  sheets =
    sheets_of(["Amba,40,no", "Bela,25,yes"], ["Amba,Bela,12,5,road"], ["School,Amba,yes,yes,80"])
  stderr = "camp-sites: paths.csv, line 2: a row has a different number of cells than the header. "
    + `Write minutes with up to two decimals after a point, not as "12,5"`
    + "\n"
  expect run_on(sheets, "--team-days 1 --max-travel 60") == CommandResult { exit_code: 1, stderr }
}
