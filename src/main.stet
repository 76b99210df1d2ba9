// camp-sites FOLDER --team-days DAYS --max-travel MINUTES
//            [--generator-days DAYS] [--dish-days DAYS]
//
// Reads a district's survey, and prints the camps to hold and the villages still unserved.
import cli
import io
import system
import ./district { Minutes }
import ./plan { Limits }
import ./planner
import ./report
import ./survey { Reading, Sheet }

// Chooses where help desks should stand, and for how long, so that villages can reach one.
data Options {
  folder: cli.File,  // holds villages.csv, paths.csv and venues.csv
  team_days: u32,  // the budget: one team at one venue for one day is a team day
  max_travel: u32,  // the longest that anyone may travel to a camp, one way
  generator_days: u32 = 0,  // the days that generators can be hired for, at venues with no power
  dish_days: u32 = 0,  // the days that satellite dishes can be hired for, at venues with no signal
}

Options is cli.Cli {
  folder as "FOLDER"
  team_days as "--team-days DAYS"
  max_travel as "--max-travel MINUTES"
  generator_days as "--generator-days DAYS"
  dish_days as "--dish-days DAYS"
}

type Failure = bad_survey(Text) | read_failed(Text) | write_failed(Text)

fn read_sheet(folder: Path, sheet: Sheet) -> Text {
  io.read_text("{folder}/{sheet.file_name}") catch e { fail Failure.read_failed(e.unquoted()) }
}

fn read_survey(folder: Path) -> Reading {
  villages = read_sheet(folder, :villages)
  paths = read_sheet(folder, :paths)
  venues = read_sheet(folder, :venues)
  survey.read_sheets(villages, paths, venues) catch e {
    fail Failure.bad_survey("{e.sheet.file_name}, line {e.line}: {e.message}")
  }
}

fn run(options: Options) {
  Reading { district, warnings } = read_survey(options.folder.path())
  for warning in warnings { tell("warning: {warning.message()}") }

  limits = Limits {
    team_days: options.team_days,
    max_minutes: Minutes(options.max_travel),
    generator_days: options.generator_days,
    dish_days: options.dish_days,
  }

  text = report.write(planner.make_plan(district, limits))
  io.with_stdout(add => add(text)) catch e {
    fail Failure.write_failed("the output is incomplete: {e.text()}")
  }
}

// Prints one line on standard error, with any control characters escaped.
fn tell(message: Str) { Log.line("camp-sites: {system.unquoted_line(message)}") }

fn main() -> u8 {
  options = cli.read<Options>("camp-sites") catch e { return cli.report(e) }
  run(options) catch failure {
    (exit_code, message) = match failure {
      :bad_survey(message) => (u8(1), message)
      :read_failed(message) => (u8(2), message)
      :write_failed(message) => (u8(3), message)
    }

    tell(message)
    return exit_code
  }

  0
}
