// camp-sites FOLDER
//
// Reads a district's survey, and says what it holds.
import cli
import io
import system
import ./district { District }
import ./survey { Sheet }

// Chooses where help desks should stand, and for how long, so that villages can reach one.
data Options {
  folder: cli.File,  // holds villages.csv, paths.csv and venues.csv
}

Options is cli.Cli { folder as "FOLDER" }

type Failure = bad_survey(Text) | read_failed(Text) | write_failed(Text)

fn read_sheet(folder: Path, sheet: Sheet) -> Text {
  io.read_text("{folder}/{sheet.file_name}") catch e { fail Failure.read_failed(e.unquoted()) }
}

fn read_survey(folder: Path) -> District {
  villages = read_sheet(folder, :villages)
  paths = read_sheet(folder, :paths)
  venues = read_sheet(folder, :venues)
  survey.read_district(villages, paths, venues) catch e {
    fail Failure.bad_survey("{e.sheet.file_name}, line {e.line}: {e.message}")
  }
}

fn run(options: Options) {
  district = read_survey(options.folder.path())
  for name in survey.dead_ends(district) {
    tell("warning: \"{name}\" is on one path, and has no village or venue. Is it misspelled?")
  }

  report = "{district.villages.size} villages, {district.venues.size} venues\n"
  io.with_stdout(add => add(report)) catch e {
    fail Failure.write_failed("the output is incomplete: {e.text()}")
  }
}

// Prints one line on standard error, with any control characters escaped.
fn tell(message: Str) { Log.line("camp-sites: {system.unquoted_line(message)}") }

fn main() -> u8 {
  options = cli.read<Options>("camp-sites") catch e { return cli.report(e) }
  run(options) catch failure {
    (exit_code, message) = match failure {
      :bad_survey(message) => (u8(1), message)
      :read_failed(message) => (u8(2), message)
      :write_failed(message) => (u8(3), message)
    }

    tell(message)
    return exit_code
  }

  0
}
