// The command that drives the library: it reads a folder of CSV files, and prints one report.
import cli
import io
import system
import tzdata
import ./reports { Grouping, Report, Request }
import ./sheets
import ./sites { Files, Site }

// Accounts for every minute of a mine's haul trucks.
type Command =
  | summary(folder: cli.File, Options)     // availability, use and time between failures
  | categories(folder: cli.File, Options)  // the time in each category of the tree
  | explain(folder: cli.File, Options)     // each stretch of time, and the record that decided it
  | statement(folder: cli.File, Options)   // each month's paid figure and margin, by the contract

Command is cli.Cli

data Options {
  grouping: Grouping = :month,      // the periods to report on
  truck: Text?,                     // report on this truck alone
  csv: Bool,                        // write CSV, with times in minutes
  zone: Text = "America/Santiago",  // the mine's time zone
}

Options is cli.Cli {
  grouping as "--by", truck as "--truck NAME", zone as "--zone NAME"
}

fn read_site(folder: Path, zone_name: Str, report: Report) -> Site {
  local = tzdata.load(zone_name) else fail Refusal.usage("there's no time zone called {zone_name}")
  {
    categories = io.read_text("{folder}/categories.csv")
    trucks = io.read_text("{folder}/trucks.csv")
    shifts = io.read_text("{folder}/shifts.csv")
    dispatch = io.read_text("{folder}/dispatch.csv")
    workshop = io.read_text("{folder}/workshop.csv")
    blasts = io.read_text("{folder}/blasts.csv")
    contract = read_if_there("{folder}/contract.csv")
    if report == :statement and contract is none {
      fail Refusal.usage("a statement needs the contract's terms, and there's no contract.csv")
    }

    Site(Files { categories, trucks, shifts, dispatch, workshop, blasts, contract }, local)
  } catch e {
    match e {
      io.Error(reason) => fail Refusal.usage(reason.unquoted())
      Refusal(refusal) => fail refusal
      sheets.InputError(mistake) => fail Refusal.mistake("{mistake}")
    }
  }
}

// Reading a broken link fails just as reading a missing file does, but the link exists.
fn read_if_there(path: Path) -> Text? {
  io.read_text(path) catch io.Error { reason: :missing, .. } {
    if io.exists(path) {
      fail Refusal.usage("{path} can't be read, since it's a broken link")
    }

    return none
  }
}

// Each holds the message for the user.
type Refusal = mistake(Text) | usage(Text) | lost_output(Text)

fn run(report: Report, folder: Path, options: Options) {
  if report == :statement and options.grouping != :month {
    fail Refusal.usage("a statement is always by month, so it can't take --by {options.grouping}")
  }

  site = read_site(folder, options.zone, report)
  var trucks = site.trucks[..]
  if options.truck is some(name) {
    at = trucks.find_where(truck => truck.name == name)
      else fail Refusal.usage("the truck {name} isn't in trucks.csv")
    trucks = site.trucks[at..at + 1]
  }

  request = Request { report, grouping: options.grouping, is_csv: options.csv }
  io.with_stdout(add => reports.write(site, trucks, request, text => add(text))) catch e {
    fail Refusal.lost_output("the report is incomplete: {e.text()}")
  }
}

fn complain(exit_code: u8, message: Str) -> u8 {
  io.report(exit_code, "haul-hours: {system.unquoted_line(message)}")
}

fn main() -> u8 {
  command = cli.read<Command>("haul-hours") catch e { return cli.report(e) }
  match command {
    :summary(folder, options) => run(:summary, folder.path(), options)
    :categories(folder, options) => run(:categories, folder.path(), options)
    :explain(folder, options) => run(:explain, folder.path(), options)
    :statement(folder, options) => run(:statement, folder.path(), options)
  } catch refusal {
    return match refusal {
      :mistake(message) => complain(1, message)
      :usage(message) => complain(2, message)
      :lost_output(message) => complain(3, message)
    }
  }

  0
}
