// What the command's tests share. Each fixture writes its files to the folder mine/.
import server/scenarios { CommandResult, run_command, write_file }
import ../headers
import ../main { on_a_machine }
import ../reports { Grouping, Report }

pub const example = embed "../../example/"
pub const example_tree: Str = embed "../../example/categories.csv"

pub fn with_example(scene: fn()) {
  on_a_machine(() => {
    for (name, bytes) in example { write_file("mine/{name}", bytes) }
    scene()
  })
}

// Lists a third truck in the example, under contract.
pub fn add_truck(name: Str) {
  write_file("mine/trucks.csv", headers.trucks + "T01\nT02\n{name}\n")
  for (file, bytes) in example {
    if file == "contract.csv" {
      write_file("mine/{file}", concat([bytes, "{name},2026-01-01 00:00,open,90,24\n"]))
    }
  }
}

// A mine's files. `categories` is a whole file, and the others are rows without a header.
pub data Folder {
  categories: Text = example_tree,
  trucks: List<Text> = ["T01"],
  shifts: Text,
  dispatch: Text = "",
  workshop: Text = "",
  blasts: Text = "",
  contract: Text? = none,
}

pub fn with_folder(folder: Folder, scene: fn()) {
  on_a_machine(() => {
    write_file("mine/categories.csv", folder.categories)
    write_file("mine/trucks.csv", headers.trucks + folder.trucks.join("\n"))
    write_file("mine/shifts.csv", headers.shifts + folder.shifts)
    write_file("mine/dispatch.csv", headers.records + folder.dispatch)
    write_file("mine/workshop.csv", headers.records + folder.workshop)
    write_file("mine/blasts.csv", headers.records + folder.blasts)
    if folder.contract is some(rows) { write_file("mine/contract.csv", headers.contract + rows) }
    scene()
  })
}

pub const march_day_and_night = """
  day,2026-03-10 08:00,2026-03-10 20:00
  night,2026-03-10 20:00,2026-03-11 08:00
  """

pub const june = "june,2026-06-01 00:00,2026-07-01 00:00"
pub const june_day = "day,2026-06-10 08:00,2026-06-10 20:00"
pub const june_day_and_night = june_day + "\nnight,2026-06-10 20:00,2026-06-11 08:00"
pub const all_day = "T01,2026-03-10 08:00,2026-03-11 08:00,hauling\n"

// One truck hauls through a day and a night, and nothing else is recorded.
pub const quiet_day = Folder { shifts: march_day_and_night, dispatch: all_day }

pub const statement_header =
  "period,period_start,period_end,truck,elapsed,contractor,service,allowance,"
    + "excused,charged,paid_%,target_%,margin,result\n"

pub const no_contract =
  "haul-hours: a statement needs the contract's terms, and there's no contract.csv\n"

// Runs a report as CSV, and keeps the named columns of each row.
pub fn columns(arguments: Str, names: [Str]) -> List<Text> {
  lines = run_command("{arguments} --csv").stdout.lines().map(line => Text(line))
  header = lines[0].split(',').list()
  positions = names.map(name => header.find(name) else panic("the report has that column"))
  lines[1..].map(line => {
    cells = line.split(',').list()
    positions.map(at => Text(cells[at])).join(" ")
  })
}

// Compares the rows of a summary in CSV, from the truck's name on.
pub fn summarizes(grouping: Grouping, expected: [Str]) {
  ran = run_command("summary mine --csv --by {grouping}")
  expect (ran.exit_code, ran.stderr) == (0, "")
  expect ran.stdout.lines()[1..].map(line => line.split(',').list()[3..].join(",")).join("\n")
    == expected.join("\n")
}

// No report is printed, whichever one is asked for.
pub fn refuses(message: Str, has_contract: Bool = false) {
  for report in Report.all {
    for option in ["", " --truck T01"] {
      expected = if report == :statement and not has_contract {
        CommandResult { exit_code: 2, stderr: no_contract }
      } else {
        CommandResult { exit_code: 1, stderr: "haul-hours: {message}\n" }
      }

      expect run_command("{report} mine{option}") == expected
    }
  }
}
