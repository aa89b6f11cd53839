// The command's options and exit codes. The tests of its reports are in commands/, by subject. All
// of them run the real main on a simulated machine.
import server/scenarios { CommandResult, run_command, start_command, write_file }
import ./commands/fixtures { add_truck, columns, with_example }
import ./headers

pub fn on_a_machine(scene: fn()) { scenarios.run(main, autostart: false, scene) }

test "--truck reports on the truck that it names" with scenarios {
  with_example(() => {
    expect columns("summary mine --by all --truck T01", ["truck", "contractor"]) == ["T01 370"]
    expect columns("summary mine --by all --truck T02", ["truck", "contractor"]) == ["T02 120"]
    expect run_command("summary mine --truck {each("T0", "t01", "T011")}").exit_code == 2
  })
}

test "--zone says whose clocks the times are on" with scenarios {
  with_example(() => {
    expect run_command("summary mine --by all --zone America/Lima").stdout
      .starts_with("all: 2026-03-31 08:00-05:00 to 2026-04-01 08:00-05:00\n")
  })
}

test "each exit code" with scenarios {
  with_example(() => {
    expect run_command("--help").stdout.contains("usage")
    expect run_command("summary mine --by week").exit_code == 2
    expect run_command("summary mine --truck T9")
      == CommandResult { exit_code: 2, stderr: "haul-hours: the truck T9 isn't in trucks.csv\n" }
    expect run_command("summary mine --zone Mars")
      == CommandResult { exit_code: 2, stderr: "haul-hours: there's no time zone called Mars\n" }
    expect run_command("summary absent") == CommandResult {
      exit_code: 2,
      stderr: "haul-hours: absent/categories.csv: no such file or folder\n",
    }

    write_file("mine/blasts.csv", headers.records + ",,,blasting\n")
    expect run_command("summary mine")
      == CommandResult { exit_code: 1, stderr: "haul-hours: blasts.csv:2: the start is blank\n" }
  })
}

test "a name can't send the terminal a command" with scenarios {
  with_example(() => {
    write_file("mine/shifts.csv", headers.shifts + "a\u{1b}[2J,2026-03-31 08:00,2026-03-31 20:00\n")
    add_truck("b\u{1b}[2J")
    complaint = run_command("summary mine").stderr
    expect complaint.count("[2J") == 1 and not complaint.contains("\u{1b}")

    write_file("mine/workshop.csv", headers.records + "b\u{1b}[2J,2026-03-31 08:00,open,engine")
    printed = run_command("summary mine --by shift").stdout
    expect printed.count("[2J") == 2 and not printed.contains("\u{1b}")
  })
}

test "a reader that goes away ends the tool with 141" with scenarios {
  with_example(() => {
    process = start_command("summary mine")
    process.close_output()
    expect process.wait_for_exit(1m) == 141
  })
}
