// The command against the slow model, on generated mines.
import server/scenarios { CommandResult, run_command, write_file }
import ../main { on_a_machine }
import ../mines { Mine, Name }
import ../reports { Grouping, Report }
import ./fixtures { no_contract }

fn write_mine(mine: Mine) {
  for (name, text) in mine.files() { write_file("mine/{name}", text) }
}

test "a generated mine is refused exactly if its records have a slip" (
  mine: Mine,
  report: Report,
  chosen: Name?,
) with scenarios {
  on_a_machine(() => {
    write_mine(mine)
    option = if chosen is some(name) { " --truck {name}" } else { "" }
    ran = run_command("{report} mine{option}")
    slips = mine.slips()
    if report == :statement and mine.contract is none {
      expect ran == CommandResult { exit_code: 2, stderr: no_contract }
    } else if slips.is_empty() {
      expect (ran.exit_code, ran.stderr) == (0, "")
    } else {
      expect (ran.exit_code, ran.stdout) == (1, "")
      expect slips.any(slip => ran.stderr == "haul-hours: {slip}\n")
    }
  })
}

test "every report of a generated mine matches the model" (drawn: Mine, chosen: Name?)
    with scenarios {
  mine = drawn.mended()
  on_a_machine(() => {
    write_mine(mine)
    option = if chosen is some(name) { " --truck {name}" } else { "" }
    trucks = Name.all.filter(name => (chosen else name) == name)
    for report in Report.all {
      for grouping in [Grouping.shift, :month, :all] {
        ran = run_command("{report} mine --csv --by {grouping}{option}")
        if report == :statement and (mine.contract is none or grouping != :month) {
          expect (ran.exit_code, ran.stdout) == (2, "")
          continue
        }

        expect (ran.exit_code, ran.stderr) == (0, "")
        expect ran.stdout.lines()[1..].join("\n")
          == mine.report(report, grouping, trucks).join("\n")
      }
    }
  })
}
