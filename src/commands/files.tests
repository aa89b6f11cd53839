// Files that are missing, can't be read or would lose rows.
import server/scenarios { CommandResult, run_command, write_file }
import ../headers
import ../main { on_a_machine }
import ./fixtures { example, example_tree, quiet_day, refuses, with_example, with_folder }

test "a missing file stops the report, and isn't taken for an empty one" with scenarios {
  absent = each("categories", "trucks", "shifts", "dispatch", "workshop", "blasts")
  on_a_machine(() => {
    for (name, bytes) in example {
      if name != "{absent}.csv" { write_file("mine/{name}", bytes) }
    }

    expect run_command("summary mine") == CommandResult {
      exit_code: 2,
      stderr: "haul-hours: mine/{absent}.csv: no such file or folder\n",
    }
  })
}

test "a contract that can't be read isn't taken for a missing one" with scenarios {
  with_folder(quiet_day, () => {
    write_file("mine/contract.csv", [0xff])
    ran = run_command("summary mine")
    expect (ran.exit_code, ran.stdout) == (2, "")
    expect ran.stderr.starts_with("haul-hours: mine/contract.csv: ")
  })
}

test "two ditto marks don't make one record of two" with scenarios {
  with_folder(quiet_day, () => {
    write_file(
      "mine/workshop.csv",
      """
        truck,start,end,category,note
        T01,2026-03-10 10:00,2026-03-10 11:00,engine,oil leak
        T01,2026-03-10 12:00,2026-03-10 13:00,engine,"
        T01,2026-03-10 14:00,2026-03-10 20:00,engine,"

        """,
    )
    refuses(
      "workshop.csv:3: a lone quote joins this line to a later one."
        + " If they're ditto marks, write out what they stand for"
    )
  })
}

const example_workshop: Str = embed "../../example/workshop.csv"

const on_the_header =
  "the header has a date in it, and there are no rows. If records are on its line,"
    + " give each a line of its own"

test "records that are on the header's line don't vanish" with scenarios {
  pasted = example_workshop.lines().join(" ") + "\n"
  appended = example_workshop.lines()[..2].join("")
  workshop = each(pasted, appended)
  with_example(() => {
    write_file("mine/workshop.csv", workshop)
    refuses("workshop.csv:1: {on_the_header}", has_contract: true)
  })
}

test "a spreadsheet's files are read, with their semicolons and seconds, in another zone"
    with scenarios {
  files: List<(Text, Text)> = [
    ("categories", example_tree),
    ("trucks", headers.trucks + "T01\n"),
    (
      "shifts",
      headers.shifts + """
        late,2026-06-10 16:00:00,2026-06-10 22:59:59
        early,2026-06-10 08:00:00,2026-06-10 14:59:59

        """,
    ),
    ("dispatch", headers.records + "T01,2026-06-10 08:00:00,2026-06-10 22:59:59,hauling\n"),
    ("workshop", headers.records + "T01,2026-06-10 15:29:30,2026-06-10 17:00:29,tyres\n"),
    ("blasts", headers.records),
  ]
  on_a_machine(() => {
    for (name, text) in files {
      write_file("mine/{name}.csv", "\u{feff}" + text.replace(",", ";").replace("\n", "\r\n"))
    }

    expect run_command("summary mine --by shift --csv --zone America/Lima") == CommandResult {
      stdout: """
        period,period_start,period_end,truck,elapsed,working,waiting,broken,unrecorded,contractor,held_up,damage,failures,contract_%,physical_%,use_%,mtbf_h
        early,2026-06-10 08:00-05:00,2026-06-10 15:00-05:00,T01,420,420,0,0,0,0,0,0,0,100.00,100.00,100.00,
        no shift,2026-06-10 15:00-05:00,2026-06-10 16:00-05:00,T01,60,30,0,30,0,30,0,0,1,50.00,50.00,100.00,0.50
        late,2026-06-10 16:00-05:00,2026-06-10 23:00-05:00,T01,420,360,0,60,0,60,0,0,0,85.71,85.71,100.00,

        """,
    }
  })
}
