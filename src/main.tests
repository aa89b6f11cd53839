// The command's options and exit codes. The tests of its reports are in commands/, by subject. All
// of them run the real main on a simulated machine.
import server/scenarios { CommandResult, run_command, start_command, write_file }
import ./commands/fixtures {
  Folder, add_truck, columns, example, june, no_contract, quiet_day, refuses, statement_header,
  summarizes, with_example, with_folder,
}
import ./headers
import ./mines { Mine, Name }

pub fn on_a_machine(scene: fn()) { scenarios.run(main, autostart: false, scene) }

fn prints(arguments: Str, expected: Str) {
  with_example(() => {
    expect run_command(arguments) == CommandResult { stdout: "{expected}\n" }
  })
}

test "T01's breakdown crosses the shifts, and is one failure" with scenarios {
  prints(
    "summary mine --by shift --truck T01",
    """
      day: 2026-03-31 08:00-03:00 to 2026-03-31 20:00-03:00
      truck  elapsed  working  waiting  broken  unrecorded  contractor  held_up  damage  failures  contract_%  physical_%   use_%  mtbf_h
      T01      12:00     9:00     1:30    1:30        0:00        1:30     1:30    0:00         1       87.50       75.00  100.00    9.00

      night: 2026-03-31 20:00-03:00 to 2026-04-01 08:00-03:00
      truck  elapsed  working  waiting  broken  unrecorded  contractor  held_up  damage  failures  contract_%  physical_%   use_%  mtbf_h
      T01      12:00     5:50     2:30    3:40        0:00        4:40     1:30    0:00         0       61.11       48.61  100.00       -
      """,
  )
}

test "the fleet's months, as CSV" with scenarios {
  prints(
    "summary mine --csv",
    """
      period,period_start,period_end,truck,elapsed,working,waiting,broken,unrecorded,contractor,held_up,damage,failures,contract_%,physical_%,use_%,mtbf_h
      2026-03,2026-03-31 08:00-03:00,2026-04-01 00:00-03:00,T01,960,540,210,210,0,240,180,0,1,75.00,56.25,100.00,9.00
      2026-03,2026-03-31 08:00-03:00,2026-04-01 00:00-03:00,T02,960,750,90,120,15,120,0,0,0,87.50,87.50,89.29,
      2026-03,2026-03-31 08:00-03:00,2026-04-01 00:00-03:00,all trucks,1920,1290,300,330,15,360,180,0,1,81.25,71.88,93.48,21.50
      2026-04,2026-04-01 00:00-03:00,2026-04-01 08:00-03:00,T01,480,350,30,100,0,130,0,0,0,72.92,72.92,100.00,
      2026-04,2026-04-01 00:00-03:00,2026-04-01 08:00-03:00,T02,480,390,0,90,0,0,0,90,0,100.00,81.25,100.00,
      2026-04,2026-04-01 00:00-03:00,2026-04-01 08:00-03:00,all trucks,960,740,30,190,0,130,0,90,0,86.46,77.08,100.00,
      """,
  )
}

test "the tree separates repairs from waiting for the crane" with scenarios {
  prints(
    "categories mine --by all --truck T01",
    """
      all: 2026-03-31 08:00-03:00 to 2026-04-01 08:00-03:00
      truck  category         parent     role              time
      T01    working                                      14:50
      T01      hauling        working    working          14:50
      T01    waiting                                       4:00
      T01      on_mine        waiting                      3:00
      T01        blasting     on_mine    mine_stop         0:30
      T01        crane        on_mine    mine_wait         2:30
      T01        access       on_mine    mine_wait         0:00
      T01      parts          waiting    contractor_wait   1:00
      T01      no_operator    waiting    standby           0:00
      T01      unrecorded     waiting    unrecorded        0:00
      T01    broken                                        5:10
      T01      accident       broken     damage            0:00
      T01      breakdown      broken                       5:10
      T01        engine       breakdown  repair            4:50
      T01        tyres        breakdown  repair            0:00
      T01        undiagnosed  breakdown  repair            0:20
      T01      service        broken     service           0:00
      """,
  )
}

test "each stretch names the record that decided it" with scenarios {
  prints(
    "explain mine --by all",
    """
      all: 2026-03-31 08:00-03:00 to 2026-04-01 08:00-03:00
      truck  start                   end                     time  category     downtime    failures  evidence
      T01    2026-03-31 08:00-03:00  2026-03-31 17:00-03:00  9:00  hauling                         0  dispatch.csv:2
      T01    2026-03-31 17:00-03:00  2026-03-31 17:20-03:00  0:20  undiagnosed  contractor         1  dispatch.csv:3
      T01    2026-03-31 17:20-03:00  2026-03-31 18:00-03:00  0:40  engine       contractor         0  workshop.csv:2
      T01    2026-03-31 18:00-03:00  2026-03-31 18:30-03:00  0:30  blasting     mine               0  blasts.csv:2
      T01    2026-03-31 18:30-03:00  2026-03-31 19:00-03:00  0:30  engine       contractor         0  workshop.csv:2
      T01    2026-03-31 19:00-03:00  2026-03-31 21:30-03:00  2:30  crane        mine               0  workshop.csv:3
      T01    2026-03-31 21:30-03:00  2026-03-31 23:30-03:00  2:00  engine       contractor         0  workshop.csv:2
      T01    2026-03-31 23:30-03:00  2026-04-01 00:30-03:00  1:00  parts        contractor         0  workshop.csv:4
      T01    2026-04-01 00:30-03:00  2026-04-01 02:10-03:00  1:40  engine       contractor         0  workshop.csv:2
      T01    2026-04-01 02:10-03:00  2026-04-01 08:00-03:00  5:50  hauling                         0  dispatch.csv:5
      T02    2026-03-31 08:00-03:00  2026-03-31 10:00-03:00  2:00  hauling                         0  dispatch.csv:6
      T02    2026-03-31 10:00-03:00  2026-03-31 12:00-03:00  2:00  service      contractor         0  workshop.csv:5
      T02    2026-03-31 12:00-03:00  2026-03-31 18:00-03:00  6:00  hauling                         0  dispatch.csv:6
      T02    2026-03-31 18:00-03:00  2026-03-31 18:30-03:00  0:30  blasting                        0  blasts.csv:2
      T02    2026-03-31 18:30-03:00  2026-03-31 20:00-03:00  1:30  hauling                         0  dispatch.csv:6
      T02    2026-03-31 20:00-03:00  2026-03-31 20:15-03:00  0:15  unrecorded                      0
      T02    2026-03-31 20:15-03:00  2026-03-31 21:00-03:00  0:45  no_operator                     0  dispatch.csv:7
      T02    2026-03-31 21:00-03:00  2026-04-01 06:30-03:00  9:30  hauling                         0  dispatch.csv:8
      T02    2026-04-01 06:30-03:00  2026-04-01 08:00-03:00  1:30  accident     mine               0  workshop.csv:6
      """,
  )
}

test "the example's statement excuses some of T02's service" with scenarios {
  prints(
    "statement mine --truck T02",
    """
      2026-03: 2026-03-31 08:00-03:00 to 2026-04-01 00:00-03:00
      truck  elapsed  contractor  service  allowance  excused  charged  paid_%  target_%  margin  result
      T02      16:00        2:00     2:00       0:30     0:30     1:30   90.63     88.00    0:25  met

      2026-04: 2026-04-01 00:00-03:00 to 2026-04-01 08:00-03:00
      truck  elapsed  contractor  service  allowance  excused  charged  paid_%  target_%  margin  result
      T02       8:00        0:00     0:00       0:13     0:00     0:00  100.00     89.50    0:50  met
      """,
  )
}

test "the example's contract leaves its other reports unchanged" with scenarios {
  with_example(() => {
    for (name, bytes) in example {
      if name != "contract.csv" { write_file("bare/{name}", bytes) }
    }

    for report in [Report.summary, :categories, :explain] {
      for grouping in [Grouping.shift, :month, :all] {
        expect run_command("{report} mine --by {grouping}")
          == run_command("{report} bare --by {grouping}")
      }
    }
  })
}

test "--truck reports on the truck that it names" with scenarios {
  with_example(() => {
    expect columns("summary mine --by all --truck T01", ["truck", "contractor"]) == ["T01 370"]
    expect columns("summary mine --by all --truck T02", ["truck", "contractor"]) == ["T02 120"]
    expect run_command("summary mine --truck {each("T0", "t01", "T011")}").exit_code == 2
  })
}

test "the time between two shifts is printed, with the failure that began in it" with scenarios {
  with_example(() => {
    write_file(
      "mine/shifts.csv",
      """
        shift,start,end
        day,2026-03-31 08:00,2026-03-31 16:00
        night,2026-03-31 20:00,2026-04-01 08:00
        """,
    )
    expect columns("summary mine --by shift --truck T01", ["period", "elapsed", "failures"])
      == ["day 480 0", "no shift 240 1", "night 720 0"]
  })
}

test "explain cites the record that began first, then the workshop's, then the earlier line"
    with scenarios {
  with_example(() => {
    write_file(
      "mine/dispatch.csv",
      """
        truck,start,end,category
        T01,2026-03-31 08:00,2026-03-31 11:00,engine
        T02,2026-03-31 08:00,2026-03-31 20:00,hauling
        """,
    )
    write_file(
      "mine/workshop.csv",
      """
        truck,start,end,category
        T01,2026-03-31 08:30,2026-03-31 18:00,engine
        T01,2026-03-31 08:00,2026-03-31 09:00,engine
        T01,2026-03-31 08:00,2026-03-31 10:00,engine
        """,
    )
    expect columns("explain mine --by all --truck T01", ["time", "evidence"])[..4]
      == ["60 workshop.csv:3", "60 workshop.csv:4", "60 dispatch.csv:2", "420 workshop.csv:2"]
  })
}

fn write_mine(mine: Mine) {
  for (name, text) in mine.files() { write_file("mine/{name}", text) }
}

test "a generated mine is refused exactly if its records have a slip" (
  mine: Mine,
  report: Report,
  chosen: Name?,
) with scenarios {
  on_a_machine(() => {
    write_mine(mine)
    option = if chosen is some(name) { " --truck {name}" } else { "" }
    ran = run_command("{report} mine{option}")
    slips = mine.slips()
    if report == :statement and mine.contract is none {
      expect ran == CommandResult { exit_code: 2, stderr: no_contract }
    } else if slips.is_empty() {
      expect (ran.exit_code, ran.stderr) == (0, "")
    } else {
      expect (ran.exit_code, ran.stdout) == (1, "")
      expect slips.any(slip => ran.stderr == "haul-hours: {slip}\n")
    }
  })
}

test "every report of a generated mine matches the model" (drawn: Mine, chosen: Name?)
    with scenarios {
  mine = drawn.mended()
  on_a_machine(() => {
    write_mine(mine)
    option = if chosen is some(name) { " --truck {name}" } else { "" }
    trucks = Name.all.filter(name => (chosen else name) == name)
    for report in Report.all {
      for grouping in [Grouping.shift, :month, :all] {
        ran = run_command("{report} mine --csv --by {grouping}{option}")
        if report == :statement and (mine.contract is none or grouping != :month) {
          expect (ran.exit_code, ran.stdout) == (2, "")
          continue
        }

        expect (ran.exit_code, ran.stderr) == (0, "")
        expect ran.stdout.lines()[1..].join("\n")
          == mine.report(report, grouping, trucks).join("\n")
      }
    }
  })
}

// T01 leaves the contract for two hours of a repair, and T02 joins it in the middle of one.
fn with_gaps_in_the_contract(scene: fn()) {
  folder = Folder {
    trucks: ["T01", "T02"],
    shifts: "day,2026-06-10 08:00,2026-06-10 20:00\nnight,2026-06-10 20:00,2026-06-11 08:00",
    dispatch: """
      T01,2026-06-10 08:00,2026-06-11 08:00,hauling
      T02,2026-06-10 08:00,2026-06-11 08:00,hauling
      """,
    workshop: """
      T01,2026-06-10 13:00,2026-06-10 17:00,engine
      T02,2026-06-10 21:00,2026-06-11 00:00,engine
      T02,2026-06-11 04:00,2026-06-11 05:00,engine
      """,
    blasts: ",2026-06-10 18:00,2026-06-10 18:30,blasting",
    contract: """
      T01,2026-01-01 00:00,2026-06-10 14:00,90,24
      T01,2026-06-10 16:00,open,90,24
      T02,2026-06-10 22:00,open,90,24
      """,
  }

  with_folder(folder, () => { scene() })
}

test "the summary counts only the minutes under contract" with scenarios {
  with_gaps_in_the_contract(() => summarizes(:shift, [
    "T01,600,450,30,120,0,120,0,0,1,80.00,80.00,93.75,7.50",
    "T02,0,0,0,0,0,0,0,0,0,,,,",
    "all trucks,600,450,30,120,0,120,0,0,1,80.00,80.00,93.75,7.50",
    "T01,720,720,0,0,0,0,0,0,0,100.00,100.00,100.00,",
    "T02,600,420,0,180,0,180,0,0,1,70.00,70.00,100.00,7.00",
    "all trucks,1320,1140,0,180,0,180,0,0,1,86.36,86.36,100.00,19.00",
  ]))
}

test "explain leaves out the minutes that aren't under contract" with scenarios {
  with_gaps_in_the_contract(() => {
    names: List<Str> = [
      "truck", "start", "end", "time", "category", "downtime", "failures", "evidence",
    ]
    expect columns("explain mine --by all", names) == [
      "T01 2026-06-10 08:00-04:00 2026-06-10 13:00-04:00 300 hauling  0 dispatch.csv:2",
      "T01 2026-06-10 13:00-04:00 2026-06-10 14:00-04:00 60 engine contractor 1 workshop.csv:2",
      "T01 2026-06-10 16:00-04:00 2026-06-10 17:00-04:00 60 engine contractor 0 workshop.csv:2",
      "T01 2026-06-10 17:00-04:00 2026-06-10 18:00-04:00 60 hauling  0 dispatch.csv:2",
      "T01 2026-06-10 18:00-04:00 2026-06-10 18:30-04:00 30 blasting  0 blasts.csv:2",
      "T01 2026-06-10 18:30-04:00 2026-06-11 08:00-04:00 810 hauling  0 dispatch.csv:2",
      "T02 2026-06-10 22:00-04:00 2026-06-11 00:00-04:00 120 engine contractor 0 workshop.csv:3",
      "T02 2026-06-11 00:00-04:00 2026-06-11 04:00-04:00 240 hauling  0 dispatch.csv:3",
      "T02 2026-06-11 04:00-04:00 2026-06-11 05:00-04:00 60 engine contractor 1 workshop.csv:4",
      "T02 2026-06-11 05:00-04:00 2026-06-11 08:00-04:00 180 hauling  0 dispatch.csv:3",
    ]
  })
}

test "explain has only headings for a shift that's outside the contract" with scenarios {
  with_gaps_in_the_contract(() => {
    expect run_command("explain mine --by shift --truck T02").stdout.starts_with("""
      day: 2026-06-10 08:00-04:00 to 2026-06-10 20:00-04:00
      truck  start  end  time  category  downtime  failures  evidence

      night:
      """)
  })
}

test "a row that overlaps an open one is refused, though it's after the report" with scenarios {
  folder = Folder {
    ..quiet_day,
    contract: "T01,2026-01-01 00:00,open,90,24\nT01,2027-01-01 00:00,2028-01-01 00:00,88,24",
  }

  with_folder(folder, () => {
    refuses("contract.csv:3: it overlaps T01's row at contract.csv:2", has_contract: true)
  })
}

test "a statement has a truck that arrives on 21 June, and one that has left" with scenarios {
  folder = Folder {
    trucks: ["T01", "T02", "T03"],
    shifts: june,
    dispatch: """
      T01,2026-06-01 00:00,2026-07-01 00:00,hauling
      T02,2026-06-21 00:00,2026-07-01 00:00,hauling
      """,
    workshop: """
      T01,2026-06-05 08:00,2026-06-06 14:00,service
      T01,2026-06-05 10:00,2026-06-05 12:00,crane
      T01,2026-06-12 08:00,2026-06-12 18:00,engine
      T02,2026-06-24 00:00,2026-06-26 00:00,engine
      """,
    contract: """
      T01,2026-01-01 00:00,open,90,24
      T02,2026-06-21 00:00,open,88,24
      T03,2025-01-01 00:00,2026-06-01 00:00,85,24
      """,
  }

  with_folder(folder, () => {
    month = "2026-06,2026-06-01 00:00-04:00,2026-07-01 00:00-04:00"
    expect run_command("statement mine --csv").stdout == statement_header + """
      {month},T01,43200,2280,1680,1440,1440,840,98.06,90.00,3480,met
      {month},T02,14400,2880,0,480,0,2880,80.00,88.00,-1152,missed
      {month},T03,0,0,0,0,0,0,,,0,
      {month},all trucks,57600,5160,1680,1920,1440,3720,93.54,89.50,2328,met

      """
    expect run_command("statement mine --truck T03").stdout.lines()[2]
      == "T03       0:00        0:00     0:00       0:00     0:00     0:00       -         -    0:00"
  })
}

test "a statement follows terms that change, and March's allowance isn't kept for April"
    with scenarios {
  span = "2026-03-21 00:00,2026-05-01 00:00"
  folder = Folder {
    shifts: "a,{span}",
    dispatch: "T01,{span},hauling",
    workshop: """
      T01,2026-03-31 22:00,2026-04-02 04:00,service
      T01,2026-04-20 00:00,2026-04-23 00:00,engine
      T01,2026-04-23 00:00,2026-04-23 06:00,parts
      """,
  }

  with_folder(folder, () => {
    write_file(
      "mine/contract.csv",
      """
        truck;start;end;target;service_hours
        T01;2026-04-11 00:00;open;87,5;25,5
        T01;2026-01-01 00:00;2026-04-11 00:00;92,25;12
        """,
    )
    expect run_command("statement mine --csv").stdout == statement_header + """
      2026-03,2026-03-21 00:00-03:00,2026-04-01 00:00-03:00,T01,15840,120,120,255,120,0,100.00,92.25,1227,met
      2026-04,2026-04-01 00:00-03:00,2026-05-01 00:00-04:00,T01,43260,6360,1680,1259,1259,5101,88.21,89.09,-381,missed

      """
  })
}

test "a target is missed by a minute, though the rounded figures are equal" with scenarios {
  folder = Folder {
    trucks: ["T01", "T02"],
    shifts: june,
    dispatch: """
      T01,2026-06-01 00:00,2026-07-01 00:00,hauling
      T02,2026-06-01 00:00,2026-07-01 00:00,hauling
      """,
    workshop: """
      T01,2026-06-10 00:00,2026-06-13 00:01,engine
      T02,2026-06-10 00:00,2026-06-13 00:00,engine
      T02,2026-06-20 08:00,2026-06-20 16:00,service
      """,
    contract: "T01,2026-01-01 00:00,open,90,0\nT02,2026-01-01 00:00,open,90,8",
  }

  with_folder(folder, () => {
    expect run_command("statement mine") == CommandResult {
      stdout: """
        2026-06: 2026-06-01 00:00-04:00 to 2026-07-01 00:00-04:00
        truck       elapsed  contractor  service  allowance  excused  charged  paid_%  target_%  margin  result
        T01          720:00       72:01     0:00       0:00     0:00    72:01   90.00     90.00   -0:01  missed
        T02          720:00       80:00     8:00       8:00     8:00    72:00   90.00     90.00    0:00  met
        all trucks  1440:00      152:01     8:00       8:00     8:00   144:01   90.00     90.00   -0:01  missed

        """,
    }
  })
}

test "a statement needs a contract, and is always by month" with scenarios {
  with_folder(quiet_day, () => {
    expect run_command("statement mine --csv")
      == CommandResult { exit_code: 2, stderr: no_contract }

    write_file("mine/contract.csv", headers.contract + "T01,2026-01-01 00:00,open,90,24")
    expect run_command("statement mine --by month").exit_code == 0
    grouping = each("shift", "all")
    expect run_command("statement mine --by {grouping}") == CommandResult {
      exit_code: 2,
      stderr: "haul-hours: a statement is always by month, so it can't take --by {grouping}\n",
    }
  })
}

test "--zone says whose clocks the times are on" with scenarios {
  with_example(() => {
    expect run_command("summary mine --by all --zone America/Lima").stdout
      .starts_with("all: 2026-03-31 08:00-05:00 to 2026-04-01 08:00-05:00\n")
  })
}

test "each exit code" with scenarios {
  with_example(() => {
    expect run_command("--help").stdout.contains("usage")
    expect run_command("summary mine --by week").exit_code == 2
    expect run_command("summary mine --truck T9")
      == CommandResult { exit_code: 2, stderr: "haul-hours: the truck T9 isn't in trucks.csv\n" }
    expect run_command("summary mine --zone Mars")
      == CommandResult { exit_code: 2, stderr: "haul-hours: there's no time zone called Mars\n" }
    expect run_command("summary absent") == CommandResult {
      exit_code: 2,
      stderr: "haul-hours: absent/categories.csv: no such file or folder\n",
    }

    write_file("mine/blasts.csv", headers.records + ",,,blasting\n")
    expect run_command("summary mine")
      == CommandResult { exit_code: 1, stderr: "haul-hours: blasts.csv:2: the start is blank\n" }
  })
}

test "a name can't send the terminal a command" with scenarios {
  with_example(() => {
    write_file("mine/shifts.csv", headers.shifts + "a\u{1b}[2J,2026-03-31 08:00,2026-03-31 20:00\n")
    add_truck("b\u{1b}[2J")
    complaint = run_command("summary mine").stderr
    expect complaint.count("[2J") == 1 and not complaint.contains("\u{1b}")

    write_file("mine/workshop.csv", headers.records + "b\u{1b}[2J,2026-03-31 08:00,open,engine")
    printed = run_command("summary mine --by shift").stdout
    expect printed.count("[2J") == 2 and not printed.contains("\u{1b}")
  })
}

test "a reader that goes away ends the tool with 141" with scenarios {
  with_example(() => {
    process = start_command("summary mine")
    process.close_output()
    expect process.wait_for_exit(1m) == 141
  })
}
