// The month's statement.
import server/scenarios { CommandResult, run_command, write_file }
import ../headers
import ./fixtures { Folder, june, june_day, no_contract, quiet_day, statement_header, with_folder }

test "a statement has a truck that arrives on 21 June, and one that has left" with scenarios {
  folder = Folder {
    trucks: ["T01", "T02", "T03"],
    shifts: june,
    dispatch: """
      T01,2026-06-01 00:00,2026-07-01 00:00,hauling
      T02,2026-06-21 00:00,2026-07-01 00:00,hauling
      """,
    workshop: """
      T01,2026-06-05 08:00,2026-06-06 14:00,service
      T01,2026-06-05 10:00,2026-06-05 12:00,crane
      T01,2026-06-12 08:00,2026-06-12 18:00,engine
      T02,2026-06-24 00:00,2026-06-26 00:00,engine
      """,
    contract: """
      T01,2026-01-01 00:00,open,90,24
      T02,2026-06-21 00:00,open,88,24
      T03,2025-01-01 00:00,2026-06-01 00:00,85,24
      """,
  }

  with_folder(folder, () => {
    month = "2026-06,2026-06-01 00:00-04:00,2026-07-01 00:00-04:00"
    expect run_command("statement mine --csv").stdout == statement_header + """
      {month},T01,43200,2280,1680,1440,1440,840,98.06,90.00,3480,met
      {month},T02,14400,2880,0,480,0,2880,80.00,88.00,-1152,missed
      {month},T03,0,0,0,0,0,0,,,0,
      {month},all trucks,57600,5160,1680,1920,1440,3720,93.54,89.50,2328,met

      """
    expect run_command("statement mine --truck T03").stdout.lines()[2]
      == "T03       0:00        0:00     0:00       0:00     0:00     0:00       -         -    0:00"
  })
}

test "a statement follows terms that change, and March's allowance isn't kept for April"
    with scenarios {
  span = "2026-03-21 00:00,2026-05-01 00:00"
  folder = Folder {
    shifts: "a,{span}",
    dispatch: "T01,{span},hauling",
    workshop: """
      T01,2026-03-31 22:00,2026-04-02 04:00,service
      T01,2026-04-20 00:00,2026-04-23 00:00,engine
      T01,2026-04-23 00:00,2026-04-23 06:00,parts
      """,
  }

  with_folder(folder, () => {
    write_file(
      "mine/contract.csv",
      """
        truck;start;end;target;service_hours
        T01;2026-04-11 00:00;open;87,5;25,5
        T01;2026-01-01 00:00;2026-04-11 00:00;92,25;12
        """,
    )
    expect run_command("statement mine --csv").stdout == statement_header + """
      2026-03,2026-03-21 00:00-03:00,2026-04-01 00:00-03:00,T01,15840,120,120,255,120,0,100.00,92.25,1227,met
      2026-04,2026-04-01 00:00-03:00,2026-05-01 00:00-04:00,T01,43260,6360,1680,1259,1259,5101,88.21,89.09,-381,missed

      """
  })
}

test "a target is missed by a minute, though the rounded figures are equal" with scenarios {
  folder = Folder {
    trucks: ["T01", "T02"],
    shifts: june,
    dispatch: """
      T01,2026-06-01 00:00,2026-07-01 00:00,hauling
      T02,2026-06-01 00:00,2026-07-01 00:00,hauling
      """,
    workshop: """
      T01,2026-06-10 00:00,2026-06-13 00:01,engine
      T02,2026-06-10 00:00,2026-06-13 00:00,engine
      T02,2026-06-20 08:00,2026-06-20 16:00,service
      """,
    contract: "T01,2026-01-01 00:00,open,90,0\nT02,2026-01-01 00:00,open,90,8",
  }

  with_folder(folder, () => {
    expect run_command("statement mine") == CommandResult {
      stdout: """
        2026-06: 2026-06-01 00:00-04:00 to 2026-07-01 00:00-04:00
        truck       elapsed  contractor  service  allowance  excused  charged  paid_%  target_%  margin  result
        T01          720:00       72:01     0:00       0:00     0:00    72:01   90.00     90.00   -0:01  missed
        T02          720:00       80:00     8:00       8:00     8:00    72:00   90.00     90.00    0:00  met
        all trucks  1440:00      152:01     8:00       8:00     8:00   144:01   90.00     90.00   -0:01  missed

        """,
    }
  })
}

test "a statement needs a contract, and is always by month" with scenarios {
  with_folder(quiet_day, () => {
    expect run_command("statement mine --csv")
      == CommandResult { exit_code: 2, stderr: no_contract }

    write_file("mine/contract.csv", headers.contract + "T01,2026-01-01 00:00,open,90,24")
    expect run_command("statement mine --by month").exit_code == 0
    grouping = each("shift", "all")
    expect run_command("statement mine --by {grouping}") == CommandResult {
      exit_code: 2,
      stderr: "haul-hours: a statement is always by month, so it can't take --by {grouping}\n",
    }
  })
}

test "in CSV, a name that could run as a formula is defused, and a negative margin isn't"
    with scenarios {
  folder = Folder {
    trucks: ["=T1", "T02"],
    shifts: june_day,
    dispatch: """
      =T1,2026-06-10 08:00,2026-06-10 20:00,hauling
      T02,2026-06-10 08:00,2026-06-10 20:00,hauling
      """,
    workshop: """
      =T1,2026-06-10 10:00,2026-06-10 12:00,engine
      T02,2026-06-10 10:00,2026-06-10 13:00,service
      """,
    contract: """
      =T1,2026-01-01 00:00,open,90,24
      T02,2026-01-01 00:00,open,90,24
      """,
  }

  with_folder(folder, () => {
    expect run_command("statement mine --csv") == CommandResult {
      stdout: """
        period,period_start,period_end,truck,elapsed,contractor,service,allowance,excused,charged,paid_%,target_%,margin,result
        "2026-06","2026-06-10 08:00-04:00","2026-06-10 20:00-04:00","'=T1","720","120","0","24","0","120","83.33","90.00","-48","missed"
        2026-06,2026-06-10 08:00-04:00,2026-06-10 20:00-04:00,T02,720,180,180,24,24,156,78.33,90.00,-84,missed
        2026-06,2026-06-10 08:00-04:00,2026-06-10 20:00-04:00,all trucks,1440,300,180,48,24,276,80.83,90.00,-132,missed

        """,
    }
  })
}
