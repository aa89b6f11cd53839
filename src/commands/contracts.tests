// How the contract's rows limit every report.
import server/scenarios { run_command }
import ./fixtures { Folder, columns, june_day, quiet_day, refuses, summarizes, with_folder }

// T01 leaves the contract for two hours of a repair, and T02 joins it in the middle of one.
fn with_gaps_in_the_contract(scene: fn()) {
  folder = Folder {
    trucks: ["T01", "T02"],
    shifts: "day,2026-06-10 08:00,2026-06-10 20:00\nnight,2026-06-10 20:00,2026-06-11 08:00",
    dispatch: """
      T01,2026-06-10 08:00,2026-06-11 08:00,hauling
      T02,2026-06-10 08:00,2026-06-11 08:00,hauling
      """,
    workshop: """
      T01,2026-06-10 13:00,2026-06-10 17:00,engine
      T02,2026-06-10 21:00,2026-06-11 00:00,engine
      T02,2026-06-11 04:00,2026-06-11 05:00,engine
      """,
    blasts: ",2026-06-10 18:00,2026-06-10 18:30,blasting",
    contract: """
      T01,2026-01-01 00:00,2026-06-10 14:00,90,24
      T01,2026-06-10 16:00,open,90,24
      T02,2026-06-10 22:00,open,90,24
      """,
  }

  with_folder(folder, () => { scene() })
}

test "the summary counts only the minutes under contract" with scenarios {
  with_gaps_in_the_contract(() => summarizes(:shift, [
    "T01,600,450,30,120,0,120,0,0,1,80.00,80.00,93.75,7.50",
    "T02,0,0,0,0,0,0,0,0,0,,,,",
    "all trucks,600,450,30,120,0,120,0,0,1,80.00,80.00,93.75,7.50",
    "T01,720,720,0,0,0,0,0,0,0,100.00,100.00,100.00,",
    "T02,600,420,0,180,0,180,0,0,1,70.00,70.00,100.00,7.00",
    "all trucks,1320,1140,0,180,0,180,0,0,1,86.36,86.36,100.00,19.00",
  ]))
}

test "explain leaves out the minutes that aren't under contract" with scenarios {
  with_gaps_in_the_contract(() => {
    names: List<Str> = [
      "truck", "start", "end", "time", "category", "downtime", "failures", "evidence",
    ]
    expect columns("explain mine --by all", names) == [
      "T01 2026-06-10 08:00-04:00 2026-06-10 13:00-04:00 300 hauling  0 dispatch.csv:2",
      "T01 2026-06-10 13:00-04:00 2026-06-10 14:00-04:00 60 engine contractor 1 workshop.csv:2",
      "T01 2026-06-10 16:00-04:00 2026-06-10 17:00-04:00 60 engine contractor 0 workshop.csv:2",
      "T01 2026-06-10 17:00-04:00 2026-06-10 18:00-04:00 60 hauling  0 dispatch.csv:2",
      "T01 2026-06-10 18:00-04:00 2026-06-10 18:30-04:00 30 blasting  0 blasts.csv:2",
      "T01 2026-06-10 18:30-04:00 2026-06-11 08:00-04:00 810 hauling  0 dispatch.csv:2",
      "T02 2026-06-10 22:00-04:00 2026-06-11 00:00-04:00 120 engine contractor 0 workshop.csv:3",
      "T02 2026-06-11 00:00-04:00 2026-06-11 04:00-04:00 240 hauling  0 dispatch.csv:3",
      "T02 2026-06-11 04:00-04:00 2026-06-11 05:00-04:00 60 engine contractor 1 workshop.csv:4",
      "T02 2026-06-11 05:00-04:00 2026-06-11 08:00-04:00 180 hauling  0 dispatch.csv:3",
    ]
  })
}

test "explain has only headings for a shift that's outside the contract" with scenarios {
  with_gaps_in_the_contract(() => {
    expect run_command("explain mine --by shift --truck T02").stdout.starts_with("""
      day: 2026-06-10 08:00-04:00 to 2026-06-10 20:00-04:00
      truck  start  end  time  category  downtime  failures  evidence

      night:
      """)
  })
}

test "a row that overlaps an open one is refused, though it's after the report" with scenarios {
  folder = Folder {
    ..quiet_day,
    contract: "T01,2026-01-01 00:00,open,90,24\nT01,2027-01-01 00:00,2028-01-01 00:00,88,24",
  }

  with_folder(folder, () => {
    refuses("contract.csv:3: it overlaps T01's row at contract.csv:2", has_contract: true)
  })
}

test "a row for an unlisted truck is refused, though it's before the report" with scenarios {
  folder = Folder {
    shifts: june_day,
    dispatch: "T01,2026-06-10 08:00,2026-06-10 20:00,hauling",
    contract: """
      T01,2026-01-01 00:00,open,90,24
      T09,2025-01-01 00:00,2025-07-01 00:00,90,24
      """,
  }

  with_folder(folder, () => {
    refuses("contract.csv:3: the truck T09 isn't in trucks.csv", has_contract: true)
  })
}
