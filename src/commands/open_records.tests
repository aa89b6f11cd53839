// Which open records the command believes, and which stop the report.
import server/scenarios { CommandResult, run_command, write_file }
import ./fixtures {
  Folder, june, june_day, quiet_day, refuses, statement_header, summarizes, with_folder,
}

const left_open =
  "this record is open, but it starts more than 24 hours before the report ends, so write its end"

test "a crane wait that was left open is refused, since the truck has hauled" with scenarios {
  folder = Folder {
    ..quiet_day,
    workshop: """
      T01,2026-01-15 10:00,open,crane
      T01,2026-03-10 12:00,2026-03-10 18:00,engine
      """,
  }

  with_folder(folder, () => {
    refuses(
      "workshop.csv:2: this record is open, but T01 starts work after it at dispatch.csv:2,"
        + " so write its end"
    )
  })
}

test "a repair may be open if no work starts after it within the report" with scenarios {
  folder = Folder {
    ..quiet_day,
    dispatch: """
      T01,2026-03-10 08:00,2026-03-11 02:00,hauling
      T01,2026-03-11 02:00,2026-03-11 02:05,hauling
      T01,2026-03-11 04:00,2026-03-11 05:00,no_operator
      T01,2026-03-11 08:00,2026-03-11 12:00,hauling
      """,
    workshop: "T01,2026-03-11 02:00,open,engine",
  }

  with_folder(folder, () => {
    summarizes(:all, ["T01,1440,1080,0,360,0,360,0,0,1,75.00,75.00,100.00,18.00"])
  })
}

test "a crane wait that's forgotten doesn't clear the rest of the month" with scenarios {
  folder = Folder {
    shifts: june,
    dispatch: """
      T01,2026-06-01 00:00,2026-06-20 00:00,hauling
      T01,2026-07-02 00:00,2026-07-03 00:00,hauling
      """,
    workshop: """
      T01,2026-06-20 00:00,2026-06-25 00:00,engine
      T01,2026-06-20 01:00,open,crane
      T01,2026-06-25 00:00,2026-07-02 00:00,tyres
      """,
    contract: "T01,2026-01-01 00:00,open,90,0",
  }

  with_folder(folder, () => { refuses("workshop.csv:3: {left_open}", has_contract: true) })
}

test "open hauling doesn't fill the days after the export" with scenarios {
  folder = Folder {
    shifts: june,
    dispatch: "T01,2026-06-01 00:00,2026-06-03 00:00,hauling\nT01,2026-06-05 00:00,open,hauling",
    workshop: "T01,2026-06-03 00:00,2026-06-05 00:00,engine",
    contract: "T01,2026-01-01 00:00,open,90,0",
  }

  with_folder(folder, () => { refuses("dispatch.csv:3: {left_open}", has_contract: true) })
}

test "a repair may be open for days, and a wait or hauling for 24 hours" with scenarios {
  folder = Folder {
    trucks: ["T01", "T02"],
    shifts: june,
    dispatch: """
      T01,2026-06-01 00:00,2026-06-20 00:00,hauling
      T02,2026-06-01 00:00,2026-06-30 00:00,hauling
      T02,2026-06-30 00:00,open,hauling
      """,
    workshop: "T01,2026-06-20 00:00,open,engine\nT01,2026-06-30 00:00,open,crane",
    contract: "T01,2026-01-01 00:00,open,90,0\nT02,2026-01-01 00:00,open,90,0",
  }

  with_folder(folder, () => {
    write_file("mine/blasts.csv", "truck,start,end,category,note")
    month = "2026-06,2026-06-01 00:00-04:00,2026-07-01 00:00-04:00"
    expect run_command("statement mine --csv") == CommandResult {
      stdout: statement_header + """
        {month},T01,43200,14400,0,0,0,14400,66.67,90.00,-10080,missed
        {month},T02,43200,0,0,0,0,0,100.00,90.00,4320,met
        {month},all trucks,86400,14400,0,0,0,14400,83.33,90.00,-5760,missed

        """,
    }
  })
}

test "an open record's 24 hours are real ones, on the night that the clocks go back"
    with scenarios {
  folder = Folder {
    shifts: "day,2026-04-04 07:00,2026-04-04 19:00\nnight,2026-04-04 19:00,2026-04-05 07:00",
    dispatch: "T01,2026-04-04 07:00,2026-04-04 07:59,hauling",
    workshop: "T01,2026-04-04 07:59,open,accident",
  }

  with_folder(folder, () => { refuses("workshop.csv:2: {left_open}") })
}

test "a blast can't be open" with scenarios {
  folder = Folder {
    shifts: june_day,
    dispatch: "T01,2026-06-10 08:00,2026-06-10 20:00,hauling",
    blasts: """
      ,2026-06-10 12:00,2026-06-10 12:30,blasting
      ,2026-06-10 18:00,open,blasting
      """,
  }

  with_folder(folder, () => {
    refuses("blasts.csv:3: the end open isn't a date and time such as 2026-04-30 20:00")
  })
}
