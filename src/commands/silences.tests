// Which silences stop the report.
import server/scenarios
import ./fixtures {
  Folder, add_truck, all_day, june, june_day_and_night, march_day_and_night, quiet_day, refuses,
  summarizes, with_example, with_folder,
}

const own_up =
  "If that was a shutdown or lost data, cover it with a record in the category unrecorded"

test "a listed truck that has no record within the report is refused" with scenarios {
  folder = Folder {
    ..quiet_day,
    trucks: ["T01", "T03"],
    dispatch: all_day + "T03,2026-03-09 08:00,2026-03-10 08:00,hauling",
    blasts: ",2026-03-10 18:00,2026-03-10 18:30,blasting",
  }

  with_folder(folder, () => {
    refuses(
      "trucks.csv: T03 has no dispatch or workshop record from 2026-03-10 08:00-03:00"
        + " to 2026-03-11 08:00-03:00. {own_up}"
    )
  })
}

const with_later_day = march_day_and_night + "\nday,2026-03-14 08:00,2026-03-14 20:00"

test "a silence of 72 hours and a minute is refused, though a blast is in it" with scenarios {
  folder = Folder {
    ..quiet_day,
    shifts: with_later_day,
    dispatch: all_day + "T01,2026-03-14 08:01,2026-03-14 20:00,hauling",
    blasts: ",2026-03-12 18:00,2026-03-12 18:30,blasting",
  }

  with_folder(folder, () => {
    refuses(
      "trucks.csv: T01 has no dispatch or workshop record from 2026-03-11 08:00-03:00"
        + " to 2026-03-14 08:01-03:00. {own_up}"
    )
  })
}

test "a silence of 72 hours is available, and so is a longer one that's owned up to"
    with scenarios {
  folder = Folder {
    ..quiet_day,
    trucks: ["T01", "T03"],
    shifts: with_later_day,
    dispatch: all_day + """
      T01,2026-03-14 08:00,2026-03-14 20:00,hauling
      T03,2026-03-10 08:00,2026-03-14 20:00,unrecorded
      """,
    workshop: "T01,2026-03-10 12:00,2026-03-10 18:00,engine",
  }

  with_folder(folder, () => {
    summarizes(:all, [
      "T01,6480,1800,4320,360,4320,360,0,0,1,94.44,94.44,29.41,30.00",
      "T03,6480,0,6480,0,6480,0,0,0,0,100.00,100.00,0.00,",
      "all trucks,12960,1800,10800,360,10800,360,0,0,1,97.22,97.22,14.29,30.00",
    ])
  })
}

test "the last truck's silence stops the report on the first" with scenarios {
  with_example(() => {
    add_truck("T2")
    refuses(
      "trucks.csv: T2 has no dispatch or workshop record from 2026-03-31 08:00-03:00"
        + " to 2026-04-01 08:00-03:00 while it's under contract. {own_up}",
      has_contract: true,
    )
  })
}

test "a shift with last year's date is refused" with scenarios {
  folder = Folder {
    ..quiet_day,
    shifts: march_day_and_night + "\nday,2025-03-11 08:00,2025-03-11 20:00",
  }

  with_folder(folder, () => {
    refuses(
      "trucks.csv: T01 has no dispatch or workshop record from 2025-03-11 08:00-03:00"
        + " to 2026-03-10 08:00-03:00. {own_up}"
    )
  })
}

test "a silence runs on across two rows of the contract that touch" with scenarios {
  folder = Folder {
    trucks: ["T01", "T02"],
    shifts: june,
    dispatch: """
      T01,2026-06-01 00:00,2026-07-01 00:00,hauling
      T02,2026-06-24 00:01,2026-07-01 00:00,hauling
      """,
    contract: """
      T01,2026-01-01 00:00,open,90,24
      T02,2026-06-21 00:00,2026-06-23 00:00,80,0
      T02,2026-06-23 00:00,open,88,24
      """,
  }

  with_folder(folder, () => {
    refuses(
      "trucks.csv: T02 has no dispatch or workshop record from 2026-06-21 00:00-04:00"
        + " to 2026-06-24 00:01-04:00 while it's under contract. {own_up}",
      has_contract: true,
    )
  })
}

test "a handover doesn't break a silence" with scenarios {
  folder = Folder {
    shifts: june_day_and_night,
    workshop: """
      T01,2026-06-10 17:00,2026-06-10 19:45,engine
      T01,2026-06-10 20:15,2026-06-10 23:00,engine
      """,
    contract: "T01,2026-06-10 19:50,2026-06-10 20:10,90,24",
  }

  with_folder(folder, () => {
    refuses(
      "trucks.csv: T01 has no dispatch or workshop record from 2026-06-10 19:50-04:00"
        + " to 2026-06-10 20:10-04:00 while it's under contract. {own_up}",
      has_contract: true,
    )
  })
}

test "a wait's gap doesn't break a silence" with scenarios {
  folder = Folder {
    shifts: june_day_and_night,
    workshop: """
      T01,2026-06-10 17:00,2026-06-10 19:45,crane
      T01,2026-06-10 20:15,2026-06-10 23:00,crane
      """,
    contract: "T01,2026-06-10 19:50,2026-06-10 20:10,90,24",
  }

  with_folder(folder, () => {
    refuses(
      "trucks.csv: T01 has no dispatch or workshop record from 2026-06-10 19:50-04:00"
        + " to 2026-06-10 20:10-04:00 while it's under contract. {own_up}",
      has_contract: true,
    )
  })
}
