// When the command counts a breakdown as a new failure.
import server/scenarios { write_file }
import ./fixtures { Folder, quiet_day, summarizes, with_folder }

test "a repair that's closed at 19:59 and reopened at 20:00 is one failure" with scenarios {
  with_folder(quiet_day, () => {
    write_file(
      "mine/workshop.csv",
      """
        truck,start,end,category,note
        T01,2026-03-10 17:00,2026-03-10 19:59,engine,"pump, hose, belt, filter, oil,
        left for the night shift"
        T01,2026-03-10 20:00,2026-03-11 02:00,engine,""

        """,
    )
    summarizes(:shift, [
      "T01,720,541,0,179,0,179,0,0,1,75.14,75.14,100.00,9.02",
      "T01,720,360,0,360,0,360,0,0,0,50.00,50.00,100.00,",
    ])
  })
}

test "14 minutes' work doesn't end a breakdown, even twice, but 8 and then 7 do" with scenarios {
  folder = Folder {
    ..quiet_day,
    dispatch: """
      T01,2026-03-10 08:00,2026-03-10 13:08,hauling
      T01,2026-03-10 13:08,2026-03-10 13:53,no_operator
      T01,2026-03-10 13:53,2026-03-11 08:00,hauling
      """,
    workshop: """
      T01,2026-03-10 10:00,2026-03-10 11:00,engine
      T01,2026-03-10 11:14,2026-03-10 12:00,engine
      T01,2026-03-10 12:14,2026-03-10 13:00,engine
      T01,2026-03-10 14:00,2026-03-10 15:00,engine
      """,
  }

  with_folder(folder, () => {
    summarizes(:all, ["T01,1440,1183,45,212,0,212,0,0,2,85.28,85.28,96.34,9.86"])
  })
}
