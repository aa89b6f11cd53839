// Which record `explain` cites, when several could be.
import server/scenarios { CommandResult, run_command, write_file }
import ./fixtures { Folder, columns, june_day, with_example, with_folder }

test "explain cites the record that began first, then the workshop's, then the earlier line"
    with scenarios {
  with_example(() => {
    write_file(
      "mine/dispatch.csv",
      """
        truck,start,end,category
        T01,2026-03-31 08:00,2026-03-31 11:00,engine
        T02,2026-03-31 08:00,2026-03-31 20:00,hauling
        """,
    )
    write_file(
      "mine/workshop.csv",
      """
        truck,start,end,category
        T01,2026-03-31 08:30,2026-03-31 18:00,engine
        T01,2026-03-31 08:00,2026-03-31 09:00,engine
        T01,2026-03-31 08:00,2026-03-31 10:00,engine
        """,
    )
    expect columns("explain mine --by all --truck T01", ["time", "evidence"])[..4]
      == ["60 workshop.csv:3", "60 workshop.csv:4", "60 dispatch.csv:2", "420 workshop.csv:2"]
  })
}

test "the workshop's record is cited on a tie, also for the gap that a wait is carried over"
    with scenarios {
  folder = Folder {
    shifts: june_day,
    dispatch: """
      T01,2026-06-10 08:00,2026-06-10 11:00,engine
      T01,2026-06-10 12:00,2026-06-10 13:00,crane
      T01,2026-06-10 13:30,2026-06-10 15:00,crane
      T01,2026-06-10 15:00,2026-06-10 20:00,hauling
      """,
    workshop: """
      T01,2026-06-10 08:30,2026-06-10 12:00,engine
      T01,2026-06-10 08:00,2026-06-10 09:00,engine
      T01,2026-06-10 08:00,2026-06-10 10:00,engine
      T01,2026-06-10 13:30,2026-06-10 14:00,crane
      """,
  }

  with_folder(folder, () => {
    all = "all,2026-06-10 08:00-04:00,2026-06-10 20:00-04:00"
    expect run_command("explain mine --by all --csv") == CommandResult {
      stdout: """
        period,period_start,period_end,truck,start,end,time,category,downtime,failures,evidence
        {all},T01,2026-06-10 08:00-04:00,2026-06-10 09:00-04:00,60,engine,contractor,1,workshop.csv:3
        {all},T01,2026-06-10 09:00-04:00,2026-06-10 10:00-04:00,60,engine,contractor,0,workshop.csv:4
        {all},T01,2026-06-10 10:00-04:00,2026-06-10 11:00-04:00,60,engine,contractor,0,dispatch.csv:2
        {all},T01,2026-06-10 11:00-04:00,2026-06-10 12:00-04:00,60,engine,contractor,0,workshop.csv:2
        {all},T01,2026-06-10 12:00-04:00,2026-06-10 13:00-04:00,60,crane,mine,0,dispatch.csv:3
        {all},T01,2026-06-10 13:00-04:00,2026-06-10 13:30-04:00,30,crane,mine,0,before workshop.csv:5
        {all},T01,2026-06-10 13:30-04:00,2026-06-10 14:00-04:00,30,crane,mine,0,workshop.csv:5
        {all},T01,2026-06-10 14:00-04:00,2026-06-10 15:00-04:00,60,crane,mine,0,dispatch.csv:4
        {all},T01,2026-06-10 15:00-04:00,2026-06-10 20:00-04:00,300,hauling,,0,dispatch.csv:5

        """,
    }
  })
}
