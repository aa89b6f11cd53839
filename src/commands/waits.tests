// Waits that are carried over a gap, as the command reports them.
import server/scenarios { CommandResult, run_command }
import ./fixtures {
  Folder, example_tree, june_day_and_night, statement_header, summarizes, with_folder,
}

// The truck hauls through June's day and night, apart from 17:00 to 23:00.
fn hauls_but_for_the_evening(truck: Str) -> Text {
  "{truck},2026-06-10 08:00,2026-06-10 17:00,hauling\n"
    + "{truck},2026-06-10 23:00,2026-06-11 08:00,hauling\n"
}

fn undiagnosed_in_the_evening(truck: Str) -> Text {
  hauls_but_for_the_evening(truck) + "{truck},2026-06-10 17:00,2026-06-10 23:00,undiagnosed\n"
}

test "a crane wait that's closed and reopened at the shift change isn't charged" with scenarios {
  folder = Folder {
    shifts: june_day_and_night,
    dispatch: undiagnosed_in_the_evening("T01"),
    workshop: """
      T01,2026-06-10 17:00,2026-06-10 19:45,crane
      T01,2026-06-10 20:15,2026-06-10 23:00,crane
      """,
    contract: "T01,2026-01-01 00:00,open,90,0",
  }

  with_folder(folder, () => {
    expect run_command("statement mine --csv") == CommandResult {
      stdout: statement_header
        + "2026-06,2026-06-10 08:00-04:00,2026-06-11 08:00-04:00,"
        + "T01,1440,0,0,0,0,0,100.00,90.00,144,met\n",
    }
  })
}

test "explain gives a wait's gap rows of its own, and it's no handover" with scenarios {
  dispatch = hauls_but_for_the_evening("T01")
  folder = Folder {
    categories: example_tree.replace("crane,on_mine,11", "crane,on_mine,45"),
    shifts: june_day_and_night,
    dispatch,
    workshop: """
      T01,2026-06-10 17:00,2026-06-10 19:45,engine
      T01,2026-06-10 17:00,2026-06-10 19:45,crane
      T01,2026-06-10 20:15,2026-06-10 23:00,engine
      T01,2026-06-10 20:15,2026-06-10 23:00,crane
      """,
  }

  with_folder(folder, () => {
    day = "day,2026-06-10 08:00-04:00,2026-06-10 20:00-04:00,T01"
    night = "night,2026-06-10 20:00-04:00,2026-06-11 08:00-04:00,T01"
    expect run_command("explain mine --by shift --csv") == CommandResult {
      stdout: """
        period,period_start,period_end,truck,start,end,time,category,downtime,failures,evidence
        {day},2026-06-10 08:00-04:00,2026-06-10 17:00-04:00,540,hauling,,0,dispatch.csv:2
        {day},2026-06-10 17:00-04:00,2026-06-10 19:45-04:00,165,crane,mine,1,workshop.csv:3
        {day},2026-06-10 19:45-04:00,2026-06-10 20:00-04:00,15,crane,mine,0,before workshop.csv:5
        {night},2026-06-10 20:00-04:00,2026-06-10 20:15-04:00,15,crane,mine,0,before workshop.csv:5
        {night},2026-06-10 20:15-04:00,2026-06-10 23:00-04:00,165,crane,mine,0,workshop.csv:5
        {night},2026-06-10 23:00-04:00,2026-06-11 08:00-04:00,540,hauling,,0,dispatch.csv:3

        """,
    }
  })
}

test "a wait is carried over 60 minutes or a blast, but not 61, a repair, work or a change of wait"
    with scenarios {
  trucks: List<Text> = ["T01", "T02", "T03", "T04", "T05", "T06"]
  dispatch = trucks.map(truck => undiagnosed_in_the_evening(truck)).join("")
    + "T04,2026-06-10 20:00,2026-06-10 20:01,hauling"
  folder = Folder {
    trucks,
    shifts: june_day_and_night,
    dispatch,
    workshop: """
      T01,2026-06-10 17:00,2026-06-10 19:30,crane
      T01,2026-06-10 20:30,2026-06-10 23:00,crane
      T02,2026-06-10 17:00,2026-06-10 19:30,crane
      T02,2026-06-10 20:31,2026-06-10 23:00,crane
      T03,2026-06-10 17:00,2026-06-10 19:45,crane
      T03,2026-06-10 20:15,2026-06-10 23:00,crane
      T03,2026-06-10 17:00,2026-06-10 19:46,engine
      T04,2026-06-10 17:00,2026-06-10 19:45,crane
      T04,2026-06-10 20:15,2026-06-10 23:00,crane
      T05,2026-06-10 17:00,2026-06-10 19:45,crane
      T05,2026-06-10 20:15,2026-06-10 23:00,access
      T06,2026-06-10 17:00,2026-06-10 19:45,crane
      T06,2026-06-10 20:15,2026-06-10 23:00,crane
      """,
    blasts: "T06,2026-06-10 19:50,2026-06-10 20:10,blasting",
  }

  with_folder(folder, () => {
    summarizes(:all, [
      "T01,1440,1080,360,0,0,0,360,0,1,100.00,75.00,100.00,18.00",
      "T02,1440,1080,299,61,0,61,299,0,1,95.76,75.00,100.00,18.00",
      "T03,1440,1080,330,30,0,30,330,0,1,97.92,75.00,100.00,18.00",
      "T04,1440,1080,330,30,0,30,330,0,1,97.92,75.00,100.00,18.00",
      "T05,1440,1080,330,30,0,30,330,0,1,97.92,75.00,100.00,18.00",
      "T06,1440,1080,360,0,0,0,360,0,1,100.00,75.00,100.00,18.00",
      "all trucks,8640,6480,2009,151,0,151,2009,0,6,98.25,75.00,100.00,18.00",
    ])
  })
}

test "a wait's gap is measured whole, across the report's edges and in real minutes"
    with scenarios {
  folder = Folder {
    shifts: "night,2026-09-05 20:00,2026-09-06 08:00",
    dispatch: "T01,2026-09-05 17:00,2026-09-06 10:00,undiagnosed",
    workshop: """
      T01,2026-09-05 17:00,2026-09-05 19:45,crane
      T01,2026-09-05 20:15,2026-09-05 23:45,crane
      T01,2026-09-06 01:45,2026-09-06 07:40,crane
      T01,2026-09-06 08:41,2026-09-06 10:00,crane
      """,
  }

  with_folder(folder, () => {
    summarizes(:all, ["T01,660,0,640,20,0,20,640,0,0,96.97,0.00,,"])
  })
}
