// Handovers, as the command reports them.
import server/scenarios { CommandResult, run_command }
import ./fixtures { Folder, june_day, june_day_and_night, summarizes, with_folder }

test "a handover that crosses the shifts is charged in both, and the repair is one failure"
    with scenarios {
  folder = Folder {
    shifts: june_day_and_night,
    dispatch: """
      T01,2026-06-10 08:00,2026-06-10 17:00,hauling
      T01,2026-06-10 23:00,2026-06-11 08:00,hauling
      """,
    workshop: """
      T01,2026-06-10 17:00,2026-06-10 19:45,engine
      T01,2026-06-10 20:15,2026-06-10 23:00,engine
      """,
  }

  with_folder(folder, () => {
    summarizes(:shift, [
      "T01,720,540,0,180,0,180,0,0,1,75.00,75.00,100.00,9.00",
      "T01,720,540,0,180,0,180,0,0,0,75.00,75.00,100.00,",
    ])
  })
}

test "explain gives a handover rows of its own, in the category that takes the job up"
    with scenarios {
  folder = Folder {
    shifts: june_day_and_night,
    dispatch: """
      T01,2026-06-10 08:00,2026-06-10 17:00,hauling
      T01,2026-06-10 23:30,2026-06-11 08:00,hauling
      """,
    workshop: """
      T01,2026-06-10 17:00,2026-06-10 19:45,engine
      T01,2026-06-10 20:15,2026-06-10 21:00,tyres
      T01,2026-06-10 21:10,2026-06-10 23:00,engine
      T01,2026-06-10 21:10,2026-06-10 22:00,parts
      """,
  }

  with_folder(folder, () => {
    expect run_command("explain mine --by shift") == CommandResult {
      stdout: """
        day: 2026-06-10 08:00-04:00 to 2026-06-10 20:00-04:00
        truck  start                   end                     time  category  downtime    failures  evidence
        T01    2026-06-10 08:00-04:00  2026-06-10 17:00-04:00  9:00  hauling                      0  dispatch.csv:2
        T01    2026-06-10 17:00-04:00  2026-06-10 19:45-04:00  2:45  engine    contractor         1  workshop.csv:2
        T01    2026-06-10 19:45-04:00  2026-06-10 20:00-04:00  0:15  tyres     contractor         0  before workshop.csv:3

        night: 2026-06-10 20:00-04:00 to 2026-06-11 08:00-04:00
        truck  start                   end                     time  category    downtime    failures  evidence
        T01    2026-06-10 20:00-04:00  2026-06-10 20:15-04:00  0:15  tyres       contractor         0  before workshop.csv:3
        T01    2026-06-10 20:15-04:00  2026-06-10 21:00-04:00  0:45  tyres       contractor         0  workshop.csv:3
        T01    2026-06-10 21:00-04:00  2026-06-10 21:10-04:00  0:10  parts       contractor         0  before workshop.csv:5
        T01    2026-06-10 21:10-04:00  2026-06-10 22:00-04:00  0:50  parts       contractor         0  workshop.csv:5
        T01    2026-06-10 22:00-04:00  2026-06-10 23:00-04:00  1:00  engine      contractor         0  workshop.csv:4
        T01    2026-06-10 23:00-04:00  2026-06-10 23:30-04:00  0:30  unrecorded                     0
        T01    2026-06-10 23:30-04:00  2026-06-11 08:00-04:00  8:30  hauling                        0  dispatch.csv:3

        """,
    }
  })
}

test "a gap of 60 minutes is a handover, and one of 61 stays unrecorded" with scenarios {
  folder = Folder {
    trucks: ["T01", "T02"],
    shifts: june_day,
    dispatch: """
      T01,2026-06-10 08:00,2026-06-10 10:00,hauling
      T01,2026-06-10 14:00,2026-06-10 20:00,hauling
      T02,2026-06-10 08:00,2026-06-10 10:00,hauling
      T02,2026-06-10 14:00,2026-06-10 20:00,hauling
      """,
    workshop: """
      T01,2026-06-10 10:00,2026-06-10 11:00,engine
      T01,2026-06-10 12:00,2026-06-10 14:00,engine
      T02,2026-06-10 10:00,2026-06-10 11:00,engine
      T02,2026-06-10 12:01,2026-06-10 14:00,engine
      """,
  }

  with_folder(folder, () => {
    summarizes(:all, [
      "T01,720,480,0,240,0,240,0,0,1,66.67,66.67,100.00,8.00",
      "T02,720,480,61,179,61,179,0,0,1,75.14,75.14,88.72,8.00",
      "all trucks,1440,960,61,419,61,419,0,0,2,70.90,70.90,94.03,8.00",
    ])
  })
}

test "there's no handover after 15 minutes' work, or after a service" with scenarios {
  folder = Folder {
    trucks: ["T01", "T02", "T03"],
    shifts: june_day,
    dispatch: """
      T01,2026-06-10 08:00,2026-06-10 09:50,hauling
      T01,2026-06-10 11:00,2026-06-10 11:14,hauling
      T01,2026-06-10 13:00,2026-06-10 20:00,hauling
      T02,2026-06-10 08:00,2026-06-10 09:50,hauling
      T02,2026-06-10 11:00,2026-06-10 11:15,hauling
      T02,2026-06-10 13:00,2026-06-10 20:00,hauling
      T03,2026-06-10 08:00,2026-06-10 10:00,hauling
      T03,2026-06-10 13:00,2026-06-10 20:00,hauling
      """,
    workshop: """
      T01,2026-06-10 10:00,2026-06-10 11:00,engine
      T01,2026-06-10 11:30,2026-06-10 13:00,engine
      T02,2026-06-10 10:00,2026-06-10 11:00,engine
      T02,2026-06-10 11:30,2026-06-10 13:00,engine
      T03,2026-06-10 10:00,2026-06-10 11:00,service
      T03,2026-06-10 11:30,2026-06-10 13:00,parts
      """,
  }

  with_folder(folder, () => {
    summarizes(:all, [
      "T01,720,544,10,166,10,166,0,0,1,76.94,76.94,98.19,9.07",
      "T02,720,545,25,150,25,150,0,0,2,79.17,79.17,95.61,4.54",
      "T03,720,540,120,60,30,150,0,0,0,79.17,79.17,94.74,",
      "all trucks,2160,1629,155,376,65,466,0,0,3,78.43,78.43,96.16,9.05",
    ])
  })
}

test "a gap stays as it is under an unrecorded record, and before a service or an accident"
    with scenarios {
  folder = Folder {
    shifts: june_day,
    dispatch: """
      T01,2026-06-10 11:00,2026-06-10 11:30,unrecorded
      T01,2026-06-10 16:00,2026-06-10 20:00,hauling
      """,
    workshop: """
      T01,2026-06-10 08:00,2026-06-10 11:00,engine
      T01,2026-06-10 11:30,2026-06-10 12:00,engine
      T01,2026-06-10 12:20,2026-06-10 13:00,service
      T01,2026-06-10 13:20,2026-06-10 14:00,parts
      T01,2026-06-10 14:20,2026-06-10 16:00,engine
      T01,2026-06-10 14:20,2026-06-10 15:00,accident
      """,
  }

  with_folder(folder, () => {
    expect run_command("explain mine --by all --csv") == CommandResult {
      stdout: """
        period,period_start,period_end,truck,start,end,time,category,downtime,failures,evidence
        all,2026-06-10 08:00-04:00,2026-06-10 20:00-04:00,T01,2026-06-10 08:00-04:00,2026-06-10 11:00-04:00,180,engine,contractor,1,workshop.csv:2
        all,2026-06-10 08:00-04:00,2026-06-10 20:00-04:00,T01,2026-06-10 11:00-04:00,2026-06-10 11:30-04:00,30,unrecorded,,0,dispatch.csv:2
        all,2026-06-10 08:00-04:00,2026-06-10 20:00-04:00,T01,2026-06-10 11:30-04:00,2026-06-10 12:00-04:00,30,engine,contractor,0,workshop.csv:3
        all,2026-06-10 08:00-04:00,2026-06-10 20:00-04:00,T01,2026-06-10 12:00-04:00,2026-06-10 12:20-04:00,20,unrecorded,,0,
        all,2026-06-10 08:00-04:00,2026-06-10 20:00-04:00,T01,2026-06-10 12:20-04:00,2026-06-10 13:00-04:00,40,service,contractor,0,workshop.csv:4
        all,2026-06-10 08:00-04:00,2026-06-10 20:00-04:00,T01,2026-06-10 13:00-04:00,2026-06-10 13:20-04:00,20,parts,contractor,0,before workshop.csv:5
        all,2026-06-10 08:00-04:00,2026-06-10 20:00-04:00,T01,2026-06-10 13:20-04:00,2026-06-10 14:00-04:00,40,parts,contractor,0,workshop.csv:5
        all,2026-06-10 08:00-04:00,2026-06-10 20:00-04:00,T01,2026-06-10 14:00-04:00,2026-06-10 14:20-04:00,20,unrecorded,,0,
        all,2026-06-10 08:00-04:00,2026-06-10 20:00-04:00,T01,2026-06-10 14:20-04:00,2026-06-10 15:00-04:00,40,accident,mine,0,workshop.csv:7
        all,2026-06-10 08:00-04:00,2026-06-10 20:00-04:00,T01,2026-06-10 15:00-04:00,2026-06-10 16:00-04:00,60,engine,contractor,0,workshop.csv:6
        all,2026-06-10 08:00-04:00,2026-06-10 20:00-04:00,T01,2026-06-10 16:00-04:00,2026-06-10 20:00-04:00,240,hauling,,0,dispatch.csv:3

        """,
    }
  })
}

test "a gap is measured whole across the edge of a month or of the contract" with scenarios {
  folder = Folder {
    trucks: ["T01", "T02", "T03"],
    shifts: "night,2026-06-30 20:00,2026-07-01 08:00",
    dispatch: """
      T01,2026-07-01 02:00,2026-07-01 08:00,hauling
      T02,2026-07-01 02:00,2026-07-01 08:00,hauling
      T03,2026-07-01 02:00,2026-07-01 08:00,hauling
      """,
    workshop: """
      T01,2026-06-30 20:00,2026-06-30 23:40,engine
      T01,2026-07-01 00:30,2026-07-01 02:00,engine
      T02,2026-06-30 20:00,2026-06-30 23:20,engine
      T02,2026-07-01 00:30,2026-07-01 02:00,engine
      T03,2026-06-30 20:00,2026-06-30 23:40,engine
      T03,2026-07-01 00:30,2026-07-01 02:00,engine
      """,
    contract: """
      T01,2026-01-01 00:00,open,75,24
      T02,2026-01-01 00:00,open,75,24
      T03,2026-07-01 00:10,open,75,24
      """,
  }

  with_folder(folder, () => {
    expect run_command("statement mine --csv") == CommandResult {
      stdout: """
        period,period_start,period_end,truck,elapsed,contractor,service,allowance,excused,charged,paid_%,target_%,margin,result
        2026-06,2026-06-30 20:00-04:00,2026-07-01 00:00-04:00,T01,240,240,0,8,0,240,0.00,75.00,-180,missed
        2026-06,2026-06-30 20:00-04:00,2026-07-01 00:00-04:00,T02,240,200,0,8,0,200,16.67,75.00,-140,missed
        2026-06,2026-06-30 20:00-04:00,2026-07-01 00:00-04:00,T03,0,0,0,0,0,0,,,0,
        2026-06,2026-06-30 20:00-04:00,2026-07-01 00:00-04:00,all trucks,480,440,0,16,0,440,8.33,75.00,-320,missed
        2026-07,2026-07-01 00:00-04:00,2026-07-01 08:00-04:00,T01,480,120,0,15,0,120,75.00,75.00,0,met
        2026-07,2026-07-01 00:00-04:00,2026-07-01 08:00-04:00,T02,480,90,0,15,0,90,81.25,75.00,30,met
        2026-07,2026-07-01 00:00-04:00,2026-07-01 08:00-04:00,T03,470,110,0,15,0,110,76.60,75.00,7,met
        2026-07,2026-07-01 00:00-04:00,2026-07-01 08:00-04:00,all trucks,1430,320,0,45,0,320,77.62,75.00,37,met

        """,
    }
  })
}

test "a gap is measured whole across the report's edges, and in real minutes" with scenarios {
  folder = Folder {
    shifts: "night,2026-09-05 20:00,2026-09-06 08:00",
    workshop: """
      T01,2026-09-05 17:00,2026-09-05 19:45,engine
      T01,2026-09-05 20:15,2026-09-05 23:45,engine
      T01,2026-09-06 01:15,2026-09-06 07:40,engine
      T01,2026-09-06 08:10,2026-09-06 10:00,tyres
      """,
  }

  with_folder(folder, () => {
    expect run_command("explain mine --by shift --csv") == CommandResult {
      stdout: """
        period,period_start,period_end,truck,start,end,time,category,downtime,failures,evidence
        night,2026-09-05 20:00-04:00,2026-09-06 08:00-03:00,T01,2026-09-05 20:00-04:00,2026-09-05 20:15-04:00,15,engine,contractor,0,before workshop.csv:3
        night,2026-09-05 20:00-04:00,2026-09-06 08:00-03:00,T01,2026-09-05 20:15-04:00,2026-09-05 23:45-04:00,210,engine,contractor,0,workshop.csv:3
        night,2026-09-05 20:00-04:00,2026-09-06 08:00-03:00,T01,2026-09-05 23:45-04:00,2026-09-06 01:15-03:00,30,engine,contractor,0,before workshop.csv:4
        night,2026-09-05 20:00-04:00,2026-09-06 08:00-03:00,T01,2026-09-06 01:15-03:00,2026-09-06 07:40-03:00,385,engine,contractor,0,workshop.csv:4
        night,2026-09-05 20:00-04:00,2026-09-06 08:00-03:00,T01,2026-09-06 07:40-03:00,2026-09-06 08:00-03:00,20,tyres,contractor,0,before workshop.csv:5

        """,
    }
  })
}

test "a blast in 15 minutes' work keeps a breakdown one failure, but makes no handover"
    with scenarios {
  folder = Folder {
    trucks: ["T01", "T02", "T03"],
    shifts: june_day,
    dispatch: """
      T01,2026-06-10 08:00,2026-06-10 10:00,hauling
      T01,2026-06-10 11:00,2026-06-10 11:15,hauling
      T01,2026-06-10 13:00,2026-06-10 20:00,hauling
      T02,2026-06-10 08:00,2026-06-10 10:00,hauling
      T02,2026-06-10 11:00,2026-06-10 11:15,hauling
      T02,2026-06-10 13:00,2026-06-10 20:00,hauling
      T03,2026-06-10 08:00,2026-06-10 10:00,hauling
      T03,2026-06-10 11:00,2026-06-10 11:14,hauling
      T03,2026-06-10 13:00,2026-06-10 20:00,hauling
      """,
    workshop: """
      T01,2026-06-10 10:00,2026-06-10 11:00,engine
      T01,2026-06-10 11:45,2026-06-10 13:00,engine
      T02,2026-06-10 10:00,2026-06-10 11:00,engine
      T02,2026-06-10 11:45,2026-06-10 13:00,engine
      T03,2026-06-10 10:00,2026-06-10 11:00,engine
      T03,2026-06-10 11:45,2026-06-10 13:00,engine
      """,
    blasts: "T01,2026-06-10 11:05,2026-06-10 11:06,blasting",
  }

  with_folder(folder, () => {
    all = "all,2026-06-10 08:00-04:00,2026-06-10 20:00-04:00"
    expect run_command("summary mine --by all --csv") == CommandResult {
      stdout: """
        period,period_start,period_end,truck,elapsed,working,waiting,broken,unrecorded,contractor,held_up,damage,failures,contract_%,physical_%,use_%,mtbf_h
        {all},T01,720,554,31,135,30,135,0,0,1,81.25,81.25,94.70,9.23
        {all},T02,720,555,30,135,30,135,0,0,2,81.25,81.25,94.87,4.63
        {all},T03,720,554,0,166,0,166,0,0,1,76.94,76.94,100.00,9.23
        {all},all trucks,2160,1663,61,436,60,436,0,0,4,79.81,79.81,96.46,6.93

        """,
    }
  })
}

test "a gap is no handover before a blast, or if only a crane wait makes it short" with scenarios {
  folder = Folder {
    trucks: ["T01", "T02"],
    shifts: june_day,
    dispatch: """
      T01,2026-06-10 16:00,2026-06-10 20:00,hauling
      T02,2026-06-10 16:00,2026-06-10 20:00,hauling
      """,
    workshop: """
      T01,2026-06-10 08:00,2026-06-10 12:00,engine
      T01,2026-06-10 13:00,2026-06-10 16:00,engine
      T02,2026-06-10 08:00,2026-06-10 11:00,engine
      T02,2026-06-10 11:00,2026-06-10 14:00,crane
      T02,2026-06-10 14:30,2026-06-10 16:00,engine
      """,
    blasts: "T01,2026-06-10 12:20,2026-06-10 12:40,blasting",
  }

  with_folder(folder, () => {
    all = "all,2026-06-10 08:00-04:00,2026-06-10 20:00-04:00"
    expect run_command("explain mine --by all --csv") == CommandResult {
      stdout: """
        period,period_start,period_end,truck,start,end,time,category,downtime,failures,evidence
        {all},T01,2026-06-10 08:00-04:00,2026-06-10 12:00-04:00,240,engine,contractor,1,workshop.csv:2
        {all},T01,2026-06-10 12:00-04:00,2026-06-10 12:20-04:00,20,unrecorded,,0,
        {all},T01,2026-06-10 12:20-04:00,2026-06-10 12:40-04:00,20,blasting,,0,blasts.csv:2
        {all},T01,2026-06-10 12:40-04:00,2026-06-10 13:00-04:00,20,engine,contractor,0,before workshop.csv:3
        {all},T01,2026-06-10 13:00-04:00,2026-06-10 16:00-04:00,180,engine,contractor,0,workshop.csv:3
        {all},T01,2026-06-10 16:00-04:00,2026-06-10 20:00-04:00,240,hauling,,0,dispatch.csv:2
        {all},T02,2026-06-10 08:00-04:00,2026-06-10 11:00-04:00,180,engine,contractor,1,workshop.csv:4
        {all},T02,2026-06-10 11:00-04:00,2026-06-10 14:00-04:00,180,crane,mine,0,workshop.csv:5
        {all},T02,2026-06-10 14:00-04:00,2026-06-10 14:30-04:00,30,unrecorded,,0,
        {all},T02,2026-06-10 14:30-04:00,2026-06-10 16:00-04:00,90,engine,contractor,0,workshop.csv:6
        {all},T02,2026-06-10 16:00-04:00,2026-06-10 20:00-04:00,240,hauling,,0,dispatch.csv:3

        """,
    }
  })
}
