// Each report on the files of example/.
import server/scenarios { CommandResult, run_command, write_file }
import ../reports { Grouping, Report }
import ./fixtures { example, with_example }

fn prints(arguments: Str, expected: Str) {
  with_example(() => {
    expect run_command(arguments) == CommandResult { stdout: "{expected}\n" }
  })
}

test "T01's breakdown crosses the shifts, and is one failure" with scenarios {
  prints(
    "summary mine --by shift --truck T01",
    """
      day: 2026-03-31 08:00-03:00 to 2026-03-31 20:00-03:00
      truck  elapsed  working  waiting  broken  unrecorded  contractor  held_up  damage  failures  contract_%  physical_%   use_%  mtbf_h
      T01      12:00     9:00     1:30    1:30        0:00        1:30     1:30    0:00         1       87.50       75.00  100.00    9.00

      night: 2026-03-31 20:00-03:00 to 2026-04-01 08:00-03:00
      truck  elapsed  working  waiting  broken  unrecorded  contractor  held_up  damage  failures  contract_%  physical_%   use_%  mtbf_h
      T01      12:00     5:50     2:30    3:40        0:00        4:40     1:30    0:00         0       61.11       48.61  100.00       -
      """,
  )
}

test "the fleet's months, as CSV" with scenarios {
  prints(
    "summary mine --csv",
    """
      period,period_start,period_end,truck,elapsed,working,waiting,broken,unrecorded,contractor,held_up,damage,failures,contract_%,physical_%,use_%,mtbf_h
      2026-03,2026-03-31 08:00-03:00,2026-04-01 00:00-03:00,T01,960,540,210,210,0,240,180,0,1,75.00,56.25,100.00,9.00
      2026-03,2026-03-31 08:00-03:00,2026-04-01 00:00-03:00,T02,960,750,90,120,15,120,0,0,0,87.50,87.50,89.29,
      2026-03,2026-03-31 08:00-03:00,2026-04-01 00:00-03:00,all trucks,1920,1290,300,330,15,360,180,0,1,81.25,71.88,93.48,21.50
      2026-04,2026-04-01 00:00-03:00,2026-04-01 08:00-03:00,T01,480,350,30,100,0,130,0,0,0,72.92,72.92,100.00,
      2026-04,2026-04-01 00:00-03:00,2026-04-01 08:00-03:00,T02,480,390,0,90,0,0,0,90,0,100.00,81.25,100.00,
      2026-04,2026-04-01 00:00-03:00,2026-04-01 08:00-03:00,all trucks,960,740,30,190,0,130,0,90,0,86.46,77.08,100.00,
      """,
  )
}

test "the tree separates repairs from waiting for the crane" with scenarios {
  prints(
    "categories mine --by all --truck T01",
    """
      all: 2026-03-31 08:00-03:00 to 2026-04-01 08:00-03:00
      truck  category         parent     role              time
      T01    working                                      14:50
      T01      hauling        working    working          14:50
      T01    waiting                                       4:00
      T01      on_mine        waiting                      3:00
      T01        blasting     on_mine    mine_stop         0:30
      T01        crane        on_mine    mine_wait         2:30
      T01        access       on_mine    mine_wait         0:00
      T01      parts          waiting    contractor_wait   1:00
      T01      no_operator    waiting    standby           0:00
      T01      unrecorded     waiting    unrecorded        0:00
      T01    broken                                        5:10
      T01      accident       broken     damage            0:00
      T01      breakdown      broken                       5:10
      T01        engine       breakdown  repair            4:50
      T01        tyres        breakdown  repair            0:00
      T01        undiagnosed  breakdown  repair            0:20
      T01      service        broken     service           0:00
      """,
  )
}

test "each stretch names the record that decided it" with scenarios {
  prints(
    "explain mine --by all",
    """
      all: 2026-03-31 08:00-03:00 to 2026-04-01 08:00-03:00
      truck  start                   end                     time  category     downtime    failures  evidence
      T01    2026-03-31 08:00-03:00  2026-03-31 17:00-03:00  9:00  hauling                         0  dispatch.csv:2
      T01    2026-03-31 17:00-03:00  2026-03-31 17:20-03:00  0:20  undiagnosed  contractor         1  dispatch.csv:3
      T01    2026-03-31 17:20-03:00  2026-03-31 18:00-03:00  0:40  engine       contractor         0  workshop.csv:2
      T01    2026-03-31 18:00-03:00  2026-03-31 18:30-03:00  0:30  blasting     mine               0  blasts.csv:2
      T01    2026-03-31 18:30-03:00  2026-03-31 19:00-03:00  0:30  engine       contractor         0  workshop.csv:2
      T01    2026-03-31 19:00-03:00  2026-03-31 21:30-03:00  2:30  crane        mine               0  workshop.csv:3
      T01    2026-03-31 21:30-03:00  2026-03-31 23:30-03:00  2:00  engine       contractor         0  workshop.csv:2
      T01    2026-03-31 23:30-03:00  2026-04-01 00:30-03:00  1:00  parts        contractor         0  workshop.csv:4
      T01    2026-04-01 00:30-03:00  2026-04-01 02:10-03:00  1:40  engine       contractor         0  workshop.csv:2
      T01    2026-04-01 02:10-03:00  2026-04-01 08:00-03:00  5:50  hauling                         0  dispatch.csv:5
      T02    2026-03-31 08:00-03:00  2026-03-31 10:00-03:00  2:00  hauling                         0  dispatch.csv:6
      T02    2026-03-31 10:00-03:00  2026-03-31 12:00-03:00  2:00  service      contractor         0  workshop.csv:5
      T02    2026-03-31 12:00-03:00  2026-03-31 18:00-03:00  6:00  hauling                         0  dispatch.csv:6
      T02    2026-03-31 18:00-03:00  2026-03-31 18:30-03:00  0:30  blasting                        0  blasts.csv:2
      T02    2026-03-31 18:30-03:00  2026-03-31 20:00-03:00  1:30  hauling                         0  dispatch.csv:6
      T02    2026-03-31 20:00-03:00  2026-03-31 20:15-03:00  0:15  unrecorded                      0
      T02    2026-03-31 20:15-03:00  2026-03-31 21:00-03:00  0:45  no_operator                     0  dispatch.csv:7
      T02    2026-03-31 21:00-03:00  2026-04-01 06:30-03:00  9:30  hauling                         0  dispatch.csv:8
      T02    2026-04-01 06:30-03:00  2026-04-01 08:00-03:00  1:30  accident     mine               0  workshop.csv:6
      """,
  )
}

test "the example's statement excuses some of T02's service" with scenarios {
  prints(
    "statement mine --truck T02",
    """
      2026-03: 2026-03-31 08:00-03:00 to 2026-04-01 00:00-03:00
      truck  elapsed  contractor  service  allowance  excused  charged  paid_%  target_%  margin  result
      T02      16:00        2:00     2:00       0:30     0:30     1:30   90.63     88.00    0:25  met

      2026-04: 2026-04-01 00:00-03:00 to 2026-04-01 08:00-03:00
      truck  elapsed  contractor  service  allowance  excused  charged  paid_%  target_%  margin  result
      T02       8:00        0:00     0:00       0:13     0:00     0:00  100.00     89.50    0:50  met
      """,
  )
}

test "the example's contract leaves its other reports unchanged" with scenarios {
  with_example(() => {
    for (name, bytes) in example {
      if name != "contract.csv" { write_file("bare/{name}", bytes) }
    }

    for report in [Report.summary, :categories, :explain] {
      for grouping in [Grouping.shift, :month, :all] {
        expect run_command("{report} mine --by {grouping}")
          == run_command("{report} bare --by {grouping}")
      }
    }
  })
}

test "the tree has T02's service, its accident and the minutes that nobody recorded"
    with scenarios {
  prints(
    "categories mine --by all --truck T02",
    """
      all: 2026-03-31 08:00-03:00 to 2026-04-01 08:00-03:00
      truck  category         parent     role              time
      T02    working                                      19:00
      T02      hauling        working    working          19:00
      T02    waiting                                       1:30
      T02      on_mine        waiting                      0:30
      T02        blasting     on_mine    mine_stop         0:30
      T02        crane        on_mine    mine_wait         0:00
      T02        access       on_mine    mine_wait         0:00
      T02      parts          waiting    contractor_wait   0:00
      T02      no_operator    waiting    standby           0:45
      T02      unrecorded     waiting    unrecorded        0:15
      T02    broken                                        3:30
      T02      accident       broken     damage            1:30
      T02      breakdown      broken                       0:00
      T02        engine       breakdown  repair            0:00
      T02        tyres        breakdown  repair            0:00
      T02        undiagnosed  breakdown  repair            0:00
      T02      service        broken     service           2:00
      """,
  )
}
