// The shifts that a report is cut into.
import server/scenarios { write_file }
import ./fixtures { columns, with_example }

test "the time between two shifts is printed, with the failure that began in it" with scenarios {
  with_example(() => {
    write_file(
      "mine/shifts.csv",
      """
        shift,start,end
        day,2026-03-31 08:00,2026-03-31 16:00
        night,2026-03-31 20:00,2026-04-01 08:00
        """,
    )
    expect columns("summary mine --by shift --truck T01", ["period", "elapsed", "failures"])
      == ["day 480 0", "no shift 240 1", "night 720 0"]
  })
}
