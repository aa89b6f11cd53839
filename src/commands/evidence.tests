// Which record `explain` cites, when several could be.
import server/scenarios { write_file }
import ./fixtures { columns, with_example }

test "explain cites the record that began first, then the workshop's, then the earlier line"
    with scenarios {
  with_example(() => {
    write_file(
      "mine/dispatch.csv",
      """
        truck,start,end,category
        T01,2026-03-31 08:00,2026-03-31 11:00,engine
        T02,2026-03-31 08:00,2026-03-31 20:00,hauling
        """,
    )
    write_file(
      "mine/workshop.csv",
      """
        truck,start,end,category
        T01,2026-03-31 08:30,2026-03-31 18:00,engine
        T01,2026-03-31 08:00,2026-03-31 09:00,engine
        T01,2026-03-31 08:00,2026-03-31 10:00,engine
        """,
    )
    expect columns("explain mine --by all --truck T01", ["time", "evidence"])[..4]
      == ["60 workshop.csv:3", "60 workshop.csv:4", "60 dispatch.csv:2", "420 workshop.csv:2"]
  })
}
