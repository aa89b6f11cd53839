import tzdata
import ./helpers { chile }

fn shift(name: Str, start: Str, end: Str) -> Period {
  Period { name, span: Span { start: clocks.read(chile(), start), end: clocks.read(chile(), end) } }
}

fn lengths(periods: [Period]) -> Text {
  periods.map(period => "{period.name} {period.span.minutes()}").join(", ")
}

test "a night shift is split between two months, and a gap is a period" {
  night = shift("night", "2026-01-31 20:00", "2026-02-01 08:00")
  day = shift("day", "2026-01-31 08:00", "2026-01-31 19:00")
  calendar = Calendar([night, day], chile())
  expect lengths(calendar.shifts) == "day 660, no shift 60, night 720"
  expect lengths(calendar.months) == "2026-01 960, 2026-02 480"
  expect calendar.months.filter_map(month => month.month_minutes) == [31 * 1440, 28 * 1440]
}

test "the months in which the clocks change are an hour longer or shorter" {
  months = Calendar([shift("year", "2026-01-01 00:00", "2027-01-01 00:00")], chile()).months
  expect months.size == 12
  expect lengths([months[3], months[5], months[8]]) == "2026-04 43260, 2026-06 43200, 2026-09 43140"
  expect months.all(month => month.month_minutes == month.span.minutes())
}

test "an hour that the clocks repeat after a month has begun stays in that month" {
  // At 00:01 on 1 November 2009, these clocks went back to 23:01 on 31 October.
  local = tzdata.load("America/St_Johns") else panic("that's a zone")
  night = shift("night", "2009-10-31 23:30-03:30", "2009-11-01 08:00-03:30")
  expect lengths(Calendar([night], local).months) == "2009-11 510"
  expect Calendar([night], local).months[0].month_minutes == 30 * 1440 + 60
}

test "a calendar may reach both ends of time" {
  span = each(
    Span { start: spans.earliest, end: spans.earliest + 9 },
    Span { start: spans.latest - 9, end: spans.latest },
  )
  expect Calendar([Period { name: "edge", span }], chile()).months.map(month => month.span)
    == [span]
}

test "shifts that don't divide up the time are refused" {
  day = shift("day", "2026-01-31 08:00", "2026-01-31 20:00")
  early = shift("night", "2026-01-31 19:59", "2026-02-01 08:00")
  blank = shift("blank", "2026-01-31 20:00", "2026-01-31 20:00")
  expect Calendar([], chile()) fails :no_shifts
  expect Calendar([early, day], chile()) fails :overlap(_, _)
  expect Calendar([day, blank], chile()) fails :empty(_)
}
