import ./helpers { chile }

fn read_back(text: Str) -> Text { show(chile(), read(chile(), text)) }

test "a time is local unless it has an offset" {
  expect read(chile(), "1970-01-01T00:01Z") == 1
  expect read_back("2026-01-15 08:00") == "2026-01-15 08:00-03:00"
  expect read_back("2026-07-15T08:00:29") == "2026-07-15 08:00-04:00"
  expect read_back("2026-07-15T08:00:{each(30, 59)}") == "2026-07-15 08:01-04:00"
  expect read_back("2026-07-15 12:00Z") == "2026-07-15 08:00-04:00"
  expect read_back("2026-07-15 24:00") == "2026-07-16 00:00-04:00"
  expect read(
    chile(),
    each("", "2026-07-15", "15-07-2026 08:00", "2026-02-30 08:00"),
  ) fails :malformed
}

test "the hour that happens twice needs an offset" {
  expect read(chile(), "2026-04-04 23:30") fails :repeated
  expect read(chile(), "2026-04-04 23:30-04:00") - read(chile(), "2026-04-04 23:30-03:00") == 60
}

test "the hour that's skipped is refused, but for the midnight that begins it" {
  expect read(chile(), "2026-09-06 00:01") fails :skipped
  expect read_back(each("2026-09-06 00:00", "2026-09-05 23:59:59")) == "2026-09-06 01:00-03:00"
}

test "a time after the end of 9999 in UTC is refused" {
  expect read(chile(), "9999-12-31 23:59Z") == spans.latest - 1
  expect read(chile(), "9999-12-31 23:59") fails :out_of_range
}

test "a time that's written properly is never called malformed" {
  date = each("0000-01-01", "2026-04-04", "2026-09-06", "9999-12-31")
  text = "{date} {each("00:00", "00:30", "23:30", "23:59:59")}{each("", "Z", "-03:00", "+14:00")}"
  _ = read(chile(), text) catch e { expect e != :malformed }
}
