// Converts between minutes and what the mine's clocks show.
import time
import zone { Zone }
import ./spans { Minute }

pub table TimeError | message: Str {
  malformed         | "isn't a date and time such as 2026-04-30 20:00"
  repeated          | "happened twice, as the clocks went back, so add its offset, such as -03:00"
  skipped           | "never happened, as the clocks went forward"
  out_of_range      | "is outside the years 0 to 9999 in UTC. A dispatch or workshop record that has no end should say open"
}

// Reads an ISO 8601 time, which is local unless it has an offset. Starts and ends are rounded
// alike, so records that touch still do, and so does one that ends at 19:59:59 with one at 20:00.
pub fn read(local: Zone, text: Str) -> Minute {
  // A date alone could mean either end of that day.
  if not text.contains(":") { fail TimeError.malformed }
  parsed = zone.parse_iso8601(text) else fail TimeError.malformed
  moment = match parsed.moment_in(local) {
    :unique(only) => only
    :ambiguous(_, _) => fail TimeError.repeated
    // Chile's clocks jump at midnight, which is where many systems cut their records. The very
    // time that they jump from can only mean the instant of the jump.
    :skipped(_, later) if local.next_change(later - 1s) == later => later
    :skipped(_, _) => fail TimeError.skipped
  }

  Minute.of(nearest_minute(moment)) else fail TimeError.out_of_range
}

// Includes the offset, so that the hour which happens twice can be told apart.
pub fn show(local: Zone, minute: Minute) -> Text {
  local.format("%Y-%m-%d %H:%M%:z", moment_of(minute))
}

pub fn month_of(local: Zone, minute: Minute) -> time.YearMonth {
  local.to_local(moment_of(minute)).date.year_month()
}

pub fn start_of(local: Zone, month: time.YearMonth) -> Int {
  nearest_minute(local.start_of_day(month.first_day()))
}

// The real minutes of a whole month, which has an hour more or less if the clocks change in it.
pub fn minutes_in(local: Zone, month: time.YearMonth) -> Int {
  next = month.plus_months(1) else return 31 * 24 * 60  // December 9999
  start_of(local, next) - start_of(local, month)
}

fn nearest_minute(moment: Moment) -> Int { (moment.ms() + 30_000).floor_div(60_000) }

fn moment_of(minute: Minute) -> Moment { Moment.from_ms(minute * 60_000) }
