// Time in whole minutes. These are instants and not clock readings, so subtracting two gives the
// minutes that really elapsed, even on a night when the clocks change.

// The start of the year 0, and the end of 9999.
pub const earliest = -1_036_120_320
pub const latest = 4_223_371_680

// Counted from the start of 1970 in UTC.
pub type Minute = Int where earliest <= it <= latest

// Includes `start` and not `end`, so that spans which touch share no minute.
pub data Span { start: Minute, end: Minute } where start <= end, "it ends before it starts"

pub fn Span.minutes(self) -> Int { @end - @start }

pub fn Span.has(self, minute: Int) -> Bool { @start <= minute < @end }

// Returns the minutes that are in both, or none if there are none.
pub fn Span.shared_with(self, other: Span) -> Span? {
  (start, end) = (max(@start, other.start), min(@end, other.end))
  if start < end { Span { start, end } } else { none }
}
