// The periods that a report is cut into.
import zone { Zone }
import ./clocks
import ./spans { Span }

pub type MonthMinutes = Int where it > 0

// Only a month has `month_minutes`. They're the whole calendar month's, however little of it is in
// `span`.
pub data Period { name: Text, span: Span, month_minutes: MonthMinutes? = none }

// `whole` runs from the start of the first shift to the end of the last.
pub type Calendar {
  pub readonly whole: Span,
  pub readonly shifts: List<Period>,
  pub readonly months: List<Period>,
}
  claim divides(@shifts, @whole.start, @whole.end), divides(@months, @whole.start, @whole.end)

// Each minute from `start` to `end` is in exactly one of the periods.
pub spec fn divides(periods: [Period], start: Int, end: Int) -> Bool {
  if periods.size == 0 { return start == end }
  periods[0].span.start == start
    and periods[periods.size - 1].span.end == end
    and every at in 1..periods.size { periods[at - 1].span.end == periods[at].span.start }
}

pub type ShiftError = no_shifts | empty(Period) | overlap(Period, Period)

// The shifts may come in any order. Time between two of them becomes a period of its own, since a
// truck can be broken then too.
pub fn Calendar.new(shifts: [Period], local: Zone) -> Calendar fails ShiftError {
  // Each shift is a period just as it was given, and the report is no longer than they need.
  claim if succeeds {
    (every shift in shifts { result.shifts.has(shift) })
      and (any shift in shifts { shift.span.start == result.whole.start })
      and any shift in shifts { shift.span.end == result.whole.end }
  }

  in_order = shifts.sorted_by(shift => shift.span.start)
  first = in_order.first() else fail ShiftError.no_shifts

  var periods = List<Period>(), whole = Span { start: first.span.start, end: first.span.start }
  for shift in in_order {
    if shift.span.minutes() == 0 { fail ShiftError.empty(shift) }
    if shift.span.start < whole.end { fail ShiftError.overlap(periods[periods.size - 1], shift) }
    if shift.span.start > whole.end {
      periods.push(Period {
        name: "no shift",
        span: Span { start: whole.end, end: shift.span.start },
      })
    }

    periods.push(shift)
    whole = Span { ..whole, end: shift.span.end }
  }

  Calendar { whole, shifts: periods, months: months_of(whole, local) }
}

// Cuts `whole` at the local midnight that begins each month.
fn months_of(whole: Span, local: Zone) -> List<Period> {
  claim divides(result, whole.start, whole.end)

  var periods = List<Period>(), now = whole.start, month = clocks.month_of(local, whole.start)
  while now < whole.end {
    name = "{month}"
    month_minutes: MonthMinutes = clocks.minutes_in(local, month)
    var end: Int = whole.end
    if month.plus_months(1) is some(next) {
      end = min(end, clocks.start_of(local, next))
      month = next
    }

    // Where clocks go back across midnight, a month's last hour can come after the next has begun.
    if end <= now { continue }
    periods.push(Period { name, span: Span { start: now, end }, month_minutes })
    now = end
  }

  periods
}
