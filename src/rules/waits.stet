// When a wait for the mine is carried over a gap in its records.
part of rules

pub spec fn stops_a_wait(record: Record) -> Bool {
  record.category.role == :working
    or (record.source == :workshop and not is_mines_wait(record.category.role))
}

// Nothing stops a wait from `start` to `end`.
pub spec fn is_clear(truck_records: [Record], start: Int, end: Int) -> Bool {
  every record in truck_records {
    if stops_a_wait(record) { min(record.span.end, end) <= max(record.span.start, start) }
  }
}

// The minute is between these two records of one wait, and the wait runs from one to the other.
pub spec fn is_gap_of_a_wait(
  last: Record,
  next: Record,
  truck_records: [Record],
  minute: Int,
) -> Bool {
  next.category.role == :mine_wait
    and last.category == next.category
    and last.span.start < last.span.end <= minute < next.span.start < next.span.end
    and next.span.start - last.span.end <= 60
    and is_clear(truck_records, last.span.end, next.span.start)
}

pub spec fn reopens(next: Record, truck_records: [Record], minute: Int) -> Bool {
  any last in truck_records { is_gap_of_a_wait(last, next, truck_records, minute) }
}

// The records that reopen a wait which runs through this minute.
pub spec fn reopening(truck_records: [Record], minute: Int) -> [Record] {
  truck_records.filter(next => reopens(next, truck_records, minute))
}

// A minute is judged as if those covered it too.
pub spec fn in_force_at(truck_records: [Record], minute: Int) -> [Record] {
  claim every record in result { truck_records.has(record) }

  written_at(truck_records, minute) + reopening(truck_records, minute)
}

// The category that took the minute has no record of it, but one that reopens it later.
pub spec fn is_carried(taker: Leaf, written: [Record], reopened: [Record]) -> Bool {
  reopened.size > 0 and every record in written { record.category != taker }
}
