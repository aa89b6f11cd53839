// When a wait for the mine is carried over a gap in its records.
part of rules

pub spec fn stops_a_wait(record: Record) -> Bool {
  record.category.role == :working
    or (record.source == :workshop and not is_mines_wait(record.category.role))
}

// Nothing stops a wait from `start` to `end`.
pub spec fn is_clear(truck_records: [Record], start: Int, end: Int) -> Bool {
  every record in truck_records {
    if stops_a_wait(record) { min(record.span.end, end) <= max(record.span.start, start) }
  }
}

// The minute is between these two records of one wait, which is carried from one to the other.
pub spec fn is_in_carried_gap(
  last: Record,
  next: Record,
  truck_records: [Record],
  minute: Int,
) -> Bool {
  next.category.role == :mine_wait
    and last.category == next.category
    and last.span.start < last.span.end <= minute < next.span.start < next.span.end
    and next.span.start - last.span.end <= 60
    and is_clear(truck_records, last.span.end, next.span.start)
}

pub spec fn is_carried_to(next: Record, truck_records: [Record], minute: Int) -> Bool {
  any last in truck_records { is_in_carried_gap(last, next, truck_records, minute) }
}

// The waits that are carried over this minute, each given by its records after the gap.
pub spec fn carried_at(truck_records: [Record], minute: Int) -> [Record] {
  truck_records.filter(next => is_carried_to(next, truck_records, minute))
}

// The records that a minute is judged by. A carried wait counts as if it covered the minute.
pub spec fn in_force_at(truck_records: [Record], minute: Int) -> [Record] {
  claim every record in result { truck_records.has(record) }

  written_at(truck_records, minute) + carried_at(truck_records, minute)
}

// The category that took the minute has no record of it, but is a wait that's carried over it.
pub spec fn is_carried(taker: Leaf, written: [Record], carried: [Record]) -> Bool {
  carried.size > 0 and every record in written { record.category != taker }
}
