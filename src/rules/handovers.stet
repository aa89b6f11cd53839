// When a gap in the middle of a repair is a handover, and so is charged to the contractor.
part of rules

// Nobody recorded this minute of a breakdown, no wait is carried over it, and the job is taken up
// where the gap ends. The gap is 60 minutes at most, even if the mine's waits are taken as a part
// of it.
pub spec fn is_handover(truck_records: [Record], minute: Int) -> Bool {
  end = next_recorded(truck_records, minute)
  minute < end
    and carried_at(truck_records, minute).size == 0
    and is_unmended(:beneath_waits, truck_records, minute)
    and is_taken_up(written_at(truck_records, end))
    and any last in end - 61..minute { has_own_record(truck_records, last) }
}

pub spec fn is_taken_up(next: [Record]) -> Bool {
  is_led_by(:repair, next) or is_led_by(:contractor_wait, next)
}

// The verdict is right for a handover, if `next` are the records of the minute after it.
pub spec fn is_fair_handover(verdict: Verdict, next: [Record], unrecorded: Leaf) -> Bool {
  verdict.is_handover
    and not verdict.is_carried
    and leads(verdict.category, next, :all)
    and verdict.category.role is :repair | :contractor_wait
    and verdict.downtime == :contractor
    and not verdict.is_breakdown
    and verdict.evidence is some(cited)
    and next.has(cited)
    and takes(cited.category, next, unrecorded)
}

// The first minute from this one on that has a record, or else the end of time.
pub spec fn next_recorded(truck_records: [Record], minute: Int) -> Int {
  decreases spans.latest - minute
  claim result >= minute and (result >= spans.latest or written_at(truck_records, result).size > 0)
  claim result <= max(minute, spans.latest)
  claim every between in minute..result { written_at(truck_records, between).size == 0 }

  if minute >= spans.latest or written_at(truck_records, minute).size > 0 { return minute }
  next_recorded(truck_records, minute + 1)
}

// Some record of this minute isn't a wait for the mine.
pub spec fn has_own_record(truck_records: [Record], minute: Int) -> Bool {
  any record in written_at(truck_records, minute) { not is_mines_wait(record.category.role) }
}
