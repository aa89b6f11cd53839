// When a breakdown is over, and so when the next one is a new failure.
part of rules

// Which minutes are work, for ending a breakdown. The two differ only where a wait for the mine
// outranks a working record, and each is chosen so that logging such a wait can't cost the
// contractor.
pub spec type Work =
  | as_booked      // For failures. The wait keeps the breakdown going, so it adds no failure.
  | beneath_waits  // For handovers. The wait doesn't keep it going, so it adds no handover.

pub spec fn is_work(work: Work, minute_records: [Record]) -> Bool {
  match work {
    :as_booked => is_led_by(:working, minute_records)
    :beneath_waits => any record in minute_records {
      leads(record.category, minute_records, :all_but_mines_waits)
        and record.category.role == :working
    }
  }
}

pub spec fn minutes_worked(work: Work, truck_records: [Record], start: Int, end: Int) -> Int {
  range_list(start, end).count(minute => is_work(work, written_at(truck_records, minute)))
}

// The truck broke down before this minute, however long ago, and hasn't worked 15 minutes since.
pub spec fn is_unmended(work: Work, truck_records: [Record], minute: Int) -> Bool {
  any broke in spans.earliest..minute {
    is_breakdown(written_at(truck_records, broke))
      and minutes_worked(work, truck_records, broke + 1, minute) < 15
  }
}

pub spec fn History.is_breakdown_at(self, minute: Int) -> Bool { is_breakdown(@at(minute)) }

pub spec fn History.is_working_at(self, minute: Int) -> Bool { is_work(:as_booked, @at(minute)) }

pub spec fn History.worked(self, start: Int, end: Int) -> Int {
  minutes_worked(:as_booked, @records, start, end)
}

pub spec fn History.is_unmended_at(self, minute: Int) -> Bool {
  is_unmended(:as_booked, @records, minute)
}

// A failure is the first minute of a breakdown, whether or not the truck is under contract. Only
// written records have a say in it, so no handover does, and nor does a carried wait.
pub spec fn History.fails_at(self, minute: Int) -> Bool {
  @is_breakdown_at(minute) and not @is_unmended_at(minute)
}

// A failure only counts if its first minute is under contract.
pub spec fn History.failures(self, start: Int, end: Int) -> Int {
  range_list(start, end).count(minute => @is_under_contract_at(minute) and @fails_at(minute))
}
