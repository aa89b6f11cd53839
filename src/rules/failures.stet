// When a breakdown is over, and so when the next one is a new failure.
part of rules

pub spec fn History.is_breakdown_at(self, minute: Int) -> Bool { is_breakdown(@at(minute)) }

pub spec fn History.is_working_at(self, minute: Int) -> Bool { is_led_by(:working, @at(minute)) }

pub spec fn History.worked(self, start: Int, end: Int) -> Int {
  range_list(start, end).count(minute => @is_working_at(minute))
}

// The truck broke down before this minute, however long ago, and hasn't worked 15 minutes since.
pub spec fn History.is_unmended_at(self, minute: Int) -> Bool {
  any broke in spans.earliest..minute {
    @is_breakdown_at(broke) and @worked(broke + 1, minute) < 15
  }
}

// A failure is the first minute of a breakdown, whether or not the truck is under contract. Only
// written records have a say in it, so no handover does, and nor does a wait's gap.
pub spec fn History.fails_at(self, minute: Int) -> Bool {
  @is_breakdown_at(minute) and not @is_unmended_at(minute)
}

// A failure only counts if its first minute is under contract.
pub spec fn History.failures(self, start: Int, end: Int) -> Int {
  range_list(start, end).count(minute => @is_under_contract_at(minute) and @fails_at(minute))
}

// The truck would be working, but for any waits for the mine.
pub spec fn is_sent_to_work(minute_records: [Record]) -> Bool {
  any record in minute_records {
    leads(record.category, minute_records, :all_but_mines_waits)
      and record.category.role == :working
  }
}

pub spec fn minutes_sent_to_work(truck_records: [Record], start: Int, end: Int) -> Int {
  range_list(start, end).count(minute => is_sent_to_work(written_at(truck_records, minute)))
}

// A breakdown is under way at this minute, and would be without the mine's waits.
pub spec fn is_under_way(truck_records: [Record], minute: Int) -> Bool {
  any broke in spans.earliest..minute {
    is_breakdown(written_at(truck_records, broke))
      and minutes_sent_to_work(truck_records, broke + 1, minute) < 15
  }
}
