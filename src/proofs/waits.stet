// Why keeping the waits that have just closed finds the same gaps as the rules do, minute by
// minute.
part of waits

spec fn closes(record: Record, closing: Closing) -> Bool {
  record.category.role == :mine_wait
    and record.category == closing.category
    and record.span.start < record.span.end
    and record.span.end == closing.at
}

// These are the waits that closed less than an hour before `now`, with nothing to stop them since.
pub spec fn Waits.follows(self, truck_records: [Record], now: Int) -> Bool {
  every closing: Closing {
    @closings.has(closing)
      == (now - 60 < closing.at <= now
        and rules.is_clear(truck_records, closing.at, now)
        and any record in truck_records { closes(record, closing) })
  }
}

spec fn is_stopped(records: [Record]) -> Bool {
  any record in records { rules.stops_a_wait(record) }
}

spec fn is_kept(closing: Closing, before: Waits, span: Span, records: [Record]) -> Bool {
  before.closings.has(closing) and not is_stopped(records) and span.end - closing.at < 60
}

spec fn is_new(closing: Closing, span: Span, records: [Record]) -> Bool {
  closing.at == span.end and closing.category.role == :mine_wait and any record in records {
    record.category == closing.category and record.span.end == span.end
  }
}

spec fn Waits.expects(self, next: Record, window: Window) -> Bool {
  next.span.start < next.span.end
    and not is_stopped(window.active)
    and (any closing in @closings {
      closing.category == next.category and next.span.start - closing.at <= 60
    })
    and every record in window.upcoming {
      if rules.stops_a_wait(record) and record.span.start < record.span.end {
        next.span.start <= record.span.start
      }
    }
}

proof fn expects_rightly(waits: Waits, next: Record, window: Window, minute: Int) {
  spec truck_records = window.truck_records

  require window.span.has(minute),
    waits.follows(truck_records, window.span.start),
    truck_records.has(next)

  claim rules.is_carried_to(next, truck_records, minute)
    == (window.upcoming.has(next) and waits.expects(next, window))
  claim if rules.is_carried_to(next, truck_records, minute) {
    next.span.start <= window.span.start + 60
  }

  prove every last in truck_records {
    if rules.is_in_carried_gap(last, next, truck_records, minute) {
      waits.closings.has(Closing { category: last.category, at: last.span.end })
    }
  }
}

// The upcoming records that are expected are the rules' carried waits, in each minute of a window.
proof fn finds_the_carried(waits: Waits, answer: [Record], window: Window, minute: Int) {
  spec truck_records = window.truck_records

  require window.span.has(minute), waits.follows(truck_records, window.span.start)
  require every next in answer { window.upcoming.has(next) and waits.expects(next, window) }
  require every next in window.upcoming {
    if next.span.start <= window.span.start + 60 and waits.expects(next, window) {
      answer.has(next)
    }
  }

  claim rules.are_alike(answer, rules.carried_at(truck_records, minute))

  prove every next in truck_records {
    answer.has(next) == rules.is_carried_to(next, truck_records, minute)
  } by {
    expects_rightly(waits, next, window, minute)
  }
}
