// Steps through one truck's records, from each minute at which one starts or ends to the next.
import ./rules
import ./spans { Minute, Span }
import ./verdicts { Record }

// No record starts or ends inside `span`, so the same ones have a say in each of its minutes.
pub type Window {
  pub readonly span: Span,
  pub readonly active: List<Record>,  // those that cover it, in the order of their starts
  pub readonly upcoming: [Record],    // those that follow it, in the same order
  pub readonly truck_records: ProofOnly<List<Record>>,
}
  claim @upcoming.sorted((a, b) => a.span.start < b.span.start)
  claim every record in @active {
    @truck_records.has(record) and record.span.start <= @span.start and @span.end <= record.span.end
  }
  claim every record in @upcoming {
    @truck_records.has(record) and @span.end <= record.span.start
  }
  claim every record in @truck_records {
    @active.has(record) or @upcoming.has(record) or record.span.end <= @span.start
  }

// The first window has no minutes, and is at the start of time.
pub fn Window.new(in_order: [Record], truck_records: ProofOnly<List<Record>>) -> Window {
  proved require in_order.sorted((a, b) => a.span.start < b.span.start)
  proved require is_permutation(in_order, truck_records)
  claim result.span.end == spans.earliest and result.truck_records == truck_records

  span = Span { start: spans.earliest, end: spans.earliest }
  Window { span, active: [], upcoming: in_order, truck_records }
}

pub fn Window.advance(edit self) {
  proved require @span.end < spans.latest
  claim old @span.end == @span.start < @span.end
  claim @truck_records == old @truck_records

  now = @span.end
  started = @upcoming.find_where(record => record.span.start > now) else @upcoming.size
  @active.extend(@upcoming[..started])
  @active.retain(record => record.span.end > now)
  @upcoming = @upcoming[started..]
  @span = Span { start: now, end: next_change(@active, @upcoming) }
}

fn next_change(active: [Record], upcoming: [Record]) -> Minute {
  claim every record in active { result <= record.span.end }
  claim if upcoming.size > 0 { result <= upcoming[0].span.start }
  claim result == spans.latest
    or (upcoming.size > 0 and result == upcoming[0].span.start)
    or any record in active { result == record.span.end }

  var change: Minute = if upcoming.first() is some(next) { next.span.start } else { spans.latest }
  for record in active { change = min(change, record.span.end) }
  change
}

// A window's records stand for those that the rules give each of its minutes.
pub proof fn active_are_written(window: Window) {
  claim every minute in window.span.start..window.span.end {
    rules.are_alike(window.active, rules.written_at(window.truck_records, minute))
  }
}
