// The slips: mistakes that stop the report, though each record can be read.
part of rules

// The truck started work after an open record started, and before the report ends.
pub spec fn contradicts(work: Record, open: Record, report: Span) -> Bool {
  open.is_open
    and work.category.role == :working
    and work.span.start < work.span.end
    and open.span.start < work.span.start < report.end
}

pub spec fn has_contradiction(truck_records: [Record], report: Span) -> Bool {
  any open in truck_records {
    any work in truck_records { contradicts(work, open, report) }
  }
}

// It would run on for more than 24 hours to the report's end, and isn't the contractor's downtime.
pub spec fn is_left_open(record: Record, report: Span) -> Bool {
  record.is_open
    and not is_contractors(record.category.role)
    and report.end - record.span.start > 24 * 60
}

// No dispatch or workshop record has a minute from `start` to `end`.
pub spec fn is_silent(truck_records: [Record], start: Int, end: Int) -> Bool {
  every record in truck_records {
    record.source == :blasts or min(record.span.end, end) <= max(record.span.start, start)
  }
}

// More than 72 hours in a row are within the report, under contract and silent.
pub spec fn is_long_silence(
  truck_records: [Record],
  contract: Contract?,
  start: Int,
  end: Int,
  report: Span,
) -> Bool {
  report.start <= start <= end <= report.end
    and end - start > 72 * 60
    and is_silent(truck_records, start, end)
    and every minute in start..end { is_under_contract(contract, minute) }
}

// The truck has some minutes under contract within the report, and all of them are silent.
pub spec fn is_never_heard(truck_records: [Record], contract: Contract?, report: Span) -> Bool {
  (any minute in report.start..report.end { is_under_contract(contract, minute) })
    and every minute in report.start..report.end {
      if is_under_contract(contract, minute) { is_silent(truck_records, minute, minute + 1) }
    }
}

pub spec fn has_long_silence(truck_records: [Record], contract: Contract?, report: Span) -> Bool {
  is_never_heard(truck_records, contract, report) or any start in report.start..=report.end {
    any end in start..=report.end { is_long_silence(truck_records, contract, start, end, report) }
  }
}
