// Finds the slips in a truck's records that would give a believable figure, though a wrong one.
import ./spans { Span }
import ./verdicts { Record }

// An open record, and a record of work that shows it to have ended.
pub data Contradiction { open: Record, work: Record }

// Work that starts after any open record starts after the earliest, so only that one is tried.
pub fn contradiction(records: [Record], report: Span) -> Contradiction? {
  open = try earliest(records, record => record.is_open)
  work = try earliest(
    records,
    record => record.category.role == :working
      and record.span.minutes() > 0
      and open.span.start < record.span.start < report.end,
  )
  Contradiction { open, work }
}

fn earliest(records: [Record], counts: pure fn(Record) -> Bool) -> Record? {
  try records.filter(counts).min_by(record => record.span.start)
}
