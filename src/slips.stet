// Finds the slips in a truck's records that would give a believable figure, though a wrong one.
import ./rules
import ./spans { Minute, Span }
import ./verdicts { Record }

const max_silent_minutes = 72 * 60

// An open record, and a record of work that shows it to have ended.
pub data Contradiction { open: Record, work: Record }

// Work that starts after any open record starts after the earliest, so only that one is tried.
pub fn contradiction(records: [Record], report: Span) -> Contradiction? {
  claim if result is some(found) {
    records.has(found.open)
      and records.has(found.work)
      and rules.contradicts(found.work, found.open, report)
  } else {
    not rules.has_contradiction(records, report)
  }

  open = try earliest(records, record => record.is_open)
  work = try earliest(
    records,
    record => record.category.role == :working
      and record.span.minutes() > 0
      and open.span.start < record.span.start < report.end,
  )
  Contradiction { open, work }
}

fn earliest(records: [Record], counts: pure fn(Record) -> Bool) -> Record? {
  try records.filter(counts).min_by(record => record.span.start)
}

// Returns the first silence that's too long, or that fills the report, cut to fit the report.
pub fn long_silence(records: [Record], report: Span) -> Span? {
  require report.minutes() > 0
  claim if result is some(found) {
    rules.is_long_silence(records, found.start, found.end, report)
  } else {
    not rules.has_long_silence(records, report)
  }

  var heard = records
    .filter(
      record => record.source != :blasts
        and record.span.minutes() > 0
        and record.span.start < report.end
    )
    .map(record => record.span)
  heard.sort_by_int(span => span.start)

  var since: Minute = report.start
  for at, span in heard {
    invariant report.start <= since and every done in heard[..at] { done.end <= since }
    invariant every start: Int {
      every end: Int {
        if start < since { not rules.is_long_silence(records, start, end, report) }
      }
    }

    if span.start - since > max_silent_minutes { return Span { start: since, end: span.start } }
    since = max(since, span.end)
  }

  if since > report.start and report.end - since <= max_silent_minutes { return none }
  Span { start: since, end: report.end }
}
