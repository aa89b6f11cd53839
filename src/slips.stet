// Finds the slips in a truck's records that would give a believable figure, though a wrong one.
import ./contracts { Contract }
import ./rules
import ./spans { Minute, Span }
import ./verdicts { Record }

const max_silent_minutes = 72 * 60

// An open record, and a record of work that shows it to have ended.
pub data Contradiction { open: Record, work: Record }

// Work that starts after any open record starts after the earliest, so only that one is tried.
pub fn contradiction(records: [Record], report: Span) -> Contradiction? {
  claim if result is some(found) {
    records.has(found.open)
      and records.has(found.work)
      and rules.contradicts(found.work, found.open, report)
  } else {
    not rules.has_contradiction(records, report)
  }

  open = try earliest(records, record => record.is_open)
  work = try earliest(
    records,
    record => record.category.role == :working
      and record.span.minutes() > 0
      and open.span.start < record.span.start < report.end,
  )
  Contradiction { open, work }
}

fn earliest(records: [Record], counts: pure fn(Record) -> Bool) -> Record? {
  try records.filter(counts).min_by(record => record.span.start)
}

// Returns the first silence under contract that's too long, cut to fit the report. If all of the
// minutes under contract are silent, it runs from the first of them to the last.
pub fn long_silence(records: [Record], contract: Contract?, report: Span) -> Span? {
  claim if result is some(found) {
    rules.is_long_silence(records, contract, found.start, found.end, report)
      or rules.is_never_heard(records, contract, report)
  } else {
    not rules.has_long_silence(records, contract, report)
  }

  parts = contracts.covered(contract, report)
  if parts.is_empty() { return none }

  heard = records
    .filter(
      record => record.source != :blasts
        and record.span.minutes() > 0
        and record.span.start < report.end
    )
    .map(record => record.span)
  if not heard.any(span => parts.any(part => span.shared_with(part) is not none)) {
    return Span { start: parts[0].start, end: parts[parts.size - 1].end }
  }

  // Time outside the contract breaks a silence, just as a record does.
  long_gap(heard + gaps_between(parts, report), report)
}

// Returns the parts of `whole` that `parts` leave out.
fn gaps_between(parts: [Span], whole: Span) -> List<Span> {
  var gaps = List<Span>(), since = whole.start
  for part in parts {
    if since < part.start { gaps.push(Span { start: since, end: part.start }) }
    since = part.end
  }

  if since < whole.end { gaps.push(Span { start: since, end: whole.end }) }
  gaps
}

// Returns the first stretch of the report that's too long, and that none of `breaks` is in.
fn long_gap(take breaks: List<Span>, report: Span) -> Span? {
  breaks.sort_by_int(span => span.start)

  var since: Minute = report.start
  for span in breaks {
    if span.start - since > max_silent_minutes { return Span { start: since, end: span.start } }
    since = max(since, span.end)
  }

  if report.end - since <= max_silent_minutes { return none }
  Span { start: since, end: report.end }
}
