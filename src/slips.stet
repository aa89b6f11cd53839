// Finds the slips in a truck's records that would give a believable figure, though a wrong one.
part proofs/slips

import ./contracts { Contract }
import ./rules
import ./spans { Minute, Span }
import ./verdicts { Record }

const max_open_minutes = 24 * 60
const max_silent_minutes = 72 * 60

// An open record, and a record of work that shows it to have ended.
pub data Contradiction { open: Record, work: Record }

// Work that starts after any open record starts after the earliest, so only that one is tried.
pub fn contradiction(records: [Record], report: Span) -> Contradiction? {
  claim if result is some(found) {
    records.has(found.open)
      and records.has(found.work)
      and rules.contradicts(found.work, found.open, report)
  } else {
    not rules.has_contradiction(records, report)
  }

  open = try earliest(records, record => record.is_open)
  work = try earliest(
    records,
    record => record.category.role == :working
      and record.span.minutes() > 0
      and open.span.start < record.span.start < report.end,
  )
  Contradiction { open, work }
}

// Returns an open record that's too old to believe. The contractor's own downtime may be any age.
pub fn left_open(records: [Record], report: Span) -> Record? {
  claim if result is some(found) {
    records.has(found) and rules.is_left_open(found, report)
  } else {
    every record in records { not rules.is_left_open(record, report) }
  }

  earliest(
    records,
    record => record.is_open
      and record.category.role.downtime != :contractor
      and report.end - record.span.start > max_open_minutes,
  )
}

fn earliest(records: [Record], counts: pure fn(Record) -> Bool) -> Record? {
  try records.filter(counts).min_by(record => record.span.start)
}

// Returns the first silence under contract that's too long, cut to fit the report. If all of the
// minutes under contract are silent, it runs from the first of them to the last.
pub fn long_silence(records: [Record], contract: Contract?, report: Span) -> Span? {
  claim if result is some(found) {
    rules.is_long_silence(records, contract, found.start, found.end, report)
      or (rules.is_never_heard(records, contract, report)
        and spans_the_contract(found, contract, report))
  } else {
    not rules.has_long_silence(records, contract, report)
  }

  parts = contracts.covered(contract, report)
  if parts.is_empty() { return none }

  heard = heard_spans(records, report)
  if not heard.any(span => parts.any(part => span.shared_with(part) is not none)) {
    return Span { start: parts[0].start, end: parts[parts.size - 1].end }
  }

  // Time outside the contract breaks a silence, just as a record does.
  gaps = gaps_between(parts, report)
  proof something_is_heard(records, contract, report, heard, parts)
  prove every start: Int {
    every end: Int {
      is_long_gap(heard + gaps, start, end, report)
        == rules.is_long_silence(records, contract, start, end, report)
    }
  } by {
    gaps_are_silences(records, contract, report, heard, gaps, start, end)
  }

  long_gap(heard + gaps, report)
}

// It runs from the report's first minute under contract to its last.
spec fn spans_the_contract(span: Span, contract: Contract?, report: Span) -> Bool {
  report.start <= span.start < span.end <= report.end
    and rules.is_under_contract(contract, span.start)
    and rules.is_under_contract(contract, span.end - 1)
    and every minute in report.start..report.end {
      if rules.is_under_contract(contract, minute) { span.has(minute) }
    }
}

fn heard_spans(records: [Record], report: Span) -> List<Span> {
  claim are_heard(result, records, report)

  records
    .filter(
      record => record.source != :blasts
        and record.span.minutes() > 0
        and record.span.start < report.end
    )
    .map(record => record.span)
}

// Returns the parts of `whole` that `parts` leave out.
fn gaps_between(parts: [Span], whole: Span) -> List<Span> {
  proved require contracts.are_parts_of(parts, whole)
  claim every gap in result { whole.start <= gap.start < gap.end <= whole.end }
  claim every minute in whole.start..whole.end { is_in(result, minute) == not is_in(parts, minute) }

  var gaps = List<Span>(), since = whole.start
  for at, part in parts {
    invariant since == if at == 0 { whole.start } else { parts[at - 1].end }
    invariant every minute in whole.start..since { is_in(gaps, minute) == not is_in(parts, minute) }

    if since < part.start { gaps.push(Span { start: since, end: part.start }) }
    since = part.end
  }

  if since < whole.end { gaps.push(Span { start: since, end: whole.end }) }
  gaps
}

// Returns the first stretch of the report that's too long, and that none of `breaks` is in.
fn long_gap(take breaks: List<Span>, report: Span) -> Span? {
  proved require every span in breaks { span.start < span.end and span.start < report.end }
  claim if result is some(found) {
    is_long_gap(old breaks, found.start, found.end, report)
  } else {
    every start: Int {
      every end: Int { not is_long_gap(old breaks, start, end, report) }
    }
  }

  breaks.sort_by_int(span => span.start)

  var since: Minute = report.start
  for at, span in breaks {
    // The breaks so far are all over by `since`, and no long gap begins before it.
    invariant report.start <= since and every done in breaks[..at] { done.end <= since }
    invariant every start: Int {
      every end: Int {
        if start < since { not is_long_gap(old breaks, start, end, report) }
      }
    }

    if span.start - since > max_silent_minutes { return Span { start: since, end: span.start } }
    since = max(since, span.end)
  }

  if report.end - since <= max_silent_minutes { return none }
  Span { start: since, end: report.end }
}
