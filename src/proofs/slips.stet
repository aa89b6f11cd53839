// Why a gap between spans is just what the rules call a silence under contract.
part of slips

spec fn is_in(parts: [Span], minute: Int) -> Bool {
  any part in parts { part.has(minute) }
}

spec fn is_long_gap(breaks: [Span], start: Int, end: Int, report: Span) -> Bool {
  report.start <= start
    and end <= report.end
    and end - start > max_silent_minutes
    and every span in breaks { span.end <= start or end <= span.start }
}

// These are the spans of the records that could break a silence.
spec fn are_heard(heard: [Span], records: [Record], report: Span) -> Bool {
  (every span in heard {
    span.start < span.end
      and span.start < report.end
      and any record in records { record.source != :blasts and record.span == span }
  })
    and every record in records {
      if record.source != :blasts and record.span.start < min(record.span.end, report.end) {
        heard.has(record.span)
      }
    }
}

spec fn are_covered(parts: [Span], contract: Contract?, report: Span) -> Bool {
  contracts.are_parts_of(parts, report) and every minute in report.start..report.end {
    rules.is_under_contract(contract, minute) == is_in(parts, minute)
  }
}

spec fn overlaps(one: Span, other: Span) -> Bool {
  max(one.start, other.start) < min(one.end, other.end)
}

proof fn something_is_heard(
  records: [Record],
  contract: Contract?,
  report: Span,
  heard: [Span],
  parts: [Span],
) {
  require are_heard(heard, records, report), are_covered(parts, contract, report)
  require any span in heard {
    any part in parts { overlaps(span, part) }
  }

  claim not rules.is_never_heard(records, contract, report)

  prove every span in heard {
    every part in parts {
      if overlaps(span, part) { not rules.is_never_heard(records, contract, report) }
    }
  } by {
    spec minute = max(span.start, part.start)
    prove if overlaps(span, part) {
      is_in(parts, minute)
        and rules.is_under_contract(contract, minute)
        and not rules.is_silent(records, minute, minute + 1)
    }
  }
}

proof fn gaps_are_silences(
  records: [Record],
  contract: Contract?,
  report: Span,
  heard: [Span],
  gaps: [Span],
  start: Int,
  end: Int,
) {
  require are_heard(heard, records, report)
  require every gap in gaps { gap.start < gap.end }
  require every minute in report.start..report.end {
    is_in(gaps, minute) == not rules.is_under_contract(contract, minute)
  }

  claim is_long_gap(heard + gaps, start, end, report)
    == rules.is_long_silence(records, contract, start, end, report)

  if rules.is_long_silence(records, contract, start, end, report) {
    prove every gap in gaps { gap.end <= start or end <= gap.start }
  }
}
