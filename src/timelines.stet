// Resolves one truck's overlapping records into a single history.
import ./categories { Leaf }
import ./handovers { Job }
import ./rules
import ./spans { Minute, Span }
import ./verdicts { Record, Verdict }
import ./waits { Waits }

// Consecutive minutes that have the same verdict.
pub data Stretch { span: Span, verdict: Verdict }

// A timeline covers all of time and knows nothing of shifts or months, so the way that a report
// cuts it up can't change what happened.
pub type Timeline { pub readonly stretches: List<Stretch> }
  claim tiles(@stretches, spans.earliest, spans.latest)

// The stretches run from `start` to `end`, with no gap and no overlap.
pub spec fn tiles(stretches: [Stretch], start: Int, end: Int) -> Bool {
  if stretches.size == 0 { return start == end }
  stretches[0].span.start == start
    and stretches[stretches.size - 1].span.end == end
    and (every stretch in stretches { stretch.span.start < stretch.span.end })
    and every at in 1..stretches.size { stretches[at - 1].span.end == stretches[at].span.start }
}

// The records may come in any order.
pub fn Timeline.new(take records: List<Record>, unrecorded: Leaf) -> Timeline {
  claim every stretch in result.stretches { is_judged_fairly(stretch, old records, unrecorded) }

  records.sort_by_int(record => record.span.start)
  Timeline { stretches: sweep(records, unrecorded, proof_only(old records)) }
}

pub spec fn is_judged_fairly(stretch: Stretch, records: [Record], unrecorded: Leaf) -> Bool {
  every minute in stretch.span.start..stretch.span.end {
    rules.is_right_at(stretch.verdict, records, minute, unrecorded)
  }
}

// Steps from each minute at which a record starts or ends to the next, and judges what's between.
// `given` has the same records, in the caller's order.
fn sweep(records: [Record], unrecorded: Leaf, given: ProofOnly<List<Record>>) -> List<Stretch> {
  proved require records.sorted((a, b) => a.span.start < b.span.start)
  proved require is_permutation(records, given)
  claim tiles(result, spans.earliest, spans.latest)
  claim every stretch in result { is_judged_fairly(stretch, given, unrecorded) }

  var stretches = List<Stretch>(), active = List<Record>(), job = Job(), closed = Waits()
  var started: Size = 0, now: Minute = spans.earliest
  while now < spans.latest {
    // All that's before `now` has been judged, once.
    invariant tiles(stretches, spans.earliest, now)

    // Each of those minutes got the verdict that the rules give it.
    invariant every stretch in stretches { is_judged_fairly(stretch, given, unrecorded) }
    invariant is_tracking(active, records, started, now)
    invariant if rules.has_distinct_ranks(given) { job.follows(given, now) }

    // `closed` has just the waits that a later record could still reopen.
    invariant closed.follows(given, now)

    while started < records.size and records[started].span.start <= now {
      active.push(records[started])
      started += 1
    }

    active.retain(record => record.span.end > now)
    span = Span { start: now, end: next_change(active, records[started..]) }
    carried = closed.carried_at(now, active, records[started..])
    is_blank = active.is_empty() and carried.is_empty()
    handover = if is_blank { job.handover(records[started..], unrecorded) } else { none }
    stretch = Stretch { span, verdict: handover else waits.judge(active, carried, unrecorded) }

    // No record starts or ends inside the stretch, so the same ones count in each of its minutes.
    prove every record in active { records.has(record) and record.span.start <= now }
    prove every record in records {
      active.has(record) or record.span.end <= now or span.end <= record.span.start
    }

    prove waits.is_between(span, active, records[started..], given)
    prove every minute in span.start..span.end {
      rules.are_alike(active, rules.written_at(given, minute))
    }

    prove every minute in span.start..span.end {
      rules.is_right_at(stretch.verdict, given, minute, unrecorded)
    } by {
      waits.finds_the_carried(closed, carried, span, active, records[started..], given, minute)
      if is_blank {
        handovers.gap_is_judged_rightly(
          job,
          handover,
          span,
          records[started..],
          given,
          minute,
          unrecorded,
        )
      }

      if handover is none {
        waits.is_judged_rightly(stretch.verdict, active, carried, given, minute, unrecorded)
      }
    }

    prove if rules.has_distinct_ranks(given) {
      stretch.verdict.is_breakdown == rules.is_breakdown(active)
    } by {
      rules.gaps_change_no_work(stretch.verdict, given, now, unrecorded)
      rules.alike_count_alike(active, rules.written_at(given, now))
    }

    spec before = job
    job.advance(span, active, stretch.verdict.is_breakdown)
    proof handovers.keeps_following(before, job, given, active, span)

    spec closed_before = closed
    closed.advance(span, active)
    proof waits.keeps_following(closed_before, closed, span, active, records[started..], given)
    stretches.push(stretch)
    now = span.end
  }

  stretches
}

// `active` has only records that have begun, and all of the first `started` that haven't ended.
spec fn is_tracking(active: [Record], records: [Record], started: Int, now: Int) -> Bool {
  0 <= started <= records.size
    and (every record in active { records.has(record) and record.span.start <= now })
    and every at in 0..started { records[at].span.end <= now or active.has(records[at]) }
}

fn next_change(active: [Record], upcoming: [Record]) -> Minute {
  claim every record in active { result <= record.span.end }
  claim if upcoming.size > 0 { result <= upcoming[0].span.start }
  claim result == spans.latest
    or (upcoming.size > 0 and result == upcoming[0].span.start)
    or any record in active { result == record.span.end }

  var change: Minute = if upcoming.first() is some(next) { next.span.start } else { spans.latest }
  for record in active { change = min(change, record.span.end) }
  change
}

// Returns the part of the history that's in `span`, with the stretches at its ends cut to fit.
pub fn Timeline.during(self, span: Span) -> List<Stretch> {
  claim tiles(result, span.start, span.end)
  claim result.sum(piece => piece.span.end - piece.span.start) == span.end - span.start
  claim every piece in result {
    any stretch in @stretches { is_part_of(piece, stretch) }
  }

  var pieces = List<Stretch>(), now = span.start
  var at = @stretches.partition_point(stretch => stretch.span.end <= span.start)
  while now < span.end {
    stretch = @stretches[at]
    end = min(stretch.span.end, span.end)
    pieces.push(Stretch { ..stretch, span: Span { start: now, end } })
    now = end
    at += 1
  }

  pieces
}

pub spec fn is_part_of(piece: Stretch, whole: Stretch) -> Bool {
  piece.verdict == whole.verdict
    and whole.span.start <= piece.span.start
    and piece.span.end <= whole.span.end
}
