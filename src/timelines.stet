// Resolves one truck's overlapping records into a single history.
part proofs/timelines

import ./categories { Leaf }
import ./handovers { Job }
import ./rules
import ./spans { Minute, Span }
import ./verdicts { Record, Verdict }
import ./waits { Waits }
import ./windows { Window }

// Consecutive minutes that have the same verdict.
pub data Stretch { span: Span, verdict: Verdict }

// A timeline covers all of time and knows nothing of shifts or months, so the way that a report
// cuts it up can't change what happened.
pub type Timeline { pub readonly stretches: List<Stretch> }
  claim tiles(@stretches, spans.earliest, spans.latest)

// The stretches run from `start` to `end`, with no gap and no overlap.
pub spec fn tiles(stretches: [Stretch], start: Int, end: Int) -> Bool {
  if stretches.size == 0 { return start == end }
  stretches[0].span.start == start
    and stretches[stretches.size - 1].span.end == end
    and (every stretch in stretches { stretch.span.start < stretch.span.end })
    and every at in 1..stretches.size { stretches[at - 1].span.end == stretches[at].span.start }
}

// The records may come in any order. Of those in one category that start together, the first is the
// one that's cited, since the sort is stable.
pub fn Timeline.new(take records: List<Record>, unrecorded: Leaf) -> Timeline {
  claim every stretch in result.stretches { is_judged_fairly(stretch, old records, unrecorded) }

  records.sort_by_int(record => record.span.start)
  Timeline { stretches: sweep(Window(records, proof_only(old records)), unrecorded) }
}

pub spec fn is_judged_fairly(stretch: Stretch, records: [Record], unrecorded: Leaf) -> Bool {
  every minute in stretch.span.start..stretch.span.end {
    rules.is_right_at(stretch.verdict, records, minute, unrecorded)
  }
}

// Judges each window in turn, to the end of time. What a gap counts as depends on what came before
// it, which `closed` and `job` remember.
fn sweep(take window: Window, unrecorded: Leaf) -> List<Stretch> {
  proved require window.span.end == spans.earliest

  spec truck_records = old window.truck_records
  claim tiles(result, spans.earliest, spans.latest)
  claim every stretch in result { is_judged_fairly(stretch, truck_records, unrecorded) }

  var stretches = List<Stretch>(), closed = Waits(), job = Job()
  while window.span.end < spans.latest {
    window.advance()
    verdict = decide(window, closed, job, unrecorded)
    stretches.push(Stretch { span: window.span, verdict })
    proof breakdown_is_written(verdict, window, unrecorded)
    closed.advance(window)
    job.advance(window, verdict.is_breakdown)
  }

  stretches
}

// A window goes by its records and any carried waits. If it has neither, it may be in a handover.
fn decide(window: Window, closed: Waits, job: Job, unrecorded: Leaf) -> Verdict {
  proved require closed.follows(window.truck_records, window.span.start)
  proved require job.follows(window.truck_records, window.span.start)
  claim every minute in window.span.start..window.span.end {
    rules.is_right_at(result, window.truck_records, minute, unrecorded)
  }

  carried = closed.carried_over(window)
  is_blank = window.active.is_empty() and carried.is_empty()
  if is_blank and job.handover(window, unrecorded) is some(handover) { return handover }

  verdict = if carried.is_empty() {
    verdicts.judge(window.active, unrecorded)
  } else {
    waits.judge_gap(window.active, carried, unrecorded)
  }

  proof fair_is_right(verdict, window, carried, unrecorded)
  verdict
}

// Returns the part of the history that's in `span`, with the stretches at its ends cut to fit.
pub fn Timeline.during(self, span: Span) -> List<Stretch> {
  claim tiles(result, span.start, span.end)
  claim result.sum(piece => piece.span.end - piece.span.start) == span.end - span.start
  claim every piece in result {
    any stretch in @stretches { is_part_of(piece, stretch) }
  }

  var pieces = List<Stretch>(), now = span.start
  var at = @stretches.partition_point(stretch => stretch.span.end <= span.start)
  while now < span.end {
    stretch = @stretches[at]
    end = min(stretch.span.end, span.end)
    pieces.push(Stretch { ..stretch, span: Span { start: now, end } })
    now = end
    at += 1
  }

  pieces
}

pub spec fn is_part_of(piece: Stretch, whole: Stretch) -> Bool {
  piece.verdict == whole.verdict
    and whole.span.start <= piece.span.start
    and piece.span.end <= whole.span.end
}
