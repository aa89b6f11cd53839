// Finds the failures in a truck's history. A breakdown lasts until the truck has worked again for a
// while, however many records, waits and gaps it's made of.
part proofs/failures

import ./countdowns { Countdown }
import ./rules { History }
import ./spans { Minute, Span }
import ./timelines { Stretch, Timeline }
import ./verdicts { Verdict }

// The minutes at which a truck's breakdowns began.
pub type Failures { pub readonly starts: List<Minute> }

pub fn Failures.new(timeline: Timeline) -> Failures {
  claim result.are_those_of(timeline)

  var starts = List<Minute>(), countdown = Countdown()
  for at, stretch in timeline.stretches {
    invariant countdown.work_needed == work_needed_after(timeline.stretches, at)

    Stretch { span, verdict } = stretch
    if verdict.is_breakdown and countdown.is_mended() { starts.push(span.start) }

    is_booked_as_work = verdict.category.role == :working
    countdown.advance(span, verdict.is_breakdown, is_booked_as_work)
  }

  Failures { starts }
}

pub spec fn Failures.are_those_of(self, timeline: Timeline) -> Bool {
  @starts == first_minutes(timeline.stretches, timeline.stretches.size)
}

// The start of each breakdown in the first `count` stretches that doesn't continue an earlier one.
spec fn first_minutes(stretches: [Stretch], count: Int) -> [Minute] {
  if not (0 < count <= stretches.size) { return [] }
  last = stretches[count - 1]
  is_new = last.verdict.is_breakdown and work_needed_after(stretches, count - 1) == 0
  first_minutes(stretches, count - 1) + if is_new { [last.span.start] } else { [] }
}

// The minutes of work that it would take to end a breakdown, after the first `count` stretches.
spec fn work_needed_after(stretches: [Stretch], count: Int) -> Int {
  if not (0 < count <= stretches.size) { return 0 }
  last = stretches[count - 1]
  countdowns.needed_after(
    work_needed_after(stretches, count - 1),
    last.span.end - last.span.start,
    last.verdict.is_breakdown,
    last.verdict.category.role == :working,
  )
}

// A failure belongs to the span in which it began.
pub fn Failures.count(self, span: Span) -> Int { @starts.count(start => span.has(start)) }

// Wherever a shift or a month ends, no failure is counted on both sides, and none is lost.
pub proof fn counted_once(failures: Failures, start: Minute, change: Minute, end: Minute) {
  require start <= change <= end
  claim failures.count(Span { start, end: change }) + failures.count(Span { start: change, end })
    == failures.count(Span { start, end })
}

// Under contract, the count is the one that the rules give, going by the truck's records.
pub proof fn counted_rightly(failures: Failures, timeline: Timeline, history: History, span: Span) {
  require failures.are_those_of(timeline), history.is_from_one_tree()
  require every minute in span.start..span.end { history.is_under_contract_at(minute) }
  require every stretch in timeline.stretches {
    timelines.is_judged_fairly(stretch, history.records, history.unrecorded)
  }

  claim failures.count(span) == history.failures(span.start, span.end)

  verdicts_agree(timeline.stretches, history)
  found_so_far(timeline.stretches, history, span, timeline.stretches.size)
}
