// Finds the failures in a truck's history. A breakdown lasts until the truck works again, however
// many records, waits and unrecorded handovers it's made of.
part proofs/failures

import ./rules { History }
import ./spans { Minute, Span }
import ./timelines { Stretch, Timeline }
import ./verdicts { Verdict }

// The minutes at which a truck's breakdowns began.
pub type Failures { pub readonly starts: List<Minute> }

pub fn Failures.new(timeline: Timeline) -> Failures {
  claim result.are_those_of(timeline)

  var starts = List<Minute>(), is_broken = false
  for at, stretch in timeline.stretches {
    invariant is_broken == is_unmended(timeline.stretches, at)

    if stretch.verdict.is_breakdown {
      if not is_broken { starts.push(stretch.span.start) }
      is_broken = true
    } else if stretch.verdict.category.role == :working {
      is_broken = false
    }
  }

  Failures { starts }
}

pub spec fn Failures.are_those_of(self, timeline: Timeline) -> Bool {
  @starts == first_minutes(timeline.stretches, timeline.stretches.size)
}

// The start of each breakdown in the first `count` stretches that doesn't continue an earlier one.
spec fn first_minutes(stretches: [Stretch], count: Int) -> [Minute] {
  if not (0 < count <= stretches.size) { return [] }
  last = stretches[count - 1]
  is_new = last.verdict.is_breakdown and not is_unmended(stretches, count - 1)
  first_minutes(stretches, count - 1) + if is_new { [last.span.start] } else { [] }
}

// The truck broke down in the first `count` stretches, and hasn't worked since.
spec fn is_unmended(stretches: [Stretch], count: Int) -> Bool {
  0 <= count <= stretches.size and any broke in 0..count {
    stretches[broke].verdict.is_breakdown
      and every later in broke + 1..count { stretches[later].verdict.category.role != :working }
  }
}

// A failure belongs to the span in which it began.
pub fn Failures.count(self, span: Span) -> Int { @starts.count(start => span.has(start)) }

// Wherever a shift or a month ends, no failure is counted on both sides, and none is lost.
pub proof fn counted_once(failures: Failures, start: Minute, change: Minute, end: Minute) {
  require start <= change <= end
  claim failures.count(Span { start, end: change }) + failures.count(Span { start: change, end })
    == failures.count(Span { start, end })
}

// The count is the one that the rules give, going by the truck's records.
pub proof fn counted_rightly(failures: Failures, timeline: Timeline, history: History, span: Span) {
  require failures.are_those_of(timeline), history.is_from_one_tree()
  require every stretch in timeline.stretches {
    timelines.is_judged_fairly(stretch, history.records, history.unrecorded)
  }

  claim failures.count(span) == history.failures(span.start, span.end)

  verdicts_agree(timeline.stretches, history)
  found_so_far(timeline.stretches, history, span, timeline.stretches.size)
}
