// Finds the handovers: short gaps in a truck's records, in the middle of a repair.
part proofs/handovers

import ./categories { Leaf }
import ./countdowns { Countdown }
import ./rules
import ./spans { Minute, Span }
import ./verdicts { Record, Verdict }

const max_handover_minutes = 60

// How a truck's repair stands, after its history so far. This looks beneath the mine's waits. If
// they could shorten a gap or keep a breakdown under way, logging one could cost the contractor.
pub type Job {
  countdown: Countdown,
  quiet_since: Minute,  // when the truck last had a record
}

pub fn Job.new() -> Job { Job { countdown: Countdown(), quiet_since: spans.earliest } }

// Moves on through `span`, each minute of which has just these records.
pub fn Job.advance(edit self, span: Span, records: [Record], is_breakdown: Bool) {
  claim if rules.has_distinct_ranks(records) and is_breakdown == rules.is_breakdown(records) {
    @comes_after(old self, span, records)
  }

  leader = verdicts.best(records, role => not role.is_waiting_on_mine()) else return
  @quiet_since = span.end

  is_work_beneath_waits = leader.category.role == :working
  @countdown.advance(span, is_breakdown, is_work_beneath_waits)
}

// Judges a gap that ends with the first of `upcoming` that has any minutes, or returns none if it
// isn't a handover. They're in the order of their starts.
pub fn Job.handover(self, upcoming: [Record], unrecorded: Leaf) -> Verdict? {
  proved require upcoming.sorted((a, b) => a.span.start < b.span.start)

  spec resumes = rules.next_recorded(upcoming, spans.earliest)
  claim @is_answer(result, resumes, rules.written_at(upcoming, resumes), unrecorded)

  if @countdown.is_mended() { return none }

  deadline = @quiet_since + max_handover_minutes
  in_time = upcoming[..upcoming.partition_point(record => record.span.start <= deadline)]
  end = (try in_time.first_where(record => record.span.minutes() > 0)).span.start
  next = in_time.filter(record => record.span.has(end))
  prove end == resumes by { gap_ends_at(upcoming, end) }
  prove rules.are_alike(next, rules.written_at(upcoming, end))

  leader = try verdicts.best(next, _ => true)
  if leader.category.role is not :repair | :contractor_wait { return none }

  // Only written records say when a breakdown begins and ends, so that no failure changes.
  Verdict {
    category: leader.category,
    downtime: :contractor,
    is_breakdown: false,
    evidence: verdicts.judge(next, unrecorded).evidence,
    is_handover: true,
  }
}
