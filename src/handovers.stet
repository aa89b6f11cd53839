// Finds the handovers: short gaps in a truck's records, in the middle of a repair.
part proofs/handovers

import ./categories { Leaf }
import ./countdowns { Countdown }
import ./rules
import ./spans { Minute, Span }
import ./verdicts { Record, Verdict }
import ./windows { Window }

const max_handover_minutes = 60

// How a truck's repair stands, after its history so far. Unlike the count of failures, this looks
// beneath the mine's waits. If they could shorten a gap or keep a breakdown unmended, logging one
// could cost the contractor.
pub type Job {
  countdown: Countdown,
  quiet_since: Minute,  // when the truck last had a record, other than a wait for the mine
}

pub fn Job.new() -> Job { Job { countdown: Countdown(), quiet_since: spans.earliest } }

pub fn Job.advance(edit self, window: Window, is_breakdown: Bool) {
  proved require window.span.start < window.span.end
  proved require @follows(window.truck_records, window.span.start)
  proved require if rules.has_distinct_ranks(window.truck_records) {
    is_breakdown == rules.is_breakdown(window.active)
  }

  claim @follows(window.truck_records, window.span.end) by {
    keeps_following(old self, self, window)
  }

  leader = verdicts.best(window.active, role => not role.is_waiting_on_mine()) else return
  @quiet_since = window.span.end

  is_work_beneath_waits = leader.category.role == :working
  @countdown.advance(window.span, is_breakdown, is_work_beneath_waits)
}

// Judges a window that has no record or carried wait, or returns none if it isn't in a handover.
// Its gap ends with the first upcoming record that has any minutes.
pub fn Job.handover(self, window: Window, unrecorded: Leaf) -> Verdict? {
  proved require window.active.size == 0, @follows(window.truck_records, window.span.start)
  proved require every minute in window.span.start..window.span.end {
    rules.carried_at(window.truck_records, minute).size == 0
  }

  spec resumes = rules.next_recorded(window.upcoming, spans.earliest)
  claim @is_answer(result, resumes, rules.written_at(window.upcoming, resumes), unrecorded)
  claim every minute in window.span.start..window.span.end {
    is_right_answer(result, window.truck_records, minute, unrecorded)
  } by {
    gap_is_judged_rightly(self, result, window, minute, unrecorded)
  }

  if @countdown.is_mended() { return none }

  upcoming = window.upcoming
  deadline = @quiet_since + max_handover_minutes
  in_time = upcoming[..upcoming.partition_point(record => record.span.start <= deadline)]
  end = (try in_time.first_where(record => record.span.minutes() > 0)).span.start
  next = in_time.filter(record => record.span.has(end))
  prove end == resumes
  prove rules.are_alike(next, rules.written_at(upcoming, end))

  leader = try verdicts.best(next, _ => true)
  if leader.category.role is not :repair | :contractor_wait { return none }

  // Only written records say when a breakdown begins and ends, so that no failure changes.
  Verdict {
    category: leader.category,
    downtime: :contractor,
    is_breakdown: false,
    evidence: verdicts.judge(next, unrecorded).evidence,
    is_handover: true,
  }
}
