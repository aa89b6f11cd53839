// Why following a job through windows finds the same handovers as the rules do, minute by minute.
part of handovers

// The job is as the truck's records leave it at `now`. If two categories share a rank, the rules
// don't say how that is.
pub spec fn Job.follows(self, truck_records: [Record], now: Int) -> Bool {
  if not rules.has_distinct_ranks(truck_records) { return true }
  countdowns.needs(:beneath_waits, truck_records, now, @countdown.work_needed)
    and @quiet_since <= now
    and (every minute in @quiet_since..now { not rules.has_own_record(truck_records, minute) })
    and if @countdown.work_needed > 0 { rules.has_own_record(truck_records, @quiet_since - 1) }
}

spec fn needed_after(needed: Int, minutes: Int, records: [Record]) -> Int {
  is_work = rules.is_work(:beneath_waits, records)
  countdowns.needed_after(needed, minutes, rules.is_breakdown(records), is_work)
}

spec fn Job.comes_after(self, before: Job, span: Span, records: [Record]) -> Bool {
  is_heard = any record in records { not rules.is_mines_wait(record.category.role) }
  @countdown.work_needed
      == needed_after(before.countdown.work_needed, span.end - span.start, records)
    and @quiet_since == if is_heard { span.end } else { before.quiet_since }
}

// This is what to say of a gap that ends at `end`, which has the records `next`.
pub spec fn Job.is_answer(
  self,
  answer: Verdict?,
  end: Int,
  next: [Record],
  unrecorded: Leaf,
) -> Bool {
  is_in_time = @countdown.work_needed != 0 and end <= @quiet_since + max_handover_minutes
  if answer is some(verdict) {
    is_in_time and rules.is_fair_handover(verdict, next, unrecorded)
  } else {
    if rules.has_distinct_ranks(next) { not (is_in_time and rules.is_taken_up(next)) }
  }
}

proof fn through_span(
  truck_records: [Record],
  active: [Record],
  start: Int,
  end: Int,
  needed: Int,
) {
  require spans.earliest <= start < end,
    countdowns.needs(:beneath_waits, truck_records, start, needed)
  require every minute in start..end {
    rules.are_alike(active, rules.written_at(truck_records, minute))
  }

  claim countdowns.needs(
    :beneath_waits,
    truck_records,
    end,
    needed_after(needed, end - start, active),
  )

  spec is_breakdown = rules.is_breakdown(active)
  spec is_work = rules.is_work(:beneath_waits, active)
  prove every minute in start..end {
    written = rules.written_at(truck_records, minute)
    rules.is_breakdown(written) == is_breakdown
      and rules.is_work(:beneath_waits, written) == is_work
  } by {
    rules.alike_count_alike(active, rules.written_at(truck_records, minute))
  }

  countdowns.through_span(:beneath_waits, truck_records, start, end, is_breakdown, is_work, needed)
}

proof fn keeps_following(before: Job, after: Job, window: Window) {
  spec truck_records = window.truck_records
  spec span = window.span

  require span.start < span.end, before.follows(truck_records, span.start)
  require if rules.has_distinct_ranks(truck_records) {
    after.comes_after(before, span, window.active)
  }

  claim after.follows(truck_records, span.end)

  if rules.has_distinct_ranks(truck_records) {
    through_span(truck_records, window.active, span.start, span.end, before.countdown.work_needed)
  }
}

proof fn gap_ends_alike(window: Window, minute: Int) {
  require window.active.size == 0, window.span.has(minute)

  spec truck_records = window.truck_records
  spec upcoming = window.upcoming
  spec end = rules.next_recorded(upcoming, spans.earliest)
  claim minute < end and rules.next_recorded(truck_records, minute) == end
  claim rules.are_alike(rules.written_at(upcoming, end), rules.written_at(truck_records, end))
  claim every earlier in window.span.start..=minute {
    rules.written_at(truck_records, earlier).size == 0
  }

  spec other_end = rules.next_recorded(truck_records, minute)
  prove rules.are_alike(
    rules.written_at(upcoming, other_end),
    rules.written_at(truck_records, other_end),
  )
  prove window.span.end <= end
  prove rules.are_alike(rules.written_at(upcoming, end), rules.written_at(truck_records, end))
}

proof fn handover_in_gap(job: Job, truck_records: [Record], start: Int, minute: Int) {
  require spans.earliest <= start <= minute
  require rules.has_distinct_ranks(truck_records), job.follows(truck_records, start)
  require every earlier in start..=minute { rules.written_at(truck_records, earlier).size == 0 }

  spec end = rules.next_recorded(truck_records, minute)

  require minute < end, rules.carried_at(truck_records, minute).size == 0

  claim rules.is_handover(truck_records, minute)
    == (job.countdown.work_needed != 0
      and end <= job.quiet_since + max_handover_minutes
      and rules.is_taken_up(rules.written_at(truck_records, end)))

  if start < minute {
    through_span(truck_records, [], start, minute, job.countdown.work_needed)
  }
}

proof fn answer_ignores_order(
  job: Job,
  answer: Verdict?,
  end: Int,
  one: [Record],
  other: [Record],
  unrecorded: Leaf,
) {
  require rules.are_alike(one, other), job.is_answer(answer, end, one, unrecorded)
  claim job.is_answer(answer, end, other, unrecorded)
}

// The answer is the minute's handover, or none if it isn't in one.
pub spec fn is_right_answer(
  answer: Verdict?,
  truck_records: [Record],
  minute: Int,
  unrecorded: Leaf,
) -> Bool {
  if answer is some(verdict) {
    rules.is_right_at(verdict, truck_records, minute, unrecorded)
  } else {
    if rules.has_distinct_ranks(truck_records) { not rules.is_handover(truck_records, minute) }
  }
}

proof fn gap_is_judged_rightly(
  job: Job,
  answer: Verdict?,
  window: Window,
  minute: Int,
  unrecorded: Leaf,
) {
  spec truck_records = window.truck_records
  spec end = rules.next_recorded(window.upcoming, spans.earliest)
  spec next = rules.written_at(window.upcoming, end)

  require window.active.size == 0, window.span.has(minute)
  require job.follows(truck_records, window.span.start),
    job.is_answer(answer, end, next, unrecorded)

  require rules.carried_at(truck_records, minute).size == 0

  claim is_right_answer(answer, truck_records, minute, unrecorded)

  gap_ends_alike(window, minute)
  answer_ignores_order(job, answer, end, next, rules.written_at(truck_records, end), unrecorded)
  if rules.has_distinct_ranks(truck_records) {
    handover_in_gap(job, truck_records, window.span.start, minute)
  }
}
