// Why following a job through stretches finds the same handovers as the rules do, minute by minute.
part of handovers

// The job is as all of the truck's records leave it at `now`.
pub spec fn Job.follows(self, all: [Record], now: Int) -> Bool {
  countdowns.needs(:beneath_waits, all, now, @countdown.work_needed)
    and @quiet_since <= now
    and (every minute in @quiet_since..now { not rules.has_own_record(all, minute) })
    and if @countdown.work_needed > 0 { rules.has_own_record(all, @quiet_since - 1) }
}

spec fn needed_after(needed: Int, minutes: Int, records: [Record]) -> Int {
  is_work = rules.is_work(:beneath_waits, records)
  countdowns.needed_after(needed, minutes, rules.is_breakdown(records), is_work)
}

pub spec fn Job.comes_after(self, before: Job, span: Span, records: [Record]) -> Bool {
  is_heard = any record in records { not rules.is_mines_wait(record.category.role) }
  @countdown.work_needed
      == needed_after(before.countdown.work_needed, span.end - span.start, records)
    and @quiet_since == if is_heard { span.end } else { before.quiet_since }
}

// This is what to say of a gap that ends at `end`, which has the records `next`.
pub spec fn Job.is_answer(
  self,
  answer: Verdict?,
  end: Int,
  next: [Record],
  unrecorded: Leaf,
) -> Bool {
  is_in_time = @countdown.work_needed != 0 and end <= @quiet_since + max_handover_minutes
  if answer is some(verdict) {
    is_in_time and rules.is_fair_handover(verdict, next, unrecorded)
  } else {
    if rules.has_distinct_ranks(next) { not (is_in_time and rules.is_taken_up(next)) }
  }
}

proof fn through_span(all: [Record], active: [Record], start: Int, end: Int, needed: Int) {
  require spans.earliest <= start < end, countdowns.needs(:beneath_waits, all, start, needed)
  require every minute in start..end { rules.are_alike(active, rules.written_at(all, minute)) }
  claim countdowns.needs(:beneath_waits, all, end, needed_after(needed, end - start, active))

  spec is_breakdown = rules.is_breakdown(active)
  spec is_work = rules.is_work(:beneath_waits, active)
  prove every minute in start..end {
    written = rules.written_at(all, minute)
    rules.is_breakdown(written) == is_breakdown
      and rules.is_work(:beneath_waits, written) == is_work
  } by {
    rules.alike_count_alike(active, rules.written_at(all, minute))
  }

  countdowns.through_span(:beneath_waits, all, start, end, is_breakdown, is_work, needed)
}

pub proof fn keeps_following(before: Job, after: Job, all: [Record], active: [Record], span: Span) {
  require span.start < span.end
  require every minute in span.start..span.end {
    rules.are_alike(active, rules.written_at(all, minute))
  }

  claim if before.follows(all, span.start) and after.comes_after(before, span, active) {
    after.follows(all, span.end)
  }

  if before.follows(all, span.start) {
    through_span(all, active, span.start, span.end, before.countdown.work_needed)
  }
}

// `upcoming` has just the records that are left after a gap, which `span` is a part of.
pub spec fn is_gap_before(span: Span, upcoming: [Record], all: [Record]) -> Bool {
  (every record in upcoming { all.has(record) and span.end <= record.span.start })
    and every record in all { upcoming.has(record) or record.span.end <= span.start }
}

proof fn gap_ends_at(upcoming: [Record], end: Int) {
  require spans.earliest <= end, rules.written_at(upcoming, end).size > 0
  require every record in upcoming {
    record.span.start == record.span.end or end <= record.span.start
  }

  claim rules.next_recorded(upcoming, spans.earliest) == end
}

proof fn gap_ends_alike(span: Span, upcoming: [Record], all: [Record], minute: Int) {
  require is_gap_before(span, upcoming, all), span.has(minute)

  spec end = rules.next_recorded(upcoming, spans.earliest)
  claim minute < end and rules.next_recorded(all, minute) == end
  claim rules.are_alike(rules.written_at(upcoming, end), rules.written_at(all, end))
  claim every earlier in span.start..=minute { rules.written_at(all, earlier).size == 0 }

  spec other_end = rules.next_recorded(all, minute)
  prove rules.are_alike(rules.written_at(upcoming, other_end), rules.written_at(all, other_end))
  prove span.end <= end
  prove rules.are_alike(rules.written_at(upcoming, end), rules.written_at(all, end))
}

proof fn handover_in_gap(job: Job, all: [Record], start: Int, minute: Int) {
  require spans.earliest <= start <= minute, job.follows(all, start)
  require every earlier in start..=minute { rules.written_at(all, earlier).size == 0 }

  spec end = rules.next_recorded(all, minute)

  require minute < end, rules.carried_at(all, minute).size == 0

  claim rules.is_handover(all, minute)
    == (job.countdown.work_needed != 0
      and end <= job.quiet_since + max_handover_minutes
      and rules.is_taken_up(rules.written_at(all, end)))

  if start < minute {
    through_span(all, [], start, minute, job.countdown.work_needed)
  }
}

proof fn answer_ignores_order(
  job: Job,
  answer: Verdict?,
  end: Int,
  one: [Record],
  other: [Record],
  unrecorded: Leaf,
) {
  require rules.are_alike(one, other), job.is_answer(answer, end, one, unrecorded)
  claim job.is_answer(answer, end, other, unrecorded)
}

// The job's answer is the rules' for each minute of the gap.
pub proof fn gap_is_judged_rightly(
  job: Job,
  answer: Verdict?,
  span: Span,
  upcoming: [Record],
  all: [Record],
  minute: Int,
  unrecorded: Leaf,
) {
  spec end = rules.next_recorded(upcoming, spans.earliest)

  require is_gap_before(span, upcoming, all), span.has(minute)
  require rules.carried_at(all, minute).size == 0
  require job.is_answer(answer, end, rules.written_at(upcoming, end), unrecorded)
  require if rules.has_distinct_ranks(all) { job.follows(all, span.start) }

  claim if answer is some(verdict) {
    rules.is_right_at(verdict, all, minute, unrecorded)
  } else {
    if rules.has_distinct_ranks(all) { not rules.is_handover(all, minute) }
  }

  gap_ends_alike(span, upcoming, all, minute)
  answer_ignores_order(
    job,
    answer,
    end,
    rules.written_at(upcoming, end),
    rules.written_at(all, end),
    unrecorded,
  )
  if rules.has_distinct_ranks(all) { handover_in_gap(job, all, span.start, minute) }
}
