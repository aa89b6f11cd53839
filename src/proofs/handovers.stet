// Why following a job through stretches finds the same handovers as the rules do, minute by minute.
part of handovers

pub spec fn are_alike(one: [Record], other: [Record]) -> Bool {
  (every record in one { other.has(record) }) and every record in other { one.has(record) }
}

// The job is as all of the truck's records leave it at `now`.
pub spec fn Job.follows(self, all: [Record], now: Int) -> Bool {
  needs(all, now, @work_needed)
    and @quiet_since <= now
    and (every minute in @quiet_since..now { not rules.has_own_record(all, minute) })
    and if @work_needed > 0 { rules.has_own_record(all, @quiet_since - 1) }
}

// Without the mine's waits, it would take exactly `needed` more minutes of work to end every
// breakdown.
spec fn needs(all: [Record], now: Int, needed: Int) -> Bool {
  0 <= needed <= minutes_to_mend
    and (every broke in spans.earliest..now {
      if rules.is_breakdown(rules.written_at(all, broke)) {
        rules.minutes_sent_to_work(all, broke + 1, now) + needed >= minutes_to_mend
      }
    })
    and if needed > 0 {
      any broke in spans.earliest..now {
        rules.is_breakdown(rules.written_at(all, broke))
          and rules.minutes_sent_to_work(all, broke + 1, now) + needed == minutes_to_mend
      }
    }
}

spec fn needed_after(needed: Int, minutes: Int, records: [Record]) -> Int {
  if rules.is_breakdown(records) { return minutes_to_mend }
  if rules.is_sent_to_work(records) { max(needed - minutes, 0) } else { needed }
}

pub spec fn Job.comes_after(self, before: Job, span: Span, records: [Record]) -> Bool {
  is_heard = any record in records { not rules.is_mines_wait(record.category.role) }
  @work_needed == needed_after(before.work_needed, span.end - span.start, records)
    and @quiet_since == if is_heard { span.end } else { before.quiet_since }
}

// This is what to say of a gap that ends at `end`, which has the records `next`.
pub spec fn Job.is_answer(
  self,
  answer: Verdict?,
  end: Int,
  next: [Record],
  unrecorded: Leaf,
) -> Bool {
  is_in_time = @work_needed != 0 and end <= @quiet_since + max_handover_minutes
  if answer is some(verdict) {
    is_in_time and rules.is_fair_handover(verdict, next, unrecorded)
  } else {
    if rules.has_distinct_ranks(next) { not (is_in_time and rules.is_taken_up(next)) }
  }
}

proof fn through_minute(all: [Record], minute: Int, needed: Int) {
  require spans.earliest <= minute, needs(all, minute, needed)
  claim rules.is_under_way(all, minute) == (needed > 0)
  claim needs(all, minute + 1, needed_after(needed, 1, rules.written_at(all, minute)))
}

pub proof fn alike_count_alike(one: [Record], other: [Record]) {
  require are_alike(one, other)
  claim rules.is_breakdown(one) == rules.is_breakdown(other)
  claim rules.is_sent_to_work(one) == rules.is_sent_to_work(other)
}

proof fn through_span(all: [Record], active: [Record], start: Int, end: Int, needed: Int) {
  require spans.earliest <= start < end, needs(all, start, needed)
  require every minute in start..end { are_alike(active, rules.written_at(all, minute)) }
  decreases end - start
  claim needs(all, end, needed_after(needed, end - start, active))

  through_minute(all, start, needed)
  alike_count_alike(active, rules.written_at(all, start))
  if start + 1 < end {
    through_span(all, active, start + 1, end, needed_after(needed, 1, active))
  }
}

pub proof fn keeps_following(before: Job, after: Job, all: [Record], active: [Record], span: Span) {
  require span.start < span.end
  require every minute in span.start..span.end { are_alike(active, rules.written_at(all, minute)) }
  claim if before.follows(all, span.start) and after.comes_after(before, span, active) {
    after.follows(all, span.end)
  }

  if before.follows(all, span.start) {
    through_span(all, active, span.start, span.end, before.work_needed)
  }
}

// `upcoming` has just the records that are left after a gap, which `span` is a part of.
pub spec fn is_gap_before(span: Span, upcoming: [Record], all: [Record]) -> Bool {
  (every record in upcoming { all.has(record) and span.end <= record.span.start })
    and every record in all { upcoming.has(record) or record.span.end <= span.start }
}

proof fn gap_ends_at(upcoming: [Record], end: Int) {
  require spans.earliest <= end, rules.written_at(upcoming, end).size > 0
  require every record in upcoming {
    record.span.start == record.span.end or end <= record.span.start
  }

  claim rules.next_recorded(upcoming, spans.earliest) == end
}

proof fn gap_ends_alike(span: Span, upcoming: [Record], all: [Record], minute: Int) {
  require is_gap_before(span, upcoming, all), span.has(minute)

  spec end = rules.next_recorded(upcoming, spans.earliest)
  claim minute < end and rules.next_recorded(all, minute) == end
  claim are_alike(rules.written_at(upcoming, end), rules.written_at(all, end))
  claim every earlier in span.start..=minute { rules.written_at(all, earlier).size == 0 }

  spec other_end = rules.next_recorded(all, minute)
  prove are_alike(rules.written_at(upcoming, other_end), rules.written_at(all, other_end))
  prove span.end <= end
  prove are_alike(rules.written_at(upcoming, end), rules.written_at(all, end))
}

proof fn handover_in_gap(job: Job, all: [Record], start: Int, minute: Int) {
  require spans.earliest <= start <= minute, job.follows(all, start)
  require every earlier in start..=minute { rules.written_at(all, earlier).size == 0 }

  spec end = rules.next_recorded(all, minute)

  require minute < end, rules.carried_at(all, minute).size == 0

  claim rules.is_handover(all, minute)
    == (job.work_needed != 0
      and end <= job.quiet_since + max_handover_minutes
      and rules.is_taken_up(rules.written_at(all, end)))

  if start < minute { through_span(all, [], start, minute, job.work_needed) }
}

proof fn answer_ignores_order(
  job: Job,
  answer: Verdict?,
  end: Int,
  one: [Record],
  other: [Record],
  unrecorded: Leaf,
) {
  require are_alike(one, other), job.is_answer(answer, end, one, unrecorded)
  claim job.is_answer(answer, end, other, unrecorded)
}

// The job's answer is the rules' for each minute of the gap.
pub proof fn gap_is_judged_rightly(
  job: Job,
  answer: Verdict?,
  span: Span,
  upcoming: [Record],
  all: [Record],
  minute: Int,
  unrecorded: Leaf,
) {
  spec end = rules.next_recorded(upcoming, spans.earliest)

  require is_gap_before(span, upcoming, all), span.has(minute)
  require rules.carried_at(all, minute).size == 0
  require job.is_answer(answer, end, rules.written_at(upcoming, end), unrecorded)
  require if rules.has_distinct_ranks(all) { job.follows(all, span.start) }

  claim if answer is some(verdict) {
    rules.is_right_at(verdict, all, minute, unrecorded)
  } else {
    if rules.has_distinct_ranks(all) { not rules.is_handover(all, minute) }
  }

  gap_ends_alike(span, upcoming, all, minute)
  answer_ignores_order(
    job,
    answer,
    end,
    rules.written_at(upcoming, end),
    rules.written_at(all, end),
    unrecorded,
  )
  if rules.has_distinct_ranks(all) { handover_in_gap(job, all, span.start, minute) }
}
