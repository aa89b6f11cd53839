// Why keeping the waits that have just closed finds the same gaps as the rules do, minute by
// minute.
part of waits

// `active` has just the records that cover all of `span`, and `upcoming` just those that follow it.
// The rest are over before it.
pub spec fn is_between(span: Span, active: [Record], upcoming: [Record], all: [Record]) -> Bool {
  span.start < span.end
    and (every record in active {
      all.has(record) and record.span.start <= span.start and span.end <= record.span.end
    })
    and (every record in upcoming { all.has(record) and span.end <= record.span.start })
    and every record in all {
      active.has(record) or upcoming.has(record) or record.span.end <= span.start
    }
}

spec fn closes(record: Record, closing: Closing) -> Bool {
  record.category.role == :mine_wait
    and record.category == closing.category
    and record.span.start < record.span.end
    and record.span.end == closing.at
}

// These are the waits that closed less than an hour before `now`, with nothing to stop them since.
pub spec fn Waits.follows(self, all: [Record], now: Int) -> Bool {
  every closing: Closing {
    @closings.has(closing)
      == (now - 60 < closing.at <= now
        and rules.is_clear(all, closing.at, now)
        and any record in all { closes(record, closing) })
  }
}

spec fn is_stopped(records: [Record]) -> Bool {
  any record in records { rules.stops_a_wait(record) }
}

pub spec fn Waits.comes_after(self, before: Waits, span: Span, records: [Record]) -> Bool {
  every closing: Closing {
    @closings.has(closing)
      == (is_kept(closing, before, span, records) or is_new(closing, span, records))
  }
}

spec fn is_kept(closing: Closing, before: Waits, span: Span, records: [Record]) -> Bool {
  before.closings.has(closing) and not is_stopped(records) and span.end - closing.at < 60
}

spec fn is_new(closing: Closing, span: Span, records: [Record]) -> Bool {
  closing.at == span.end and closing.category.role == :mine_wait and any record in records {
    record.category == closing.category and record.span.end == span.end
  }
}

spec fn Waits.expects(self, next: Record, active: [Record], upcoming: [Record]) -> Bool {
  next.span.start < next.span.end
    and not is_stopped(active)
    and (any closing in @closings {
      closing.category == next.category and next.span.start - closing.at <= 60
    })
    and every record in upcoming {
      if rules.stops_a_wait(record) and record.span.start < record.span.end {
        next.span.start <= record.span.start
      }
    }
}

pub spec fn Waits.is_answer(
  self,
  answer: [Record],
  now: Int,
  active: [Record],
  upcoming: [Record],
) -> Bool {
  (every next in answer { upcoming.has(next) and @expects(next, active, upcoming) })
    and every next in upcoming {
      if next.span.start <= now + 60 and @expects(next, active, upcoming) { answer.has(next) }
    }
}

pub proof fn keeps_following(
  before: Waits,
  after: Waits,
  span: Span,
  active: [Record],
  upcoming: [Record],
  all: [Record],
) {
  require is_between(span, active, upcoming, all)
  require before.follows(all, span.start), after.comes_after(before, span, active)
  claim after.follows(all, span.end)
}

proof fn expects_rightly(
  waits: Waits,
  next: Record,
  span: Span,
  active: [Record],
  upcoming: [Record],
  all: [Record],
  minute: Int,
) {
  require is_between(span, active, upcoming, all), span.has(minute)
  require waits.follows(all, span.start), all.has(next)
  claim rules.is_carried_to(next, all, minute)
    == (upcoming.has(next) and waits.expects(next, active, upcoming))
  claim if rules.is_carried_to(next, all, minute) { next.span.start <= span.start + 60 }

  prove every last in all {
    if rules.is_in_carried_gap(last, next, all, minute) {
      waits.closings.has(Closing { category: last.category, at: last.span.end })
    }
  }
}

// The answer is the rules' for each minute of the span.
pub proof fn finds_the_carried(
  waits: Waits,
  answer: [Record],
  span: Span,
  active: [Record],
  upcoming: [Record],
  all: [Record],
  minute: Int,
) {
  require is_between(span, active, upcoming, all), span.has(minute)
  require waits.follows(all, span.start), waits.is_answer(answer, span.start, active, upcoming)
  claim rules.are_alike(answer, rules.carried_at(all, minute))

  prove every next in all { answer.has(next) == rules.is_carried_to(next, all, minute) } by {
    expects_rightly(waits, next, span, active, upcoming, all, minute)
  }
}

// Nor does the order of the two lists matter to a minute that isn't a handover.
pub proof fn is_judged_rightly(
  verdict: Verdict,
  active: [Record],
  answer: [Record],
  all: [Record],
  minute: Int,
  unrecorded: Leaf,
) {
  require rules.are_alike(active, rules.written_at(all, minute))
  require rules.are_alike(answer, rules.carried_at(all, minute))
  require rules.is_fair(verdict, active + answer, unrecorded)
  require verdict.is_carried == rules.is_carried(verdict.category, active, answer)
  require if active.size + answer.size == 0 and rules.has_distinct_ranks(all) {
    not rules.is_handover(all, minute)
  }

  claim rules.is_right_at(verdict, all, minute, unrecorded)

  rules.order_is_ignored(verdict, active + answer, rules.in_force_at(all, minute), unrecorded)
}
