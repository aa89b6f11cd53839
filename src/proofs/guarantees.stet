// The steps from one minute to a whole fleet.
part of guarantees

proof fn minute_gains_waits(history: History, longer: History, minute: Int) {
  require only_adds_waits(longer, history)
  claim every record in history.at(minute) { longer.at(minute).has(record) }
  claim every record in longer.at(minute) {
    history.at(minute).has(record) or rules.is_mines_wait(record.category.role)
  }
}

// No added wait stops another from being carried over a gap.
proof fn gaps_gain_waits(history: History, longer: History, minute: Int) {
  require only_adds_waits(longer, history)
  claim every record in history.in_force_at(minute) { longer.in_force_at(minute).has(record) }
  claim every record in longer.in_force_at(minute) {
    history.in_force_at(minute).has(record) or rules.is_mines_wait(record.category.role)
  }

  claim if history.in_force_at(minute).size > 0 { longer.in_force_at(minute).size > 0 }

  minute_gains_waits(history, longer, minute)
  prove every next in history.records {
    if rules.is_carried_to(next, history.records, minute) {
      rules.is_carried_to(next, longer.records, minute)
    }
  }
}

proof fn minute_is_no_worse(history: History, longer: History, minute: Int) {
  require only_adds_waits(longer, history)
  claim if rules.is_charged(longer.in_force_at(minute)) {
    rules.is_charged(history.in_force_at(minute))
  }

  claim if longer.is_working_at(minute) { history.is_working_at(minute) }
  claim longer.is_breakdown_at(minute) == history.is_breakdown_at(minute)

  gaps_gain_waits(history, longer, minute)
  minute_gains_waits(history, longer, minute)
}

proof fn waits_are_looked_beneath(history: History, longer: History, minute: Int) {
  require only_adds_waits(longer, history)
  claim rules.is_work(:beneath_waits, longer.at(minute))
    == rules.is_work(:beneath_waits, history.at(minute))
  claim rules.has_own_record(longer.records, minute)
    == rules.has_own_record(history.records, minute)
  claim if rules.is_taken_up(longer.at(minute)) { rules.is_taken_up(history.at(minute)) }
  claim if history.at(minute).size > 0 { longer.at(minute).size > 0 }

  minute_gains_waits(history, longer, minute)
}

proof fn mends_alike_beneath_waits(history: History, longer: History, minute: Int) {
  require only_adds_waits(longer, history)
  claim rules.is_unmended(:beneath_waits, longer.records, minute)
    == rules.is_unmended(:beneath_waits, history.records, minute)

  prove every earlier in spans.earliest..minute {
    longer.is_breakdown_at(earlier) == history.is_breakdown_at(earlier)
      and rules.is_work(:beneath_waits, longer.at(earlier))
        == rules.is_work(:beneath_waits, history.at(earlier))
  } by {
    minute_is_no_worse(history, longer, earlier)
    waits_are_looked_beneath(history, longer, earlier)
  }

  prove every broke in spans.earliest..minute {
    rules.minutes_worked(:beneath_waits, longer.records, broke + 1, minute)
      == rules.minutes_worked(:beneath_waits, history.records, broke + 1, minute)
  }
}

proof fn waits_make_no_handover(history: History, longer: History, minute: Int) {
  require only_adds_waits(longer, history)
  claim if longer.is_handover_at(minute) { history.is_handover_at(minute) }

  if longer.is_handover_at(minute) {
    spec end = rules.next_recorded(longer.records, minute)
    gaps_gain_waits(history, longer, minute)
    mends_alike_beneath_waits(history, longer, minute)
    waits_are_looked_beneath(history, longer, end)
    waits_are_looked_beneath(history, longer, rules.next_recorded(history.records, minute))
    prove rules.next_recorded(history.records, minute) == end
    prove every last in end - 61..minute {
      rules.has_own_record(longer.records, last) == rules.has_own_record(history.records, last)
    } by {
      waits_are_looked_beneath(history, longer, last)
    }
  }
}

proof fn waits_add_no_failure(history: History, longer: History, minute: Int) {
  require only_adds_waits(longer, history)
  claim if longer.fails_at(minute) { history.fails_at(minute) }

  minute_is_no_worse(history, longer, minute)
  prove every earlier in spans.earliest..minute {
    (if longer.is_working_at(earlier) { history.is_working_at(earlier) })
      and longer.is_breakdown_at(earlier) == history.is_breakdown_at(earlier)
  } by {
    minute_is_no_worse(history, longer, earlier)
  }

  prove every broke in spans.earliest..minute {
    longer.worked(broke + 1, minute) <= history.worked(broke + 1, minute)
  }
}

proof fn truck_is_no_worse(history: History, longer: History, start: Int, end: Int) {
  require only_adds_waits(longer, history)
  claim longer.minutes(:contractor_downtime, start, end)
    <= history.minutes(:contractor_downtime, start, end)
  claim longer.failures(start, end) <= history.failures(start, end)
  claim longer.minutes(:elapsed, start, end) == history.minutes(:elapsed, start, end)

  prove every minute in start..end {
    if longer.adds_to(:contractor_downtime, minute) {
      history.adds_to(:contractor_downtime, minute)
    }
  } by {
    minute_is_no_worse(history, longer, minute)
    waits_make_no_handover(history, longer, minute)
  }

  prove every minute in start..end {
    if longer.fails_at(minute) { history.fails_at(minute) }
  } by {
    waits_add_no_failure(history, longer, minute)
  }
}

proof fn fleet_is_no_worse(trucks: [Truck], held_up: [Truck], span: Span) {
  require held_up.size == trucks.size
  require every at, truck in trucks { only_adds_waits(held_up[at].history, truck.history) }
  decreases trucks.size
  claim minutes_of(:contractor_downtime, held_up, span)
    <= minutes_of(:contractor_downtime, trucks, span)
  claim failures_of(held_up, span) <= failures_of(trucks, span)
  claim minutes_of(:elapsed, held_up, span) == minutes_of(:elapsed, trucks, span)

  if trucks.size > 0 {
    last = trucks.size - 1
    fleet_is_no_worse(trucks[..last], held_up[..last], span)
    truck_is_no_worse(trucks[last].history, held_up[last].history, span.start, span.end)
  }
}

proof fn stays_down(records: [Record], more: [Record]) {
  require rules.has_distinct_ranks(more)
  require rules.is_charged(records), every record in records { more.has(record) }
  require every record in more {
    records.has(record) or rules.is_mines_wait(record.category.role)
  }

  claim rules.is_down(more)

  has_leader(more)
}

proof fn has_leader(records: [Record]) {
  decreases records.size
  claim (every record in records { record.category.role == :mine_stop })
    or any record in records { rules.leads(record.category, records, :all_but_blasts) }

  if records.size > 0 { has_leader(records[..records.size - 1]) }
}

proof fn fails_once(history: History, start: Int, end: Int) {
  require spans.earliest <= start <= end, history.worked(start, end) < 15
  decreases end - start
  claim history.failures(start, end)
    <= Int(any broke in start..end { history.is_breakdown_at(broke) })

  if start < end {
    fails_once(history, start, end - 1)
    prove every broke in start..end - 1 {
      history.worked(broke + 1, end - 1) <= history.worked(start, end - 1)
    }
  }
}

proof fn fails_after_mending(history: History, mended: Int, minute: Int) {
  require spans.earliest <= mended <= minute, not history.is_unmended_at(mended)
  decreases minute - mended
  claim if history.is_breakdown_at(minute) or history.is_unmended_at(minute + 1) {
    any first in mended..=minute { history.fails_at(first) }
  }

  if mended < minute { fails_after_mending(history, mended, minute - 1) }
}

proof fn fleet_joins(trucks: [Truck], first: Span, second: Span, measure: Measure) {
  require first.end == second.start
  decreases trucks.size

  spec both = Span { start: first.start, end: second.end }
  claim failures_of(trucks, first) + failures_of(trucks, second) == failures_of(trucks, both)
  claim minutes_of(measure, trucks, first) + minutes_of(measure, trucks, second)
    == minutes_of(measure, trucks, both)

  if trucks.size > 0 {
    fleet_joins(trucks[..trucks.size - 1], first, second, measure)
  }
}

spec fn charged_in(history: History, month: Period) -> Int {
  history.minutes(:contractor_downtime, month.span.start, month.span.end) - history.excused(month)
}

proof fn service_is_part_of_downtime(history: History, start: Int, end: Int) {
  require history.is_from_one_tree(), start <= end
  decreases end - start
  claim history.minutes(:contractor_downtime, start, end)
    == history.minutes(:service, start, end) + repairs_and_waits(history, start, end)

  if start < end {
    service_is_part_of_downtime(history, start, end - 1)
    charged_minute_is_one_kind(history.in_force_at(end - 1))
  }
}

proof fn charged_minute_is_one_kind(records: [Record]) {
  require rules.has_distinct_ranks(records)
  claim Int(rules.is_led_by_contractor(records))
    == Int(rules.is_led_by(:service, records))
      + Int(rules.is_led_by(:repair, records) or rules.is_led_by(:contractor_wait, records))
}

proof fn downtime_has_elapsed(history: History, start: Int, end: Int) {
  claim history.minutes(:contractor_downtime, start, end) <= history.minutes(:elapsed, start, end)
}

proof fn fleet_is_within_bounds(trucks: [Truck], month: Period) {
  decreases trucks.size

  spec excused = trucks.sum(truck => truck.history.excused(month))
  claim 0 <= excused <= trucks.sum(truck => truck.history.allowance(month))
  claim trucks.sum(truck => repairs_and_waits(truck.history, month.span.start, month.span.end))
    <= minutes_of(:contractor_downtime, trucks, month.span) - excused
  claim minutes_of(:contractor_downtime, trucks, month.span)
    <= minutes_of(:elapsed, trucks, month.span)

  if trucks.last() is some(last) {
    fleet_is_within_bounds(trucks[..trucks.size - 1], month)
    service_is_part_of_downtime(last.history, month.span.start, month.span.end)
    downtime_has_elapsed(last.history, month.span.start, month.span.end)
  }
}

proof fn minute_keeps_its_kind(history: History, longer: History, minute: Int) {
  require only_adds_waits(longer, history)

  spec was = history.in_force_at(minute)
  spec now = longer.in_force_at(minute)
  claim if not rules.is_held_up(now) {
    not rules.is_held_up(was)
      and every role: Role { rules.is_led_by(role, now) == rules.is_led_by(role, was) }
  }

  gaps_gain_waits(history, longer, minute)
}

proof fn neither_kind_grows(history: History, longer: History, start: Int, end: Int) {
  require only_adds_waits(longer, history), start <= end
  decreases end - start
  claim longer.minutes(:service, start, end) <= history.minutes(:service, start, end)
  claim repairs_and_waits(longer, start, end) <= repairs_and_waits(history, start, end)

  if start < end {
    neither_kind_grows(history, longer, start, end - 1)
    minute_keeps_its_kind(history, longer, end - 1)
    waits_make_no_handover(history, longer, end - 1)
  }
}

proof fn month_is_no_worse(history: History, longer: History, month: Period) {
  require only_adds_waits(longer, history), history.is_from_one_tree(), longer.is_from_one_tree()

  spec span = month.span
  claim longer.minutes(:elapsed, span.start, span.end)
    == history.minutes(:elapsed, span.start, span.end)
  claim longer.weighted_target(span) == history.weighted_target(span)
  claim longer.allowance(month) == history.allowance(month)
  claim longer.excused(month) <= history.excused(month)
  claim charged_in(longer, month) <= charged_in(history, month)

  neither_kind_grows(history, longer, span.start, span.end)

  // What's charged is the repairs and waits, and the service beyond the allowance. Neither grows.
  service_is_part_of_downtime(history, span.start, span.end)
  service_is_part_of_downtime(longer, span.start, span.end)
}

proof fn statement_is_no_worse(trucks: [Truck], held_up: [Truck], month: Period) {
  require held_up.size == trucks.size
  require every at, truck in trucks { only_adds_waits(held_up[at].history, truck.history) }
  decreases trucks.size

  spec excused = trucks.sum(truck => truck.history.excused(month))
  spec now_excused = held_up.sum(truck => truck.history.excused(month))
  claim minutes_of(:elapsed, held_up, month.span) == minutes_of(:elapsed, trucks, month.span)
  claim held_up.sum(truck => truck.history.weighted_target(month.span))
    == trucks.sum(truck => truck.history.weighted_target(month.span))
  claim held_up.sum(truck => truck.history.allowance(month))
    == trucks.sum(truck => truck.history.allowance(month))
  claim now_excused <= excused
  claim minutes_of(:contractor_downtime, held_up, month.span) - now_excused
    <= minutes_of(:contractor_downtime, trucks, month.span) - excused

  if trucks.size > 0 {
    last = trucks.size - 1
    statement_is_no_worse(trucks[..last], held_up[..last], month)
    month_is_no_worse(trucks[last].history, held_up[last].history, month)
  }
}

proof fn minutes_agree(one: History, other: History, start: Int, end: Int) {
  require one.contract == other.contract, start <= end
  require every minute in start..end { one.at(minute) == other.at(minute) }
  decreases end - start
  claim one.minutes(:elapsed, start, end) == other.minutes(:elapsed, start, end)
  claim if have_same_waits(one, other, start, end) {
    one.minutes(:service, start, end) == other.minutes(:service, start, end)
  }

  claim if have_same_waits(one, other, start, end) and have_same_handovers(one, other, start, end) {
    one.minutes(:contractor_downtime, start, end) == other.minutes(:contractor_downtime, start, end)
  }

  if start < end {
    minutes_agree(one, other, start, end - 1)
    counts_as_written(one, end - 1)
    counts_as_written(other, end - 1)
  }
}

proof fn counts_as_written(history: History, minute: Int) {
  claim rules.is_held_up(history.in_force_at(minute))
    or history.in_force_at(minute) == history.at(minute)
}

// The mine's waits can only keep a breakdown unmended for longer.
proof fn waits_only_delay_mending(history: History, minute: Int) {
  claim if rules.is_unmended(:beneath_waits, history.records, minute) {
    history.is_unmended_at(minute)
  }

  prove every broke in spans.earliest..minute {
    history.worked(broke + 1, minute)
      <= rules.minutes_worked(:beneath_waits, history.records, broke + 1, minute)
  }
}

proof fn no_waits_mend_alike(bare: History, minute: Int) {
  require every record in bare.records { not rules.is_mines_wait(record.category.role) }
  claim if bare.is_unmended_at(minute) { rules.is_unmended(:beneath_waits, bare.records, minute) }

  prove every earlier in spans.earliest..minute {
    bare.is_working_at(earlier) == rules.is_work(:beneath_waits, bare.at(earlier))
  }

  prove every broke in spans.earliest..minute {
    bare.worked(broke + 1, minute)
      == rules.minutes_worked(:beneath_waits, bare.records, broke + 1, minute)
  }
}

// Where the gap that has this minute begins, if it's no earlier than `limit`.
spec fn gap_start(history: History, minute: Int, limit: Int) -> Int {
  decreases minute - limit
  claim min(limit, minute) <= result <= minute
  claim result <= limit or history.at(result - 1).size > 0
  claim every between in result..minute { history.at(between).size == 0 }

  if minute <= limit or history.at(minute - 1).size > 0 { return minute }
  gap_start(history, minute - 1, limit)
}

proof fn handover_is_in_short_gap(history: History, minute: Int) {
  claim if history.is_handover_at(minute) { is_in_short_gap(history, minute) }

  waits_only_delay_mending(history, minute)
  if history.is_handover_at(minute) {
    spec end = rules.next_recorded(history.records, minute)
    spec start = gap_start(history, minute, end - 61)
    prove end - 60 <= start and history.at(start - 1).size > 0
  }
}

proof fn short_gap_is_handover(history: History, bare: History, minute: Int) {
  require only_adds_waits(history, bare)
  require every record in bare.records { not rules.is_mines_wait(record.category.role) }
  claim if is_in_short_gap(history, minute) and is_in_short_gap(bare, minute) {
    history.is_handover_at(minute) or history.in_force_at(minute).size > 0
  }

  if is_in_short_gap(history, minute) and is_in_short_gap(bare, minute) {
    spec end = rules.next_recorded(history.records, minute)
    no_waits_mend_alike(bare, minute)
    mends_alike_beneath_waits(bare, history, minute)
    waits_are_looked_beneath(bare, history, rules.next_recorded(bare.records, minute))
    prove every last in end - 61..minute {
      if bare.at(last).size > 0 { rules.has_own_record(history.records, last) }
    } by {
      waits_are_looked_beneath(bare, history, last)
    }
  }
}

proof fn gap_is_clear(history: History, gap: Span) {
  require every minute in gap.start..gap.end {
    every record in history.at(minute) { not rules.stops_a_wait(record) }
  }

  claim rules.is_clear(history.records, gap.start, gap.end)

  prove every record in history.records {
    first = max(record.span.start, gap.start)
    if first < min(record.span.end, gap.end) { history.at(first).has(record) }
  }
}
