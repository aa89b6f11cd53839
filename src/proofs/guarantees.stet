// The steps from one minute to a whole fleet.
part of guarantees

proof fn minute_gains_waits(history: History, longer: History, minute: Int) {
  require only_adds_waits(longer, history)
  claim every record in history.at(minute) { longer.at(minute).has(record) }
  claim every record in longer.at(minute) {
    history.at(minute).has(record) or rules.is_mines_wait(record.category.role)
  }
}

proof fn minute_is_no_worse(history: History, longer: History, minute: Int) {
  require only_adds_waits(longer, history)
  claim if rules.is_charged(longer.at(minute)) { rules.is_charged(history.at(minute)) }
  claim if longer.is_working_at(minute) { history.is_working_at(minute) }
  claim longer.is_breakdown_at(minute) == history.is_breakdown_at(minute)

  minute_gains_waits(history, longer, minute)
}

proof fn truck_is_no_worse(history: History, longer: History, start: Int, end: Int) {
  require only_adds_waits(longer, history)
  claim longer.minutes(:contractor_downtime, start, end)
    <= history.minutes(:contractor_downtime, start, end)
  claim longer.failures(start, end) <= history.failures(start, end)

  prove every minute in min(spans.earliest, start)..end {
    (if rules.is_charged(longer.at(minute)) { rules.is_charged(history.at(minute)) })
      and (if longer.is_working_at(minute) { history.is_working_at(minute) })
      and longer.is_breakdown_at(minute) == history.is_breakdown_at(minute)
  } by {
    minute_is_no_worse(history, longer, minute)
  }

  prove every minute in start..end {
    if longer.fails_at(minute) { history.fails_at(minute) }
  }
}

proof fn fleet_is_no_worse(trucks: [Truck], held_up: [Truck], span: Span) {
  require held_up.size == trucks.size
  require every at, truck in trucks { only_adds_waits(held_up[at].history, truck.history) }
  decreases trucks.size
  claim minutes_of(:contractor_downtime, held_up, span)
    <= minutes_of(:contractor_downtime, trucks, span)
  claim failures_of(held_up, span) <= failures_of(trucks, span)

  if trucks.size > 0 {
    last = trucks.size - 1
    fleet_is_no_worse(trucks[..last], held_up[..last], span)
    truck_is_no_worse(trucks[last].history, held_up[last].history, span.start, span.end)
  }
}

proof fn stays_down(records: [Record], more: [Record]) {
  require rules.has_distinct_ranks(more)
  require rules.is_charged(records), every record in records { more.has(record) }
  require every record in more {
    records.has(record) or rules.is_mines_wait(record.category.role)
  }

  claim rules.is_down(more)

  has_leader(more)
}

proof fn has_leader(records: [Record]) {
  decreases records.size
  claim (every record in records { record.category.role == :mine_stop })
    or any record in records { rules.leads(record.category, records, :all_but_blasts) }

  if records.size > 0 { has_leader(records[..records.size - 1]) }
}

proof fn fails_once(history: History, start: Int, end: Int) {
  require spans.earliest <= start <= end, history.worked(start, end) < 15
  decreases end - start
  claim history.failures(start, end)
    <= Int(any broke in start..end { history.is_breakdown_at(broke) })

  if start < end {
    fails_once(history, start, end - 1)
    prove every broke in start..end - 1 {
      history.worked(broke + 1, end - 1) <= history.worked(start, end - 1)
    }
  }
}

proof fn fails_after_mending(history: History, mended: Int, minute: Int) {
  require spans.earliest <= mended <= minute, not history.is_unmended_at(mended)
  decreases minute - mended
  claim if history.is_breakdown_at(minute) or history.is_unmended_at(minute + 1) {
    any first in mended..=minute { history.fails_at(first) }
  }

  if mended < minute { fails_after_mending(history, mended, minute - 1) }
}

proof fn fleet_joins(trucks: [Truck], first: Span, second: Span, measure: Measure) {
  require first.end == second.start
  decreases trucks.size

  spec both = Span { start: first.start, end: second.end }
  claim failures_of(trucks, first) + failures_of(trucks, second) == failures_of(trucks, both)
  claim minutes_of(measure, trucks, first) + minutes_of(measure, trucks, second)
    == minutes_of(measure, trucks, both)

  if trucks.size > 0 {
    fleet_joins(trucks[..trucks.size - 1], first, second, measure)
  }
}
