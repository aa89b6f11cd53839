// Why adding up stretches gives the same totals as counting minutes by the rules.
part of accounts

// Where `tally` puts the minutes that have this verdict.
spec fn is_booked_as(verdict: Verdict, measure: Measure) -> Bool {
  state = verdict.category.role.state
  match measure {
    :elapsed => true
    :working => state == :working
    :waiting => state == :waiting
    :broken => state == :broken
    :contractor_downtime => verdict.downtime == :contractor
    :mine_waiting => verdict.downtime == :mine and state != :broken
    :mine_damage => verdict.downtime == :mine and state == :broken
    :service => verdict.category.role == :service
    :category(position) => verdict.category.position == position
  }
}

spec fn booked(measure: Measure, stretches: [Stretch]) -> Int {
  stretches.sum(stretch => if is_booked_as(stretch.verdict, measure) {
    stretch.span.minutes()
  } else {
    0
  })
}

proof fn minute_is_booked_rightly(
  verdict: Verdict,
  records: [Record],
  unrecorded: Leaf,
  measure: Measure,
) {
  require rules.has_distinct_ranks(records), unrecorded.role == :unrecorded
  require rules.is_fair(verdict, records, unrecorded)
  claim is_booked_as(verdict, measure) == rules.minute_adds_to(measure, records, unrecorded)
}

proof fn stretch_is_booked_rightly(stretch: Stretch, history: History, measure: Measure) {
  require history.is_from_one_tree()
  require timelines.is_judged_fairly(stretch, history.records, history.unrecorded)
  require every minute in stretch.span.start..stretch.span.end {
    history.is_under_contract_at(minute)
  }

  claim history.minutes(measure, stretch.span.start, stretch.span.end)
    == if is_booked_as(stretch.verdict, measure) { stretch.span.minutes() } else { 0 }

  prove every minute in stretch.span.start..stretch.span.end {
    is_booked_as(stretch.verdict, measure) == history.adds_to(measure, minute)
  } by {
    if not history.is_handover_at(minute) {
      minute_is_booked_rightly(
        stretch.verdict,
        history.in_force_at(minute),
        history.unrecorded,
        measure,
      )
    }
  }
}

proof fn span_is_booked_rightly(
  pieces: [Stretch],
  history: History,
  measure: Measure,
  start: Int,
  end: Int,
) {
  require history.is_from_one_tree(), timelines.tiles(pieces, start, end)
  require every minute in start..end { history.is_under_contract_at(minute) }
  require every piece in pieces {
    timelines.is_judged_fairly(piece, history.records, history.unrecorded)
  }

  decreases pieces.size
  claim start <= end and booked(measure, pieces) == history.minutes(measure, start, end)

  if pieces.last() is some(last) {
    span_is_booked_rightly(pieces[..pieces.size - 1], history, measure, start, last.span.start)
    stretch_is_booked_rightly(last, history, measure)
  }
}

// Nothing is lost by looking only at parts that have all of the minutes under contract.
proof fn parts_add_up(history: History, parts: [Span], span: Span, measure: Measure) {
  require contracts.are_parts_of(parts, span)
  require every minute in span.start..span.end {
    if history.is_under_contract_at(minute) {
      any part in parts { part.has(minute) }
    }
  }

  decreases parts.size
  claim parts.sum(part => history.minutes(measure, part.start, part.end))
    == history.minutes(measure, span.start, span.end)
  claim parts.sum(part => history.failures(part.start, part.end))
    == history.failures(span.start, span.end)

  if parts.last() is some(last) {
    parts_add_up(history, parts[..parts.size - 1], Span { ..span, end: last.start }, measure)
    gap_is_empty(history, last.end, span.end, measure)
    spans_join(history, span.start, last.start, last.end, measure)
  }
}

proof fn gap_is_empty(history: History, start: Int, end: Int, measure: Measure) {
  require every minute in start..end { not history.is_under_contract_at(minute) }
  claim history.minutes(measure, start, end) == 0 and history.failures(start, end) == 0
}

proof fn spans_join(history: History, start: Int, middle: Int, end: Int, measure: Measure) {
  require start <= middle <= end
  claim history.minutes(measure, start, middle) + history.minutes(measure, middle, end)
    == history.minutes(measure, start, end)
  claim history.failures(start, middle) + history.failures(middle, end)
    == history.failures(start, end)
}

proof fn all_of_it_elapses(trucks: [Truck], span: Span) {
  decreases trucks.size
  claim if every truck in trucks { truck.contract is none } {
    minutes_of(:elapsed, trucks, span) == trucks.size * span.minutes()
  }

  if trucks.size > 0 { all_of_it_elapses(trucks[..trucks.size - 1], span) }
}

spec fn work_and_downtime(history: History, start: Int, end: Int) -> Int {
  history.minutes(:working, start, end)
    + history.minutes(:contractor_downtime, start, end)
    + history.minutes(:mine_waiting, start, end)
    + history.minutes(:mine_damage, start, end)
}

// No minute is both work and downtime, or two kinds of downtime.
proof fn nothing_counts_twice(history: History, start: Int, end: Int) {
  require history.is_from_one_tree(), start <= end
  decreases end - start
  claim work_and_downtime(history, start, end) <= history.minutes(:elapsed, start, end)

  if start < end {
    nothing_counts_twice(history, start, end - 1)
    minute_counts_once(history.in_force_at(end - 1), history.unrecorded)
  }
}

proof fn minute_counts_once(records: [Record], unrecorded: Leaf) {
  require rules.has_distinct_ranks(records)
  claim Int(rules.minute_adds_to(:working, records, unrecorded))
      + Int(rules.minute_adds_to(:contractor_downtime, records, unrecorded))
      + Int(rules.minute_adds_to(:mine_waiting, records, unrecorded))
      + Int(rules.minute_adds_to(:mine_damage, records, unrecorded))
    <= 1
}

proof fn fleet_counts_once(trucks: [Truck], span: Span) {
  decreases trucks.size
  claim minutes_of(:working, trucks, span)
      + minutes_of(:contractor_downtime, trucks, span)
      + minutes_of(:mine_waiting, trucks, span)
      + minutes_of(:mine_damage, trucks, span)
    <= minutes_of(:elapsed, trucks, span)

  if trucks.last() is some(last) {
    fleet_counts_once(trucks[..trucks.size - 1], span)
    nothing_counts_twice(last.history, span.start, span.end)
  }
}
