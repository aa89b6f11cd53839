// Why adding up stretches gives the same totals as counting minutes by the rules.
part of accounts

// Where `tally` puts the minutes that have this verdict.
spec fn is_booked_as(verdict: Verdict, measure: Measure) -> Bool {
  state = verdict.category.role.state
  match measure {
    :elapsed => true
    :working => state == :working
    :waiting => state == :waiting
    :broken => state == :broken
    :contractor_downtime => verdict.downtime == :contractor
    :mine_waiting => verdict.downtime == :mine and state != :broken
    :mine_damage => verdict.downtime == :mine and state == :broken
    :service => verdict.category.role == :service
    :category(position) => verdict.category.position == position
  }
}

spec fn booked(measure: Measure, stretches: [Stretch]) -> Int {
  stretches.sum(stretch => if is_booked_as(stretch.verdict, measure) {
    stretch.span.minutes()
  } else {
    0
  })
}

proof fn minute_is_booked_rightly(
  verdict: Verdict,
  records: [Record],
  unrecorded: Leaf,
  measure: Measure,
) {
  require rules.has_distinct_ranks(records), unrecorded.role == :unrecorded
  require rules.is_fair(verdict, records, unrecorded)
  claim is_booked_as(verdict, measure) == rules.counts_as(measure, records, unrecorded)
}

proof fn stretch_is_booked_rightly(stretch: Stretch, history: History, measure: Measure) {
  require history.is_from_one_tree()
  require timelines.is_judged_fairly(stretch, history.records, history.unrecorded)
  claim history.minutes(measure, stretch.span.start, stretch.span.end)
    == if is_booked_as(stretch.verdict, measure) { stretch.span.minutes() } else { 0 }

  prove every minute in stretch.span.start..stretch.span.end {
    is_booked_as(stretch.verdict, measure)
      == rules.counts_as(measure, history.at(minute), history.unrecorded)
  } by {
    minute_is_booked_rightly(stretch.verdict, history.at(minute), history.unrecorded, measure)
  }
}

proof fn span_is_booked_rightly(
  pieces: [Stretch],
  history: History,
  measure: Measure,
  start: Int,
  end: Int,
) {
  require history.is_from_one_tree(), timelines.tiles(pieces, start, end)
  require every piece in pieces {
    timelines.is_judged_fairly(piece, history.records, history.unrecorded)
  }

  decreases pieces.size
  claim start <= end and booked(measure, pieces) == history.minutes(measure, start, end)

  if pieces.last() is some(last) {
    span_is_booked_rightly(pieces[..pieces.size - 1], history, measure, start, last.span.start)
    stretch_is_booked_rightly(last, history, measure)
  }
}

spec fn work_and_downtime(history: History, start: Int, end: Int) -> Int {
  history.minutes(:working, start, end)
    + history.minutes(:contractor_downtime, start, end)
    + history.minutes(:mine_waiting, start, end)
    + history.minutes(:mine_damage, start, end)
}

// No minute is both work and downtime, or two kinds of downtime.
proof fn nothing_counts_twice(history: History, start: Int, end: Int) {
  require history.is_from_one_tree(), start <= end
  decreases end - start
  claim work_and_downtime(history, start, end) <= end - start

  if start < end {
    nothing_counts_twice(history, start, end - 1)
    minute_counts_once(history.at(end - 1), history.unrecorded)
  }
}

proof fn minute_counts_once(records: [Record], unrecorded: Leaf) {
  require rules.has_distinct_ranks(records)
  claim Int(rules.counts_as(:working, records, unrecorded))
      + Int(rules.counts_as(:contractor_downtime, records, unrecorded))
      + Int(rules.counts_as(:mine_waiting, records, unrecorded))
      + Int(rules.counts_as(:mine_damage, records, unrecorded))
    <= 1
}

proof fn fleet_counts_once(trucks: [Truck], span: Span) {
  decreases trucks.size
  claim minutes_of(:working, trucks, span)
      + minutes_of(:contractor_downtime, trucks, span)
      + minutes_of(:mine_waiting, trucks, span)
      + minutes_of(:mine_damage, trucks, span)
    <= trucks.size * span.minutes()

  if trucks.last() is some(last) {
    fleet_counts_once(trucks[..trucks.size - 1], span)
    nothing_counts_twice(last.history, span.start, span.end)
  }
}
