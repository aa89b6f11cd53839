// Why adding up stretches gives the same totals as counting minutes by the rules.
part of accounts

// Where `tally` puts the minutes that have this verdict.
spec fn is_booked_as(verdict: Verdict, measure: Measure) -> Bool {
  state = verdict.category.role.state
  match measure {
    :working => state == :working
    :waiting => state == :waiting
    :broken => state == :broken
    :contractor_downtime => verdict.downtime == :contractor
    :mine_waiting => verdict.downtime == :mine and state != :broken
    :mine_damage => verdict.downtime == :mine and state == :broken
    :category(position) => verdict.category.position == position
  }
}

spec fn booked(measure: Measure, stretches: [Stretch]) -> Int {
  stretches.sum(stretch => if is_booked_as(stretch.verdict, measure) {
    stretch.span.minutes()
  } else {
    0
  })
}

proof fn minute_is_booked_rightly(
  verdict: Verdict,
  records: [Record],
  unrecorded: Leaf,
  measure: Measure,
) {
  require rules.has_distinct_ranks(records), unrecorded.role == :unrecorded
  require rules.is_fair(verdict, records, unrecorded)
  claim is_booked_as(verdict, measure) == rules.counts_as(measure, records, unrecorded) by {
    cases measure
  }
}

proof fn stretch_is_booked_rightly(stretch: Stretch, history: History, measure: Measure) {
  require history.is_from_one_tree()
  require timelines.is_judged_fairly(stretch, history.records, history.unrecorded)
  claim history.minutes(measure, stretch.span.start, stretch.span.end)
    == if is_booked_as(stretch.verdict, measure) { stretch.span.minutes() } else { 0 }

  prove every minute in stretch.span.start..stretch.span.end {
    is_booked_as(stretch.verdict, measure)
      == rules.counts_as(measure, history.at(minute), history.unrecorded)
  } by {
    minute_is_booked_rightly(stretch.verdict, history.at(minute), history.unrecorded, measure)
  }
}

proof fn span_is_booked_rightly(
  pieces: [Stretch],
  history: History,
  measure: Measure,
  start: Int,
  end: Int,
) {
  require history.is_from_one_tree(), timelines.tiles(pieces, start, end)
  require every piece in pieces {
    timelines.is_judged_fairly(piece, history.records, history.unrecorded)
  }

  decreases pieces.size
  claim start <= end and booked(measure, pieces) == history.minutes(measure, start, end)

  if pieces.last() is some(last) {
    span_is_booked_rightly(pieces[..pieces.size - 1], history, measure, start, last.span.start)
    stretch_is_booked_rightly(last, history, measure)
    range_list_join(start, last.span.start, end)
  }
}
