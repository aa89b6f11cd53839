// Why looking through stretches finds the same failures as looking through minutes by the rules.
part of failures

spec fn agrees(stretches: [Stretch], history: History) -> Bool {
  every stretch in stretches {
    every minute in stretch.span.start..stretch.span.end {
      stretch.verdict.is_breakdown == history.is_breakdown_at(minute)
        and (stretch.verdict.category.role == :working) == history.is_working_at(minute)
    }
  }
}

// The minute at which the first `count` stretches end.
spec fn end_of(stretches: [Stretch], count: Int) -> Int {
  if 0 < count <= stretches.size { stretches[count - 1].span.end } else { spans.earliest }
}

// Within a stretch, only the first minute can begin a failure or change whether one is open.
proof fn through_stretch(
  history: History,
  start: Int,
  end: Int,
  is_breakdown: Bool,
  is_working: Bool,
) {
  require spans.earliest <= start < end
  require every minute in start..end {
    history.is_breakdown_at(minute) == is_breakdown and history.is_working_at(minute) == is_working
  }

  claim history.is_unmended_at(end)
    == (is_breakdown or (history.is_unmended_at(start) and not is_working))
  claim every minute in start + 1..end { not history.fails_at(minute) }

  prove history.is_breakdown_at(end - 1) == is_breakdown
}

proof fn one_at_most(history: History, start: Int, end: Int, from: Int, to: Int) {
  require start < end, every minute in start + 1..end { not history.fails_at(minute) }
  claim history.failures(from, min(to, end))
    == history.failures(from, min(to, start)) + Int(from <= start < to and history.fails_at(start))
  decreases end - start

  if start + 1 < end { one_at_most(history, start, end - 1, from, to) }
}

proof fn found_so_far(stretches: [Stretch], history: History, span: Span, count: Int) {
  require timelines.tiles(stretches, spans.earliest, spans.latest), agrees(stretches, history)
  require 0 <= count <= stretches.size
  decreases count
  claim is_unmended(stretches, count) == history.is_unmended_at(end_of(stretches, count))
  claim first_minutes(stretches, count).count(start => span.has(start))
    == history.failures(span.start, min(span.end, end_of(stretches, count)))

  if count > 0 {
    last = stretches[count - 1]
    found_so_far(stretches, history, span, count - 1)
    prove end_of(stretches, count - 1) == last.span.start
    through_stretch(
      history,
      last.span.start,
      last.span.end,
      last.verdict.is_breakdown,
      last.verdict.category.role == :working,
    )
    one_at_most(history, last.span.start, last.span.end, span.start, span.end)
  }
}

proof fn verdicts_agree(stretches: [Stretch], history: History) {
  require history.is_from_one_tree()
  require every stretch in stretches {
    timelines.is_judged_fairly(stretch, history.records, history.unrecorded)
  }

  claim agrees(stretches, history)
}
