import ./categories { Role }
import ./helpers { Sketch, record }
import ./model { ModelMinute }

fn described(pieces: [Stretch]) -> Text {
  pieces
    .map(piece => "{piece.span.start}-{piece.span.end} {piece.verdict.category.role}")
    .join(", ")
}

test "overlapping records become one history" {
  tree = helpers.tree_ranking()
  timeline = Timeline(
    [record(tree, :repair, 20, 50), record(tree, :damage, 5, 5), record(tree, :working, 0, 20)]
      + [record(tree, :mine_wait, 30, 40)],
    tree.unrecorded,
  )

  expect described(timeline.during(Span { start: 10, end: 60 }))
    == "10-20 working, 20-30 repair, 30-40 mine_wait, 40-50 repair, 50-60 unrecorded"
  expect described(timeline.during(Span { start: 32, end: 33 })) == "32-33 mine_wait"
  expect timeline.during(Span { start: 30, end: 30 }).is_empty()
}

test "a record may last for all of time" {
  tree = helpers.tree_ranking()
  always = record(tree, :repair, spans.earliest, spans.latest)
  expect Timeline([always], tree.unrecorded).during(always.span).map(piece => piece.span)
    == [always.span]
}

test "each minute matches the model, under any ranks" (ranks: List<Role>, sketches: List<Sketch>) {
  tree = helpers.tree_ranking(ranks)
  records = helpers.records_of(tree, sketches)
  var minutes = List<ModelMinute>()
  whole = Span { start: 0, end: helpers.last_minute }
  for piece in Timeline(records, tree.unrecorded).during(whole) {
    Verdict { category, downtime, is_breakdown, evidence, is_handover, is_carried } = piece.verdict
    minutes.grow_by(piece.span.minutes(), ModelMinute {
      role: category.role,
      downtime,
      is_breakdown,
      is_handover,
    })

    if is_carried {
      [gap] = model.carried_gaps(records, piece.span.start) else panic("it's in a wait's gap")
      expect evidence is some(cited) and records.has(cited)
      expect evidence?.span.start == gap.span.end and evidence?.category == category
    } else if evidence is some(cited) {
      cited_minute = model.handover_end(records, piece.span.start) else piece.span.start
      expect records.has(cited) and cited.span.has(cited_minute)
      expect cited.category.role == model.judge_as_written(records, cited_minute).role
      expect is_handover or cited.category == category
    }
  }

  expect minutes == List.filled_by(whole.end, minute => model.judge(records, minute))
}
