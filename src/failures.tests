import ./categories { Role }
import ./helpers { Early, Sketch }

fn failures_in(history: [(Role, Int, Int)]) -> Failures {
  tree = helpers.tree_ranking()
  records = history.map(((role, start, end)) => helpers.record(tree, role, start, end))
  Failures(Timeline(records, tree.unrecorded))
}

test "a breakdown that crosses shifts is one failure, in the shift where it began" {
  // The shift changes at 720. The night crew's record may overlap the day's, touch it or leave a
  // gap.
  failures = failures_in([(:repair, 700, 720), (:repair, each(710, 720, 735), 800)])
  expect failures.starts == [700]
  expect failures.count(Span { start: 0, end: 720 }) == 1
  expect failures.count(Span { start: 720, end: 1440 }) == 0
}

test "only work ends a breakdown" {
  between = each(Role.all)
  failures = failures_in([(:repair, 0, 10), (between, 10, 11), (:repair, 11, 20)])
  expect failures.starts.size == if between == :working { 2 } else { 1 }
}

test "a breakdown counts from its start, even while it waits for the crane" {
  expect failures_in([(:repair, 5, 20), (:mine_wait, 0, 20)]).starts == [5]
}

test "service and damage aren't failures" {
  expect failures_in([(:service, 0, 10), (:working, 10, 20), (:damage, 20, 30)]).starts.is_empty()
}

test "the count matches the model" (ranks: List<Role>, sketches: List<Sketch>, start: Early) {
  tree = helpers.tree_ranking(ranks)
  records = helpers.records_of(tree, sketches)
  span = Span { start, end: helpers.last_minute }
  expect Failures(Timeline(records, tree.unrecorded)).count(span)
    == helpers.model_failures(records, span)
}
