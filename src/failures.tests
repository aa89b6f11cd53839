import ./categories { Role }
import ./helpers { Early, Sketch }
import ./model
import ./verdicts { Record }

fn failures_in(history: [(Role, Int, Int)]) -> Failures { helpers.truck_from(history).failures }

test "a breakdown that crosses shifts is one failure, in the shift where it began" {
  // The shift changes at 720. The night crew's record may overlap the day's, touch it or leave a
  // gap.
  failures = failures_in([(:repair, 700, 720), (:repair, each(710, 720, 735), 800)])
  expect failures.starts == [700]
  expect failures.count(Span { start: 0, end: 720 }) == 1
  expect failures.count(Span { start: 720, end: 1440 }) == 0
}

test "only 15 minutes' work ends a breakdown" {
  between = each(Role.all)
  minutes = each(1, 14, 15, 16)
  failures =
    failures_in([(:repair, 0, 10), (between, 10, 10 + minutes), (:repair, 10 + minutes, 40)])
  expect failures.starts.size == if between == :working and minutes >= 15 { 2 } else { 1 }
}

test "work that a blast or a service outranks doesn't end a breakdown" {
  over = each(Role.mine_stop, Role.service)
  history = [(Role.working, 0, 40), (:repair, 0, 10), (over, 12, 13), (:repair, 25, 40)]
  expect failures_in(history).starts == [0]
}

test "a breakdown counts from its start, even while it waits for the crane" {
  expect failures_in([(:repair, 5, 20), (:mine_wait, 0, 20)]).starts == [5]
}

test "service and damage aren't failures" {
  expect failures_in([(:service, 0, 10), (:working, 10, 20), (:damage, 20, 30)]).starts.is_empty()
}

test "the count matches the model" (ranks: List<Role>, sketches: List<Sketch>, start: Early) {
  tree = helpers.tree_ranking(ranks)
  records = helpers.records_of(tree, sketches)
  span = Span { start, end: helpers.last_minute }
  expect Failures(Timeline(records, tree.unrecorded)).count(span) == model.failures(records, span)
}

// Dispatch says working throughout. After some minutes of that, another record interrupts it.
data Interruption { after: Minutes, role: Role?, lasts: Minutes }
type Minutes = Int where 0 <= it <= 16

test "the count matches the model when work comes in short runs" (
  interruptions: List<Interruption>,
  start: Early,
) {
  tree = helpers.tree_ranking()
  var records = List<Record>(), now = 0
  for Interruption { after, role, lasts } in interruptions {
    records.push(helpers.record(tree, role else :repair, now + after, now + after + lasts))
    now += after + lasts
  }

  records.push(helpers.record(tree, :working, 0, now))
  span = Span { start: min(start, now), end: now }
  expect Failures(Timeline(records, tree.unrecorded)).count(span) == model.failures(records, span)
}
