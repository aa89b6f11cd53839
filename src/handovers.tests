import ./accounts { Account, Truck }
import ./categories { Role, Tree }
import ./helpers
import ./model { ModelMinute }

// Describes each handover, with the role of its evidence. The roles in `first` get the best ranks.
fn handovers_in(history: [(Role, Int, Int)], first: [Role] = []) -> List<Text> {
  helpers.truck_from(history, first).timeline.stretches.filter_map(stretch => {
    Verdict { category, evidence, is_handover, .. } = stretch.verdict
    if not is_handover { return none }
    "{stretch.span.start}-{stretch.span.end} {category.role} before {(try evidence).category.role}"
  })
}

test "a gap of 60 minutes is a handover, and none of a longer one is" {
  expect handovers_in([(:repair, 0, 10), (:repair, 70, 80)]) == ["10-70 repair before repair"]
  expect handovers_in([(:repair, 0, 10), (:repair, 71, 80)]).is_empty()
}

test "only a repair or the contractor's own wait takes the job up again" {
  role = each(Role.all)
  found = handovers_in([(:repair, 0, 10), (role, 30, 40), (:repair, 40, 50)])
  expect found
    == if role is :repair | :contractor_wait { ["10-30 {role} before {role}"] } else { [] }
}

test "a breakdown has to be under way" {
  role = each(Role.all)
  expect handovers_in([(role, 0, 10), (:repair, 30, 40)]).size == Int(role == :repair)

  minutes = each(14, 15)
  expect handovers_in([(:repair, 0, 10), (role, 10, 10 + minutes), (:repair, 30, 40)]).size
    == Int(role != :working or minutes < 15)
}

test "a record with no minutes neither ends a gap nor shortens it" {
  role = each(Role.all)
  expect handovers_in([(:repair, 0, 10), (role, 40, 40), (role, 70, 70), (:repair, 70, 80)])
    == ["10-40 repair before repair", "40-70 repair before repair"]
  expect handovers_in([(:repair, 0, 10), (role, 40, 40), (:repair, 71, 80)]).is_empty()
}

test "a wait for the mine doesn't make a handover of a longer gap" {
  wait = each(Role.mine_stop, Role.mine_wait)
  expect handovers_in([(:repair, 0, 10), (wait, each(5, 10, 30), 40), (:repair, 71, 80)]).is_empty()
}

test "nor does one that outranks the work that would have ended the breakdown" {
  wait = each(Role.mine_stop, Role.mine_wait)
  expect handovers_in([(:repair, 0, 10), (:working, 10, 25), (wait, 12, 13), (:repair, 40, 50)])
    .is_empty()
}

test "in a short gap, only the minutes after a wait for the mine are a handover" {
  wait = each(Role.mine_stop, Role.mine_wait)
  expect handovers_in([(:repair, 0, 10), (wait, 30, 40), (:repair, 70, 80)])
    == ["40-70 repair before repair"]
}

test "the ranks decide whether a repair that's held up takes the job up again" {
  history = [(Role.repair, 0, 10), (:repair, 30, 50), (:mine_wait, 30, 40)]
  expect handovers_in(history, first: [:repair]) == ["10-30 repair before mine_wait"]
  expect handovers_in(history, first: [:mine_wait]).is_empty()
}

// A record that follows a gap, and is a repair if it has no role. Another may lie over its start.
data Step { gap: Length, role: Role?, lasts: Length, over: Role?, over_lasts: Length }

// These add up to both limits, and to a minute each side of them.
table Length | minutes: Int {
  nothing    | 0
  one        | 1
  fourteen   | 14
  fifteen    | 15
  half_hour  | 30
  hour       | 60
}

const steps_end = 6 * 120

fn records_after(tree: Tree, steps: [Step; 6]) -> List<Record> {
  var records = List<Record>(), now = 0
  for step in steps {
    now += step.gap.minutes
    records.push(helpers.record(tree, step.role else :repair, now, now + step.lasts.minutes))
    if step.over is some(role) {
      records.push(helpers.record(tree, role, now, now + step.over_lasts.minutes))
    }

    now += step.lasts.minutes
  }

  records
}

fn minutes_of(truck: Truck) -> List<ModelMinute> {
  truck.stretches(Span { start: 0, end: steps_end }).flat_map(stretch => {
    Verdict { category, downtime, is_breakdown, is_handover, .. } = stretch.verdict
    minute = ModelMinute { role: category.role, downtime, is_breakdown, is_handover }
    List.filled(stretch.span.minutes(), minute)
  })
}

test "a history with many gaps matches the model, and has the failures of its written records" (
  ranks: List<Role>,
  steps: [Step; 6],
) {
  tree = helpers.tree_ranking(ranks)
  records = records_after(tree, steps)
  truck = Truck("T", records, tree)
  expect minutes_of(truck) == List.filled_by(steps_end, at => model.judge(records, at))

  whole = Span { start: 0, end: steps_end }
  expect Account(tree, [truck], whole).failures == model.failures(records, whole)
  for start in truck.failures.starts {
    expect model.failures(records, Span { start, end: start + 1 }) == 1
  }
}

test "no minute is charged because a wait for the mine was logged" (
  ranks: List<Role>,
  steps: [Step; 6],
) {
  tree = helpers.tree_ranking(ranks)
  records = records_after(tree, steps)
  with_all = minutes_of(Truck("T", records, tree))
  for wait in records.filter(record => record.category.role is :mine_wait | :mine_stop) {
    without = minutes_of(Truck("T", records.filter(record => record != wait), tree))
    for at, minute in with_all {
      if minute.downtime == :contractor { expect without[at].downtime == :contractor }
    }
  }
}
