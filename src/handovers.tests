import ./categories { Role }
import ./timelines { Timeline }
import ./helpers

// Describes each handover, with the role of its evidence. The roles in `first` get the best ranks.
fn handovers_in(history: [(Role, Int, Int)], first: [Role] = []) -> List<Text> {
  tree = helpers.tree_ranking(first)
  records = history.map(((role, start, end)) => helpers.record(tree, role, start, end))
  Timeline(records, tree.unrecorded).stretches.filter_map(stretch => {
    Verdict { category, evidence, is_handover, .. } = stretch.verdict
    if not is_handover { return none }
    "{stretch.span.start}-{stretch.span.end} {category.role} before {(try evidence).category.role}"
  })
}

test "a gap of 60 minutes is a handover, and none of a longer one is" {
  expect handovers_in([(:repair, 0, 10), (:repair, 70, 80)]) == ["10-70 repair before repair"]
  expect handovers_in([(:repair, 0, 10), (:repair, 71, 80)]).is_empty()
}

test "only a repair or the contractor's own wait takes the job up again" {
  role = each(Role.all)
  found = handovers_in([(:repair, 0, 10), (role, 30, 40), (:repair, 40, 50)])
  expect found
    == if role is :repair | :contractor_wait { ["10-30 {role} before {role}"] } else { [] }
}

test "a breakdown has to be under way" {
  role = each(Role.all)
  expect handovers_in([(role, 0, 10), (:repair, 30, 40)]).size == Int(role == :repair)

  minutes = each(14, 15)
  expect handovers_in([(:repair, 0, 10), (role, 10, 10 + minutes), (:repair, 30, 40)]).size
    == Int(role != :working or minutes < 15)
}

test "a record with no minutes neither ends a gap nor shortens it" {
  role = each(Role.all)
  expect handovers_in([(:repair, 0, 10), (role, 40, 40), (role, 70, 70), (:repair, 70, 80)])
    == ["10-40 repair before repair", "40-70 repair before repair"]
  expect handovers_in([(:repair, 0, 10), (role, 40, 40), (:repair, 71, 80)]).is_empty()
}

test "a wait for the mine doesn't make a handover of a longer gap" {
  wait = each(Role.mine_stop, Role.mine_wait)
  expect handovers_in([(:repair, 0, 10), (wait, each(5, 10, 30), 40), (:repair, 71, 80)]).is_empty()
}

test "nor does one that outranks the work that would have ended the breakdown" {
  wait = each(Role.mine_stop, Role.mine_wait)
  expect handovers_in([(:repair, 0, 10), (:working, 10, 25), (wait, 12, 13), (:repair, 40, 50)])
    .is_empty()
}

test "in a short gap, only the minutes after a wait for the mine are a handover" {
  wait = each(Role.mine_stop, Role.mine_wait)
  expect handovers_in([(:repair, 0, 10), (wait, 30, 40), (:repair, 70, 80)])
    == ["40-70 repair before repair"]
}

test "the ranks decide whether a repair that's held up takes the job up again" {
  history = [(Role.repair, 0, 10), (:repair, 30, 50), (:mine_wait, 30, 40)]
  expect handovers_in(history, first: [:repair]) == ["10-30 repair before mine_wait"]
  expect handovers_in(history, first: [:mine_wait]).is_empty()
}
