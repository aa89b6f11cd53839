const gaps = Leaf { position: 99, rank: 99, role: :unrecorded }

// Judges a minute that has a record of each of these roles, given from the best rank to the worst.
fn judged(roles: [Role]) -> (Role, Party?, Bool) {
  var records = List<Record>()
  for rank, role in roles {
    category = Leaf { position: rank, rank, role }
    records.push(Record { span: Span { start: 0, end: 1 }, category })
  }

  verdict = judge(records, gaps)
  expect judge(records.reversed(), gaps) == verdict
  (verdict.category.role, verdict.downtime, verdict.is_breakdown)
}

test "the best rank decides" {
  expect judged([]) == (:unrecorded, none, false)
  expect judged([:repair, :working]) == (:repair, :contractor, true)
  expect judged([:working, :repair]) == (:working, none, false)
  expect judged([:repair, :standby]) == (:repair, :contractor, true)
  expect judged([:service, :working]) == (:service, :contractor, false)
  expect judged([:contractor_wait, :repair]) == (:contractor_wait, :contractor, true)
  expect judged([:damage, :repair]) == (:damage, :mine, false)
}

test "a wait for the crane is the mine's, however it's ranked" {
  expect judged([:mine_wait, :repair]) == (:mine_wait, :mine, true)
  expect judged([:repair, :mine_wait]) == (:mine_wait, :mine, true)
  expect judged([:contractor_wait, :repair, :working, :mine_wait]) == (:mine_wait, :mine, true)
}

test "a blast neither breaks a fit truck nor mends a broken one" {
  expect judged([:mine_stop]) == (:mine_stop, none, false)
  expect judged([:mine_stop, :working]) == (:mine_stop, none, false)
  expect judged([:mine_stop, :working, :repair]) == (:mine_stop, none, false)
  expect judged([:mine_stop, :repair]) == (:mine_stop, :mine, true)
  expect judged([:repair, :working, :mine_stop]) == (:mine_stop, :mine, true)
  expect judged([:mine_stop, :service]) == (:mine_stop, :mine, false)
}
