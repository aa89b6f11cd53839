import ./categories { Role }
import ./helpers { Change, Early, Sketch, record, term }
import ./model

const shift = Span { start: 0, end: 720 }

test "a shift with a breakdown, a wait for the crane and a blast" {
  tree = helpers.tree_ranking()
  records = [
    record(tree, :working, 0, 700),
    record(tree, :repair, 100, 280),
    record(tree, :mine_wait, 130, 190),
    record(tree, :mine_stop, 270, 300),  // The first 10 minutes hold up the repair.
    record(tree, :damage, 600, 620),
  ]
  account = Account(tree, [Truck("T1", records, tree)], shift)

  expect (account.working, account.waiting, account.broken) == (480, 110, 130)
  expect (account.contractor_downtime, account.mine_waiting, account.mine_damage) == (110, 70, 20)
  expect account.contract_availability() == 84.72  // 610 of 720
  expect account.physical_availability() == 72.22  // 520 of 720
  expect account.use_of_availability() == 92.31    // 480 of 520
  expect account.hours_between_failures() == 8.00
}

test "a figure that's exactly halfway is rounded up" {
  tree = helpers.tree_ranking()
  records = [record(tree, :working, 0, 725), record(tree, :repair, 725, 800)]
  account = Account(tree, [Truck("T1", records, tree)], Span { start: 0, end: 800 })
  expect account.contract_availability() == 90.63  // 90.625
  expect account.physical_availability() == 90.63

  expect Account { ..account, working: 5, elapsed: 875 }.use_of_availability() == 0.63     // 0.625
  expect Account { ..account, working: 15, failures: 2 }.hours_between_failures() == 0.13  // 0.125
}

test "a figure that would divide by zero is absent" {
  tree = helpers.tree_ranking()
  down = Account(tree, [Truck("T1", [record(tree, :repair, -5, 800)], tree)], shift)
  expect down.contract_availability() == 0.00
  expect down.use_of_availability() is none and down.hours_between_failures() is none
  expect Account(tree, [], shift).contract_availability() is none
}

test "a fleet's account matches the model" (
  ranks: List<Role>,
  fleet: List<List<Sketch>>,
  start: Early,
) {
  tree = helpers.tree_ranking(ranks)
  span = Span { start, end: helpers.last_minute }
  histories = fleet.map(sketches => helpers.records_of(tree, sketches))
  account = Account(tree, histories.map(records => Truck("T", records, tree)), span)

  minutes = histories.flat_map(
    records => List.filled_by(span.minutes(), offset => model.judge(records, start + offset))
  )
  expect account.elapsed == minutes.size
  expect account.working == minutes.count(minute => minute.role == :working)
  expect account.broken == minutes.count(minute => minute.role is :repair | :service | :damage)
  expect account.waiting == minutes.size - account.working - account.broken
  expect account.contractor_downtime == minutes.count(minute => minute.downtime == :contractor)
  expect account.mine_damage == minutes.count(minute => minute.role == :damage)
  expect account.service == minutes.count(minute => minute.role == :service)
  expect account.available() == minutes.count(minute => minute.downtime is none)
  expect account.failures == histories.sum(records => model.failures(records, span))
  for role in Role.all {
    leaf = tree.leaf(role.name) else panic("each role has a leaf")
    expect account.by_category[leaf.position] == minutes.count(minute => minute.role == role)
  }
}

test "more waiting on the mine never adds to the charge, or to the failures" (
  ranks: List<Role>,
  sketches: List<Sketch>,
  wait: Sketch,
) {
  tree = helpers.tree_ranking(ranks)
  span = Span { start: 0, end: helpers.last_minute }
  records = helpers.records_of(tree, sketches)
  extra = helpers.records_of(tree, [Sketch { ..wait, role: each(Role.mine_wait, Role.mine_stop) }])
  before = Account(tree, [Truck("T", records, tree)], span)
  after = Account(tree, [Truck("T", records + extra, tree)], span)

  expect after.contractor_downtime <= before.contractor_downtime
  expect after.failures <= before.failures
}

test "a breakdown that began outside the contract is charged, but isn't a failure" {
  tree = helpers.tree_ranking()
  records = [record(tree, :working, 0, 720), record(tree, :repair, 100, 300)]
  (start, failures) = each((100, 1), (101, 0))
  account = Account(tree, [Truck("T1", records, tree, Contract([term(start, 500)]))], shift)
  expect (account.elapsed, account.contractor_downtime) == (500 - start, 300 - start)
  expect account.failures == failures
}

test "work outside the contract ends a breakdown, and a gap in the contract doesn't" {
  tree = helpers.tree_ranking()
  (between, failures) = each((Role.working, 2), (Role.standby, 1))
  records = [
    record(tree, :repair, 0, 100),
    record(tree, between, 100, 200),
    record(tree, :repair, 200, 300),
  ]
  truck = Truck("T1", records, tree, Contract([term(0, 100), term(200, 720)]))
  expect Account(tree, [truck], shift).failures == failures
}

test "an account has just the minutes under contract" (
  ranks: List<Role>,
  sketches: List<Sketch>,
  changes: List<Change>,
  start: Early,
) {
  tree = helpers.tree_ranking(ranks)
  records = helpers.records_of(tree, sketches)
  terms = helpers.terms_of(changes)
  span = Span { start, end: helpers.last_minute }
  account = Account(tree, [Truck("T", records, tree, Contract(terms))], span)

  counted = model.under_contract(terms, span)
  expect account.elapsed == counted.size
  expect account.failures
    == counted.sum(at => model.failures(records, Span { start: at, end: at + 1 }))
  minutes = counted.map(at => model.judge(records, at))
  for role in Role.all {
    leaf = tree.leaf(role.name) else panic("each role has a leaf")
    expect account.by_category[leaf.position] == minutes.count(minute => minute.role == role)
  }
}
