import ./categories { Role }
import ./contracts { Term }
import ./helpers { Change, Sketch, term }

// In a month of 6,000 minutes, each hour of free service is a hundredth of the elapsed time.
fn month_of(minutes: Int) -> Period {
  Period { name: "month", span: Span { start: 0, end: minutes }, month_minutes: 6000 }
}

fn truck_with(terms: [Term], history: [(Role, Int, Int)]) -> Truck {
  helpers.truck_from(history, contract: Contract(terms))
}

fn statement_of(trucks: [Truck], minutes: Int = 6000) -> Statement {
  Statement(helpers.tree_ranking(), trucks, month_of(minutes))
}

test "the allowance excuses service, and never a repair or a wait" {
  role = each(Role.service, Role.repair, Role.contractor_wait)
  statement = statement_of([truck_with([term(0, 6000, service_hours: 2)], [(role, 0, 150)])])
  expect (statement.contractor_downtime, statement.allowance) == (150, 120)
  expect statement.charged() == if role == :service { 30 } else { 150 }
}

test "one truck's allowance doesn't excuse another's service" {
  terms = [term(0, 6000, service_hours: 2)]
  statement = statement_of([truck_with(terms, [(:service, 0, 200)]), truck_with(terms, [])])
  expect (statement.service, statement.allowance, statement.excused) == (200, 240, 120)
}

test "a truck's rows are added before its allowance is rounded down, and a fleet's trucks after" {
  // Each earns three quarters of a minute.
  (first, second) = (term(0, 75, service_hours: 1), term(75, 150, service_hours: 1))
  expect statement_of([truck_with([first, second], [])]).allowance == 1
  expect statement_of([truck_with([first], []), truck_with([second], [])]).allowance == 0
}

test "a fleet's margin is rounded once" {
  // A target of 90 permits each truck a minute and a half.
  truck = truck_with([term(0, 15, target: 90)], [])
  expect (statement_of([truck]).margin(), statement_of([truck, truck]).margin()) == (1, 3)
}

test "the margin goes by the target before it's rounded" {
  terms = [term(0, 20_000, target: 90), term(20_000, 40_000, target: 90.01)]
  (down, margin) = each((3998, 0), (3999, -1))
  statement = statement_of([truck_with(terms, [(:repair, 0, down)])], 40_000)
  expect statement.target() == 90.01  // 90.005
  expect statement.margin() == margin and statement.is_met() == (margin == 0)
}

test "a month outside the contract has no figures and no result" {
  statement = statement_of([truck_with([term(-9, 0, service_hours: 744)], [(:service, -9, 90)])])
  expect statement == Statement {} and statement.margin() == 0
  expect statement.paid_availability() is none and statement.target() is none
  expect statement.is_met() is none
}

test "more waiting on the mine never uses up the allowance, or lowers the figure or the margin" (
  ranks: List<Role>,
  sketches: List<Sketch>,
  changes: List<Change>,
  wait: Sketch,
) {
  tree = helpers.tree_ranking(ranks)
  contract = Contract(helpers.terms_of(changes))
  month = Period { ..month_of(helpers.last_minute), month_minutes: 44_640 }
  records = helpers.records_of(tree, sketches)
  extra = helpers.records_of(tree, [Sketch { ..wait, role: each(Role.mine_wait, Role.mine_stop) }])
  before = Statement(tree, [Truck("T", records, tree, contract)], month)
  after = Statement(tree, [Truck("T", records + extra, tree, contract)], month)

  expect after.allowance == before.allowance and after.excused <= before.excused
  expect after.margin() >= before.margin()
  if before.paid_availability() is some(was) {
    expect after.paid_availability() is some(now) and now >= was
  }
}
