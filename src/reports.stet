// Lays out a site's reports, one period at a time.
import printf
import ./accounts { Account, Truck }
import ./calendars { Period }
import ./clocks
import ./sites { Site }
import ./spans { Span }
import ./statements { Statement }
import ./tables { Cell }
import ./timelines { Stretch }
import ./verdicts { Verdict }

pub type Report = summary | categories | explain | statement
pub type Grouping = shift | month | all

pub data Request { report: Report, grouping: Grouping = :month, is_csv: Bool = false }

// Passes the report on `trucks`, which are some or all of the site's, to `add` in pieces.
pub fn write<E>(site: Site, trucks: [Truck], request: Request, add: fn(Str) fails E) {
  require trucks.size > 0
  require if request.report == :statement {
    request.grouping == :month and trucks.all(truck => truck.contract is not none)
  }

  columns = columns_of(request.report)
  if request.is_csv {
    header = ["period", "period_start", "period_end"].map(name => Cell.words(name))
    add(tables.as_csv([header + columns.map(name => Cell.words(name))]))
  }

  for at, period in periods(site, request.grouping) {
    rows = rows_of(request.report, site, trucks, period)
    start = clocks.show(site.local, period.span.start)
    end = clocks.show(site.local, period.span.end)
    if request.is_csv {
      label: List<Cell> = [:words(period.name), :words(start), :words(end)]
      add(tables.as_csv(rows.map(row => label + row)))
    } else {
      if at > 0 { add("\n") }
      add("{printf.replace_control_chars(period.name)}: {start} to {end}\n")
      add(tables.aligned(columns, rows))
    }
  }
}

fn periods(site: Site, grouping: Grouping) -> List<Period> {
  claim calendars.divides(result, site.calendar.whole.start, site.calendar.whole.end)

  match grouping {
    :shift => site.calendar.shifts
    :month => site.calendar.months
    :all => [Period { name: "all", span: site.calendar.whole }]
  }
}

fn columns_of(report: Report) -> List<Text> {
  match report {
    :summary => [
      "truck", "elapsed", "working", "waiting", "broken", "unrecorded", "contractor", "held_up",
      "damage", "failures", "contract_%", "physical_%", "use_%", "mtbf_h",
    ]
    :categories => ["truck", "category", "parent", "role", "time"]
    :explain => ["truck", "start", "end", "time", "category", "downtime", "failures", "evidence"]
    :statement => [
      "truck", "elapsed", "contractor", "service", "allowance", "excused", "charged", "paid_%",
      "target_%", "margin", "result",
    ]
  }
}

fn rows_of(report: Report, site: Site, trucks: [Truck], period: Period) -> List<List<Cell>> {
  span = period.span
  match report {
    :summary => groups_of(trucks)
      .map(((name, group)) => summary_row(site, name, Account(site.tree, group, span)))
    :categories => groups_of(trucks)
      .flat_map(((name, group)) => category_rows(site, name, Account(site.tree, group, span)))
    :explain => trucks.flat_map(truck => history_rows(site, truck, span))
    :statement => groups_of(trucks)
      .map(((name, group)) => statement_row(name, Statement(site.tree, group, period)))
  }
}

// Each truck, and then the fleet. Its figures come from its minutes, and aren't averages.
fn groups_of(trucks: [Truck]) -> List<(Str, [Truck])> {
  var groups = List<(Str, [Truck])>()
  for at in 0..trucks.size { groups.push((trucks[at].name, trucks[at..at + 1])) }
  if trucks.size > 1 { groups.push(("all trucks", trucks)) }
  groups
}

fn summary_row(site: Site, name: Str, account: Account) -> List<Cell> {
  [
    :words(name),
    :minutes(account.elapsed),
    :minutes(account.working),
    :minutes(account.waiting),
    :minutes(account.broken),
    :minutes(account.by_category[site.tree.unrecorded.position]),
    :minutes(account.contractor_downtime),
    :minutes(account.mine_waiting),
    :minutes(account.mine_damage),
    :count(account.failures),
    :figure(account.contract_availability()),
    :figure(account.physical_availability()),
    :figure(account.use_of_availability()),
    :figure(account.hours_between_failures()),
  ]
}

fn statement_row(name: Str, statement: Statement) -> List<Cell> {
  [
    :words(name),
    :minutes(statement.elapsed),
    :minutes(statement.contractor_downtime),
    :minutes(statement.service),
    :minutes(statement.allowance),
    :minutes(statement.excused),
    :minutes(statement.charged()),
    :figure(statement.paid_availability()),
    :figure(statement.target()),
    :minutes(statement.margin()),
    :words(match statement.is_met() {
      some(true) => "met"
      some(false) => "missed"
      none => ""
    }),
  ]
}

fn category_rows(site: Site, name: Str, account: Account) -> List<List<Cell>> {
  var rows = List<List<Cell>>()
  for at, category in site.tree.categories {
    rows.push([
      :words(name),
      :nested(category.depth, category.code),
      :words(if category.parent is some(parent) { site.tree.categories[parent].code } else { "" }),
      :words(if category.leaf is some(leaf) { leaf.role.name } else { "" }),
      :minutes(account.by_category[at]),
    ])
  }

  rows
}

fn history_rows(site: Site, truck: Truck, span: Span) -> List<List<Cell>> {
  var rows = List<List<Cell>>()
  for stretch in joined(truck.stretches(span)) {
    verdict = stretch.verdict
    rows.push([
      :words(truck.name),
      :words(clocks.show(site.local, stretch.span.start)),
      :words(clocks.show(site.local, stretch.span.end)),
      :minutes(stretch.span.minutes()),
      :words(site.tree.categories[verdict.category.position].code),
      :words(if verdict.downtime is some(party) { party.name } else { "" }),
      :count(truck.failures.count(stretch.span)),
      :words(citation(verdict)),
    ])
  }

  rows
}

fn citation(verdict: Verdict) -> Text {
  some(record) = verdict.evidence else return ""
  if verdict.is_handover or verdict.is_carried { "before {record.place()}" } else { record.place() }
}

// A timeline is also cut where an overruled record starts or ends, and where two rows of the
// contract touch, which a reader needn't see.
fn joined(stretches: [Stretch]) -> List<Stretch> {
  var runs = List<Stretch>()
  for stretch in stretches {
    if edit runs.last() is some(run)
        and run.verdict == stretch.verdict
        and run.span.end == stretch.span.start {
      run.span = Span { ..run.span, end: stretch.span.end }
    } else {
      runs.push(stretch)
    }
  }

  runs
}
