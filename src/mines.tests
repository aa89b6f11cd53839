// A generated mine: its files, and the reports that a slow model expects of them. Its 40
// minutes begin at 23:40 on the last day of March, so they're in two months.
import ./calendars { Period }
import ./categories { Category, Role, Tree }
import ./contracts { Term }
import ./headers
import ./helpers { Change, Early, Sketch }
import ./model { ModelMinute }
import ./reports { Grouping, Report }
import ./spans { Span }
import ./verdicts { Record, Source }

const midnight = 20

// These aren't in the alphabet's order, which the reports mustn't impose.
pub type Name = b | c | a

// A row of blasts.csv is a blast whatever its sketch's role, and only it can be for all trucks.
pub data Entry { source: Source, truck: Name, is_for_all: Bool, is_open: Bool, sketch: Sketch }

// A period begins here, and is a gap between shifts if it can be.
pub data Cut { at: Early, is_gap: Bool }

// A change to one truck's terms, or to every truck's.
pub data Amendment { truck: Name?, change: Change }

pub data Mine {
  ranks: List<Role>,
  entries: List<Entry>,
  cuts: List<Cut>,
  contract: List<Amendment>?,
}

fn clock(minute: Int) -> Text {
  if minute < midnight { return "2026-03-31 23:{40 + minute}" }
  "2026-04-01 00:{(minute - midnight).zero_pad(2)}"
}

fn times(span: Span) -> Text { "{clock(span.start)}-03:00,{clock(span.end)}-03:00" }

fn written(span: Span) -> Text {
  "{clock(span.start)},{if span.end == spans.latest { "open" } else { clock(span.end) }}"
}

fn Mine.shifts_and_gaps(self) -> List<Period> {
  var cuts =
    (@cuts + [Cut { at: 15, is_gap: true }, Cut { at: 25, is_gap: true }]).sorted_by(cut => cut.at)
  cuts.dedup_by(cut => cut.at)

  var periods = List<Period>(), was_gap = true
  for at in 1..cuts.size {
    was_gap = cuts[at - 1].is_gap and not was_gap and at < cuts.size - 1
    name = if was_gap { "no shift" } else { "s{at}" }
    periods.push(Period { name, span: Span { start: cuts[at - 1].at, end: cuts[at].at } })
  }

  periods
}

fn Mine.whole(self) -> Span {
  shifts = @shifts_and_gaps()
  Span { start: shifts[0].span.start, end: shifts[shifts.size - 1].span.end }
}

fn Mine.periods(self, grouping: Grouping) -> List<Period> {
  whole = @whole()
  match grouping {
    :shift => @shifts_and_gaps()
    :month => [
      Period { name: "2026-03", span: Span { ..whole, end: midnight } },
      Period { name: "2026-04", span: Span { ..whole, start: midnight } },
    ]
    :all => [Period { name: "all", span: whole }]
  }
}

// A row of one of the three files of records. It's for all trucks if it names none.
data Row { truck: Name?, record: Record }

fn Mine.rows(self, tree: Tree, source: Source) -> List<Row> {
  var rows = List<Row>()
  for at, entry in @entries.filter(entry => entry.source == source) {
    is_blast = source == :blasts
    sketch = if is_blast { Sketch { ..entry.sketch, role: :mine_stop } } else { entry.sketch }
    var record = Record { ..helpers.records_of(tree, [sketch])[0], source, line: at + 2 }
    if entry.is_open and not is_blast { record.span = Span { ..record.span, end: spans.latest } }
    rows.push(Row { truck: if is_blast and entry.is_for_all { none } else { entry.truck }, record })
  }

  rows
}

// In the order that settles a tie between two records.
fn Mine.records(self, tree: Tree, truck: Name) -> List<Record> {
  [Source.workshop, :dispatch, :blasts]
    .flat_map(source => @rows(tree, source))
    .filter(row => (row.truck else truck) == truck)
    .map(row => row.record)
}

// Without a contract, one term covers every minute.
fn Mine.terms(self, truck: Name) -> List<Term> {
  some(amendments) = @contract else return [helpers.term(0, helpers.last_minute)]
  helpers.terms_of(amendments.filter(one => (one.truck else truck) == truck).map(one => one.change))
}

fn Mine.covered(self, truck: Name) -> List<Int> { model.under_contract(@terms(truck), @whole()) }

// The truck's records of work that begin after this minute, and before the report ends.
fn Mine.work_after(self, truck: Name, minute: Int) -> List<Record> {
  @records(helpers.tree_ranking(@ranks), truck)
    .filter(record => record.category.role == :working and record.span.minutes() > 0)
    .filter(record => minute < record.span.start and record.span.start < @whole().end)
}

// The report is far shorter than 72 hours, so only a silence that fills the contract is too long.
fn Mine.is_silent(self, truck: Name) -> Bool {
  records = @records(helpers.tree_ranking(@ranks), truck).filter(record => record.source != :blasts)
  minutes = @covered(truck)
  minutes.size > 0 and not minutes.any(minute => records.any(record => record.span.has(minute)))
}

// A message for each slip in the records. The program may give any one of them.
pub fn Mine.slips(self) -> List<Text> {
  var messages = List<Text>()
  for truck in Name.all {
    records = @records(helpers.tree_ranking(@ranks), truck)
    for open in records.filter(record => record.span.end == spans.latest) {
      for work in @work_after(truck, open.span.start) {
        messages.push(
          "{open.source}.csv:{open.line}: this record is open, but {truck} starts work after it"
            + " at {work.source}.csv:{work.line}, so write its end"
        )
      }
    }

    if @is_silent(truck) {
      minutes = @covered(truck)
      silence = Span { start: minutes[0], end: minutes[minutes.size - 1] + 1 }
      scope = if @contract is none { "" } else { " while it's under contract" }
      messages.push(
        "trucks.csv: {truck} has no dispatch or workshop record"
          + " from {times(silence).replace(",", " to ")}{scope}. If that was a shutdown or lost data,"
          + " cover it with a record in the category unrecorded"
      )
    }
  }

  messages
}

// Does what the messages say to, and leaves the other records as they are.
pub fn Mine.mended(self) -> Mine {
  var entries = @entries.map(entry => {
    start = min(entry.sketch.one_end, entry.sketch.other_end)
    if not entry.is_open or @work_after(entry.truck, start).is_empty() { return entry }
    sketch = Sketch { ..entry.sketch, one_end: start, other_end: helpers.last_minute }
    Entry { ..entry, is_open: false, sketch }
  })

  for truck in Name.all.filter(name => @is_silent(name)) {
    minutes = @covered(truck)
    middle = minutes[minutes.size / 2]
    sketch = Sketch { role: :unrecorded, one_end: middle, other_end: middle + 1 }
    entries.push(Entry { source: :dispatch, truck, is_for_all: false, is_open: false, sketch })
  }

  Mine { ..self, entries }
}

fn parent_code(tree: Tree, category: Category) -> Text {
  if category.parent is some(parent) { tree.categories[parent].code } else { "" }
}

// Each file's name and text.
pub fn Mine.files(self) -> List<(Text, Text)> {
  tree = helpers.tree_ranking(@ranks)
  definitions = tree.categories.map(category => {
    rank_and_role = if category.leaf is some(leaf) { "{leaf.rank},{leaf.role}" } else { "," }
    "{category.code},{parent_code(tree, category)},{rank_and_role}"
  })

  shifts = @shifts_and_gaps()
    .reversed()
    .filter(period => period.name != "no shift")
    .map(shift => "{shift.name},{clock(shift.span.start)},{clock(shift.span.end)}")

  var files: List<(Text, Text)> = [
    ("categories.csv", headers.categories + definitions.join("\n")),
    ("trucks.csv", headers.trucks + Name.all.map(name => "{name}").join("\n")),
    ("shifts.csv", headers.shifts + shifts.join("\n")),
  ]
  for source in Source.all {
    lines = @rows(tree, source).map(row => {
      Record { span, category, .. } = row.record
      "{row.truck?.name else ""},{written(span)},{category.role}"
    })

    files.push(("{source}.csv", headers.records + lines.join("\n")))
  }

  if @contract is not none {
    lines = Name.all.flat_map(truck => @terms(truck).map(term => {
      "{truck},{written(term.span)},{term.target},{term.service_hours}"
    }))

    files.push(("contract.csv", headers.contract + lines.reversed().join("\n")))
  }

  files
}

data History { records: List<Record>, terms: List<Term> }

// The lines of a report in CSV, without its header.
pub fn Mine.report(self, report: Report, grouping: Grouping, trucks: [Name]) -> List<Text> {
  tree = helpers.tree_ranking(@ranks)
  histories = trucks.map(truck => History { records: @records(tree, truck), terms: @terms(truck) })
  var groups = List.filled_by(trucks.size, at => ("{trucks[at]}", copy histories[at..at + 1]))
  if trucks.size > 1 and report != :explain { groups.push(("all trucks", histories)) }

  var lines = List<Text>()
  for period in @periods(grouping) {
    for (name, group) in groups {
      rows: List<Text> = match report {
        :summary => [summary_row(group, period.span)]
        :categories => category_rows(tree, group, period.span)
        :explain => history_rows(group[0], period.span)
        :statement => [statement_row(group, period)]
      }

      for row in rows {
        lines.push("{period.name},{times(period.span)},{name},{row}")
      }
    }
  }

  lines
}

fn minutes_of(histories: [History], span: Span) -> List<ModelMinute> {
  histories.flat_map(history => {
    model.under_contract(history.terms, span).map(at => model.judge(history.records, at))
  })
}

fn failures_of(history: History, span: Span) -> Int {
  model.under_contract(history.terms, span)
    .sum(at => model.failures(history.records, Span { start: at, end: at + 1 }))
}

fn two_places(part: Int, whole: Int) -> Text {
  if whole == 0 { return "" }
  hundredths = (1000 * part / whole + 5) / 10
  "{hundredths / 100}.{(hundredths % 100).zero_pad(2)}"
}

fn summary_row(histories: [History], span: Span) -> Text {
  minutes = minutes_of(histories, span)
  elapsed = minutes.size
  working = minutes.count(minute => minute.role == :working)
  broken = minutes.count(minute => minute.role is :repair | :service | :damage)
  unrecorded = minutes.count(minute => minute.role == :unrecorded)
  charged = minutes.count(minute => minute.downtime == :contractor)
  held_up = minutes.count(minute => minute.downtime == :mine and minute.role != :damage)
  damage = minutes.count(minute => minute.role == :damage)
  available = minutes.count(minute => minute.downtime is none)
  failures = histories.sum(history => failures_of(history, span))
  [
    "{elapsed},{working},{elapsed - working - broken},{broken},{unrecorded}",
    "{charged},{held_up},{damage},{failures}",
    two_places(100 * (elapsed - charged), elapsed),
    two_places(100 * available, elapsed),
    two_places(100 * working, available),
    two_places(working, 60 * failures),
  ].join(",")
}

// Goes minute by minute, each on the terms of the row that covers it.
fn statement_row(histories: [History], month: Period) -> Text {
  // The clocks go back in April.
  month_minutes = if month.name == "2026-03" { 31 * 1440 } else { 30 * 1440 + 60 }
  var allowance = 0, excused = 0, targets = List<Int>()
  for history in histories {
    terms = model.under_contract(history.terms, month.span)
      .flat_map(minute => history.terms.filter(term => term.span.has(minute)))
    own = terms.sum(term => term.service_hours.units * 60) / 100 / month_minutes
    allowance += own
    excused += min(own, minutes_of([history], month.span).count(minute => minute.role == :service))
    targets.append(terms.map(term => term.target.units))
  }

  minutes = minutes_of(histories, month.span)
  elapsed = minutes.size
  contractor = minutes.count(minute => minute.downtime == :contractor)
  service = minutes.count(minute => minute.role == :service)
  charged = contractor - excused
  margin = targets.sum(target => 10_000 - target) / 10_000 - charged
  [
    "{elapsed},{contractor},{service},{allowance},{excused},{charged}",
    two_places(100 * (elapsed - charged), elapsed),
    two_places(targets.sum(), 100 * elapsed),
    "{margin},{if elapsed == 0 { "" } else if margin >= 0 { "met" } else { "missed" }}",
  ].join(",")
}

fn is_within(tree: Tree, category: Category, code: Str) -> Bool {
  category.code == code
    or (category.parent is some(parent) and is_within(tree, tree.categories[parent], code))
}

fn category_rows(tree: Tree, histories: [History], span: Span) -> List<Text> {
  minutes = minutes_of(histories, span)
  tree.categories.map(category => {
    below = tree.categories.filter(other => is_within(tree, other, category.code))
    total = minutes.count(minute => below.any(other => other.code == minute.role.name))
    "{category.code},{parent_code(tree, category)},{category.leaf?.role.name else ""},{total}"
  })
}

fn evidence_for(records: [Record], minute: Int) -> Text {
  if model.handover_end(records, minute) is some(next) {
    return "before {evidence_for(records, next)}"
  }

  role = model.judge(records, minute).role
  if role == :mine_wait and model.carried_gaps(records, minute) is [gap] {
    return "before {cited_in(records, role, gap.span.end)}"
  }

  cited_in(records, role, minute)
}

fn cited_in(records: [Record], role: Role, minute: Int) -> Text {
  cited = records
    .filter(record => record.span.has(minute) and record.category.role == role)
    .sorted_by(record => record.span.start)
  if cited.first() is some(first) { "{first.source}.csv:{first.line}" } else { "" }
}

fn history_rows(history: History, span: Span) -> List<Text> {
  History { records, terms } = history
  covered = model.under_contract(terms, span)
  minutes = List.filled_by(span.minutes(), at => {
    minute = model.judge(records, span.start + at)
    (minute, evidence_for(records, span.start + at), covered.has(span.start + at))
  })

  var rows = List<Text>(), start: Int = span.start
  for at, (minute, evidence, is_covered) in minutes {
    if minutes.get(at + 1) == minutes[at] { continue }
    run = Span { start, end: span.start + at + 1 }
    party = minute.downtime?.name else ""
    failures = model.failures(records, run)
    if is_covered {
      rows.push("{times(run)},{run.minutes()},{minute.role},{party},{failures},{evidence}")
    }

    start = run.end
  }

  rows
}
