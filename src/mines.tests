// A generated mine: its six files, and the reports that a slow model expects of them. Its 40
// minutes begin at 23:40 on the last day of March, so they're in two months.
import ./calendars { Period }
import ./categories { Category, Role, Tree }
import ./helpers { Early, ModelMinute, Sketch }
import ./reports { Grouping, Report }
import ./spans { Span }
import ./verdicts { Record, Source }

const midnight = 20

// These aren't in the alphabet's order, which the reports mustn't impose.
pub type Name = b | c | a

// A row of blasts.csv is a blast whatever its sketch's role, and only it can be for all trucks.
pub data Entry { source: Source, truck: Name, is_for_all: Bool, is_open: Bool, sketch: Sketch }

// A period begins here, and is a gap between shifts if it can be.
pub data Cut { at: Early, is_gap: Bool }

pub data Mine { ranks: List<Role>, entries: List<Entry>, cuts: List<Cut> }

fn clock(minute: Int) -> Text {
  if minute < midnight { return "2026-03-31 23:{40 + minute}" }
  "2026-04-01 00:{(minute - midnight).zero_pad(2)}"
}

fn times(span: Span) -> Text { "{clock(span.start)}-03:00,{clock(span.end)}-03:00" }

fn Mine.shifts_and_gaps(self) -> List<Period> {
  var cuts =
    (@cuts + [Cut { at: 15, is_gap: true }, Cut { at: 25, is_gap: true }]).sorted_by(cut => cut.at)
  cuts.dedup_by(cut => cut.at)

  var periods = List<Period>(), was_gap = true
  for at in 1..cuts.size {
    was_gap = cuts[at - 1].is_gap and not was_gap and at < cuts.size - 1
    name = if was_gap { "no shift" } else { "s{at}" }
    periods.push(Period { name, span: Span { start: cuts[at - 1].at, end: cuts[at].at } })
  }

  periods
}

fn Mine.whole(self) -> Span {
  shifts = @shifts_and_gaps()
  Span { start: shifts[0].span.start, end: shifts[shifts.size - 1].span.end }
}

fn Mine.periods(self, grouping: Grouping) -> List<Period> {
  whole = @whole()
  match grouping {
    :shift => @shifts_and_gaps()
    :month => [
      Period { name: "2026-03", span: Span { ..whole, end: midnight } },
      Period { name: "2026-04", span: Span { ..whole, start: midnight } },
    ]
    :all => [Period { name: "all", span: whole }]
  }
}

// A row of one of the three files of records. It's for all trucks if it names none.
data Row { truck: Name?, record: Record }

fn Mine.rows(self, tree: Tree, source: Source) -> List<Row> {
  var rows = List<Row>()
  for at, entry in @entries.filter(entry => entry.source == source) {
    is_blast = source == :blasts
    sketch = if is_blast { Sketch { ..entry.sketch, role: :mine_stop } } else { entry.sketch }
    var record = Record { ..helpers.records_of(tree, [sketch])[0], source, line: at + 2 }
    if entry.is_open and not is_blast { record.span = Span { ..record.span, end: spans.latest } }
    rows.push(Row { truck: if is_blast and entry.is_for_all { none } else { entry.truck }, record })
  }

  rows
}

// In the order that settles a tie between two records.
fn Mine.records(self, tree: Tree, truck: Name) -> List<Record> {
  [Source.workshop, :dispatch, :blasts]
    .flat_map(source => @rows(tree, source))
    .filter(row => (row.truck else truck) == truck)
    .map(row => row.record)
}

// The truck's records of work that begin after this minute, and before the report ends.
fn Mine.work_after(self, truck: Name, minute: Int) -> List<Record> {
  @records(helpers.tree_ranking(@ranks), truck)
    .filter(record => record.category.role == :working and record.span.minutes() > 0)
    .filter(record => minute < record.span.start and record.span.start < @whole().end)
}

// The report is far shorter than 72 hours, so only a silence that fills it is too long.
fn Mine.is_silent(self, truck: Name) -> Bool {
  whole = @whole()
  records = @records(helpers.tree_ranking(@ranks), truck).filter(record => record.source != :blasts)
  minutes = List.filled_by(whole.minutes(), at => whole.start + at)
  not minutes.any(minute => records.any(record => record.span.has(minute)))
}

// A message for each slip in the records. The program may give any one of them.
pub fn Mine.slips(self) -> List<Text> {
  var messages = List<Text>()
  for truck in Name.all {
    records = @records(helpers.tree_ranking(@ranks), truck)
    for open in records.filter(record => record.span.end == spans.latest) {
      for work in @work_after(truck, open.span.start) {
        messages.push(
          "{open.source}.csv:{open.line}: this record is open, but {truck} starts work after it"
            + " at {work.source}.csv:{work.line}, so write its end"
        )
      }
    }

    if @is_silent(truck) {
      messages.push(
        "trucks.csv: {truck} has no dispatch or workshop record"
          + " from {times(@whole()).replace(",", " to ")}. If that was a shutdown or lost data,"
          + " cover it with a record in the category unrecorded"
      )
    }
  }

  messages
}

// Does what the messages say to, and leaves the other records as they are.
pub fn Mine.mended(self) -> Mine {
  var entries = @entries.map(entry => {
    start = min(entry.sketch.one_end, entry.sketch.other_end)
    if not entry.is_open or @work_after(entry.truck, start).is_empty() { return entry }
    sketch = Sketch { ..entry.sketch, one_end: start, other_end: helpers.last_minute }
    Entry { ..entry, is_open: false, sketch }
  })

  for truck in Name.all.filter(name => @is_silent(name)) {
    sketch = Sketch { role: :unrecorded, one_end: midnight, other_end: midnight + 1 }
    entries.push(Entry { source: :dispatch, truck, is_for_all: false, is_open: false, sketch })
  }

  Mine { ..self, entries }
}

fn parent_code(tree: Tree, category: Category) -> Text {
  if category.parent is some(parent) { tree.categories[parent].code } else { "" }
}

// Each file's name and lines.
pub fn Mine.files(self) -> List<(Text, List<Text>)> {
  tree = helpers.tree_ranking(@ranks)
  definitions = tree.categories.map(category => {
    rank_and_role = if category.leaf is some(leaf) { "{leaf.rank},{leaf.role}" } else { "," }
    "{category.code},{parent_code(tree, category)},{rank_and_role}"
  })

  shifts = @shifts_and_gaps()
    .reversed()
    .filter(period => period.name != "no shift")
    .map(shift => "{shift.name},{clock(shift.span.start)},{clock(shift.span.end)}")

  var files: List<(Text, List<Text>)> = [
    ("categories.csv", ["category,parent,rank,role"] + definitions),
    ("trucks.csv", ["truck"] + Name.all.map(name => "{name}")),
    ("shifts.csv", ["shift,start,end"] + shifts),
  ]
  for source in Source.all {
    lines = @rows(tree, source).map(row => {
      Record { span, category, .. } = row.record
      end = if span.end == spans.latest { "open" } else { clock(span.end) }
      "{row.truck?.name else ""},{clock(span.start)},{end},{category.role}"
    })

    files.push(("{source}.csv", ["truck,start,end,category"] + lines))
  }

  files
}

// The lines of a report in CSV, without its header.
pub fn Mine.report(self, report: Report, grouping: Grouping, trucks: [Name]) -> List<Text> {
  tree = helpers.tree_ranking(@ranks)
  histories = trucks.map(truck => @records(tree, truck))
  var groups = List.filled_by(trucks.size, at => ("{trucks[at]}", copy histories[at..at + 1]))
  if trucks.size > 1 and report != :explain { groups.push(("all trucks", histories)) }

  var lines = List<Text>()
  for period in @periods(grouping) {
    for (name, group) in groups {
      rows: List<Text> = match report {
        :summary => [summary_row(group, period.span)]
        :categories => category_rows(tree, group, period.span)
        :explain => history_rows(group[0], period.span)
      }

      for row in rows {
        lines.push("{period.name},{times(period.span)},{name},{row}")
      }
    }
  }

  lines
}

fn minutes_of(histories: [List<Record>], span: Span) -> List<ModelMinute> {
  histories.flat_map(
    records => List.filled_by(span.minutes(), at => helpers.model_minute(records, span.start + at))
  )
}

fn two_places(part: Int, whole: Int) -> Text {
  if whole == 0 { return "" }
  hundredths = (1000 * part / whole + 5) / 10
  "{hundredths / 100}.{(hundredths % 100).zero_pad(2)}"
}

fn summary_row(histories: [List<Record>], span: Span) -> Text {
  minutes = minutes_of(histories, span)
  elapsed = minutes.size
  working = minutes.count(minute => minute.role == :working)
  broken = minutes.count(minute => minute.role is :repair | :service | :damage)
  unrecorded = minutes.count(minute => minute.role == :unrecorded)
  charged = minutes.count(minute => minute.downtime == :contractor)
  held_up = minutes.count(minute => minute.downtime == :mine and minute.role != :damage)
  damage = minutes.count(minute => minute.role == :damage)
  available = minutes.count(minute => minute.downtime is none)
  failures = histories.sum(records => helpers.model_failures(records, span))
  [
    "{elapsed},{working},{elapsed - working - broken},{broken},{unrecorded}",
    "{charged},{held_up},{damage},{failures}",
    two_places(100 * (elapsed - charged), elapsed),
    two_places(100 * available, elapsed),
    two_places(100 * working, available),
    two_places(working, 60 * failures),
  ].join(",")
}

fn is_within(tree: Tree, category: Category, code: Str) -> Bool {
  category.code == code
    or (category.parent is some(parent) and is_within(tree, tree.categories[parent], code))
}

fn category_rows(tree: Tree, histories: [List<Record>], span: Span) -> List<Text> {
  minutes = minutes_of(histories, span)
  tree.categories.map(category => {
    below = tree.categories.filter(other => is_within(tree, other, category.code))
    total = minutes.count(minute => below.any(other => other.code == minute.role.name))
    "{category.code},{parent_code(tree, category)},{category.leaf?.role.name else ""},{total}"
  })
}

fn history_rows(records: [Record], span: Span) -> List<Text> {
  minutes = List.filled_by(span.minutes(), at => {
    minute = helpers.model_minute(records, span.start + at)
    cited = records
      .filter(record => record.span.has(span.start + at) and record.category.role == minute.role)
      .sorted_by(record => record.span.start)
    (minute, if cited.first() is some(first) { "{first.source}.csv:{first.line}" } else { "" })
  })

  var rows = List<Text>(), start: Int = span.start
  for at, (minute, evidence) in minutes {
    if minutes.get(at + 1) == minutes[at] { continue }
    run = Span { start, end: span.start + at + 1 }
    party = minute.downtime?.name else ""
    failures = helpers.model_failures(records, run)
    rows.push("{times(run)},{run.minutes()},{minute.role},{party},{failures},{evidence}")
    start = run.end
  }

  rows
}
