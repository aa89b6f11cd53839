// A sample tree, generated records and a slow model of the rules, for the other tests.
import tzdata
import zone { Zone }
import ./categories { Definition, Leaf, Party, Role, Tree }
import ./contracts { ServiceHours, Target, Term }
import ./spans { Span }
import ./verdicts { Record }

pub fn chile() -> Zone { tzdata.load("America/Santiago") else panic("that's a zone") }

// Has a leaf for each role, named after it. Those in `first` get the best ranks, in that order.
pub fn tree_ranking(first: [Role] = []) -> Tree {
  var ranking = List<Role>()
  for role in first { ranking.push_unique(role) }
  for role in Role.all.reversed() { ranking.push_unique(role) }

  var definitions: List<Definition> = [
    Definition { code: "up" },
    Definition { code: "down" },
    Definition { code: "waits", parent: "down" },
  ]
  for role in Role.all {
    parent: Text? = match role {
      :unrecorded => none
      :working | :standby => "up"
      :mine_stop | :mine_wait | :contractor_wait => "waits"
      :repair | :service | :damage => "down"
    }

    definitions.push(Definition { code: role.name, parent, rank: ranking.find(role), role })
  }

  Tree(definitions) catch _ { panic("the sample tree is valid") }
}

pub fn record(tree: Tree, role: Role, start: Int, end: Int) -> Record {
  category = tree.leaf(role.name) else panic("each role has a leaf")
  Record { span: Span { start, end }, category }
}

// With so few minutes to choose from, generated records often overlap and touch.
pub const last_minute = 40
pub type Early = Int where 0 <= it <= last_minute
pub data Sketch { role: Role, one_end: Early, other_end: Early }

pub fn records_of(tree: Tree, sketches: [Sketch]) -> List<Record> {
  sketches.map(
    sketch => record(
      tree,
      sketch.role,
      min(sketch.one_end, sketch.other_end),
      max(sketch.one_end, sketch.other_end),
    )
  )
}

pub fn term(start: Int, end: Int, target: Target = 90, service_hours: ServiceHours = 0) -> Term {
  Term { span: Span { start, end }, target, service_hours }
}

// The terms change at this minute, or lapse.
pub data Change { at: Early, lapses: Bool, target: Target, service_hours: ServiceHours }

// Each term lasts until the next change, and the last has no end. One more is over before minute 0,
// so that there's always a row.
pub fn terms_of(changes: [Change]) -> List<Term> {
  var in_order = changes.sorted_by(change => change.at), terms: List<Term> = [term(-9, -1)]
  in_order.dedup_by(change => change.at)
  for at, change in in_order {
    end: Int = if in_order.get(at + 1) is some(next) { next.at } else { spans.latest }
    if not change.lapses {
      terms.push(term(change.at, end, change.target, change.service_hours))
    }
  }

  terms
}

// The minutes of `span` that are under contract.
pub fn model_covered(terms: [Term], span: Span) -> List<Int> {
  List
    .filled_by(span.minutes(), at => span.start + at)
    .filter(minute => terms.any(row => row.span.start <= minute and minute < row.span.end))
}

pub data ModelMinute { role: Role, downtime: Party?, is_breakdown: Bool, is_handover: Bool = false }

// The rules as NOTES.md and README.md give them, for one minute.
pub fn model_minute(records: [Record], minute: Int) -> ModelMinute {
  end = model_handover_end(records, minute)
    else return written_minute(records + model_wait_gaps(records, minute), minute)
  role = ranked_roles(records, end)[0]
  ModelMinute { role, downtime: :contractor, is_breakdown: false, is_handover: true }
}

// Returns a record to cover each gap that has this minute, and that a wait runs through.
pub fn model_wait_gaps(records: [Record], minute: Int) -> List<Record> {
  var waits = List<Leaf>()
  for record in records {
    if record.category.role == :mine_wait { waits.push_unique(record.category) }
  }

  waits.filter_map(category => Record { span: try wait_gap(records, category, minute), category })
}

// Walks to each end of the gap in the records of this wait.
fn wait_gap(records: [Record], wait: Leaf, minute: Int) -> Span? {
  logged = records.filter(record => record.category == wait).map(record => record.span)
  if logged.any(span => span.has(minute)) { return none }
  var start = minute, end = minute
  while end - start <= 60 and not logged.any(span => span.has(end)) { end += 1 }
  while end - start <= 60 and not logged.any(span => span.has(start - 1)) { start -= 1 }
  if end - start > 60 { return none }

  for at in start..end {
    for Record { span, category, source, .. } in records {
      if not span.has(at) or category.role is :mine_wait | :mine_stop { continue }
      if category.role == :working or source == :workshop { return none }
    }
  }

  Span { start, end }
}

// If the minute is in a handover, returns the minute after it. It has to be one without the mine's
// waits too.
pub fn model_handover_end(records: [Record], minute: Int) -> Int? {
  end = try short_gap_end(records, minute)
  others = records.filter(record => record.category.role is not :mine_wait | :mine_stop)
  if short_gap_end(others, minute) is none { return none }
  if model_wait_gaps(records, minute).is_empty() { end } else { none }
}

// Walks to each end of the gap. No record begins before minute 0.
fn short_gap_end(records: [Record], minute: Int) -> Int? {
  if ranked_roles(records, minute).size > 0 { return none }
  var start = minute, end = minute
  while end - start <= 60 and ranked_roles(records, end).is_empty() { end += 1 }
  while end - start <= 60 and ranked_roles(records, start - 1).is_empty() { start -= 1 }
  if end - start > 60 or ranked_roles(records, end)[0] is not :repair | :contractor_wait {
    return none
  }

  var worked = 0
  for earlier in reverse 0..start {
    written = written_minute(records, earlier)
    if written.is_breakdown { return end }
    if written.role == :working { worked += 1 }
    if worked == 15 { break }
  }

  none
}

fn ranked_roles(records: [Record], minute: Int) -> List<Role> {
  records
    .filter(record => record.span.start <= minute and minute < record.span.end)
    .sorted_by(record => record.category.rank)
    .map(record => record.category.role)
}

// What the minute's own records make of it.
pub fn written_minute(records: [Record], minute: Int) -> ModelMinute {
  roles = ranked_roles(records, minute)
  contractors: List<Role> = [:repair, :service, :contractor_wait]
  holds = roles.filter(role => role is :mine_wait | :mine_stop)

  var role = roles.first() else Role.unrecorded
  if contractors.has(role) and holds.size > 0 { role = holds[0] }

  without_blasts = roles.filter(other => other != :mine_stop).first() else Role.unrecorded
  condition = if role == :mine_stop { without_blasts } else { role }
  is_down = contractors.has(condition) or condition is :mine_wait | :damage
  causes = roles.filter(other => other != :contractor_wait and not holds.has(other))
  ModelMinute {
    role,
    downtime: if contractors.has(role) { :contractor } else if is_down { :mine } else { none },
    is_breakdown: is_down and causes.first() == Role.repair,
  }
}

// Looks back from each minute of breakdown to the one before, and counts the work in between.
pub fn model_failures(records: [Record], span: Span) -> Int {
  minutes = List.filled_by(span.end, minute => written_minute(records, minute))
  var count = 0
  for at in span.start..span.end {
    if not minutes[at].is_breakdown { continue }
    last = minutes[..at].find_last_where(minute => minute.is_breakdown)
    is_same =
      last is some(broke) and minutes[broke..at].count(minute => minute.role == :working) < 15
    if not is_same { count += 1 }
  }

  count
}
