// A slow model of the rules, which works out each minute by itself. It's written from README.md and
// NOTES.md, and calls neither the code that it checks nor rules.stet.
import ./categories { Leaf, Party, Role }
import ./contracts { Term }
import ./spans { Span }
import ./verdicts { Record }

// The minutes of `span` that are under contract.
pub fn under_contract(terms: [Term], span: Span) -> List<Int> {
  List
    .filled_by(span.minutes(), at => span.start + at)
    .filter(minute => terms.any(row => row.span.start <= minute and minute < row.span.end))
}

pub data ModelMinute { role: Role, downtime: Party?, is_breakdown: Bool, is_handover: Bool = false }

// What all of a truck's records make of one minute.
pub fn judge(records: [Record], minute: Int) -> ModelMinute {
  end = handover_end(records, minute)
    else return judge_as_written(records + carried_gaps(records, minute), minute)
  role = ranked_roles(records, end)[0]
  ModelMinute { role, downtime: :contractor, is_breakdown: false, is_handover: true }
}

// Returns a record to cover each gap that has this minute, and that a wait is carried over.
pub fn carried_gaps(records: [Record], minute: Int) -> List<Record> {
  var waits = List<Leaf>()
  for record in records {
    if record.category.role == :mine_wait { waits.push_unique(record.category) }
  }

  waits.filter_map(category => Record { span: try wait_gap(records, category, minute), category })
}

// Walks to each end of the gap in the records of this wait.
fn wait_gap(records: [Record], wait: Leaf, minute: Int) -> Span? {
  logged = records.filter(record => record.category == wait).map(record => record.span)
  if logged.any(span => span.has(minute)) { return none }
  var start = minute, end = minute
  while end - start <= 60 and not logged.any(span => span.has(end)) { end += 1 }
  while end - start <= 60 and not logged.any(span => span.has(start - 1)) { start -= 1 }
  if end - start > 60 { return none }

  for at in start..end {
    for Record { span, category, source, .. } in records {
      if not span.has(at) or category.role is :mine_wait | :mine_stop { continue }
      if category.role == :working or source == :workshop { return none }
    }
  }

  Span { start, end }
}

// If the minute is in a handover, returns the minute after it. It has to be one without the mine's
// waits too.
pub fn handover_end(records: [Record], minute: Int) -> Int? {
  end = try short_gap_end(records, minute)
  others = records.filter(record => record.category.role is not :mine_wait | :mine_stop)
  if short_gap_end(others, minute) is none { return none }
  if carried_gaps(records, minute).is_empty() { end } else { none }
}

// Walks to each end of the gap. No record begins before minute 0.
fn short_gap_end(records: [Record], minute: Int) -> Int? {
  if ranked_roles(records, minute).size > 0 { return none }
  var start = minute, end = minute
  while end - start <= 60 and ranked_roles(records, end).is_empty() { end += 1 }
  while end - start <= 60 and ranked_roles(records, start - 1).is_empty() { start -= 1 }
  if end - start > 60 or ranked_roles(records, end)[0] is not :repair | :contractor_wait {
    return none
  }

  var worked = 0
  for earlier in reverse 0..start {
    written = judge_as_written(records, earlier)
    if written.is_breakdown { return end }
    if written.role == :working { worked += 1 }
    if worked == 15 { break }
  }

  none
}

fn ranked_roles(records: [Record], minute: Int) -> List<Role> {
  records
    .filter(record => record.span.start <= minute and minute < record.span.end)
    .sorted_by(record => record.category.rank)
    .map(record => record.category.role)
}

// What the minute's own records make of it.
pub fn judge_as_written(records: [Record], minute: Int) -> ModelMinute {
  roles = ranked_roles(records, minute)
  contractors: List<Role> = [:repair, :service, :contractor_wait]
  holds = roles.filter(role => role is :mine_wait | :mine_stop)

  var role = roles.first() else Role.unrecorded
  if contractors.has(role) and holds.size > 0 { role = holds[0] }

  without_blasts = roles.filter(other => other != :mine_stop).first() else Role.unrecorded
  condition = if role == :mine_stop { without_blasts } else { role }
  is_down = contractors.has(condition) or condition is :mine_wait | :damage
  causes = roles.filter(other => other != :contractor_wait and not holds.has(other))
  ModelMinute {
    role,
    downtime: if contractors.has(role) { :contractor } else if is_down { :mine } else { none },
    is_breakdown: is_down and causes.first() == Role.repair,
  }
}

// Looks back from each minute of breakdown to the one before, and counts the work in between.
pub fn failures(records: [Record], span: Span) -> Int {
  minutes = List.filled_by(span.end, minute => judge_as_written(records, minute))
  var count = 0
  for at in span.start..span.end {
    if not minutes[at].is_breakdown { continue }
    last = minutes[..at].find_last_where(minute => minute.is_breakdown)
    is_same =
      last is some(broke) and minutes[broke..at].count(minute => minute.role == :working) < 15
    if not is_same { count += 1 }
  }

  count
}
