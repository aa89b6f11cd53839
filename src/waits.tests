import ./categories { Leaf, Role }
import ./failures { Failures }
import ./helpers
import ./spans { Span }
import ./timelines { Timeline }
import ./verdicts { Record, Source, Verdict }

// A wait that follows a gap. Another record may begin in or near that gap.
data Step { gap: Length, lasts: Length, is_access: Bool, source: Source, other: Other? }
data Other { role: Role, source: Source, after: Length, is_early: Bool, lasts: Length }

// These add up to the limit, and to a minute each side of it.
table Length | minutes: Int {
  half_hour  | 30
  nothing    | 0
  one        | 1
  under_hour | 59
  hour       | 60
  over_hour  | 61
}

// Dispatch may have one record beneath it all. Access is a second wait, with the best or worst
// rank.
data Job { ranks: List<Role>, is_access_first: Bool, beneath: Role?, steps: [Step; 4] }

const whole = Span { start: 0, end: 600 }

fn Job.records(self) -> List<Record> {
  tree = helpers.tree_ranking(@ranks)
  access = Leaf { position: 99, rank: if @is_access_first { -1 } else { 99 }, role: :mine_wait }
  var records = List<Record>(), now = 1
  if @beneath is some(role) {
    records.push(helpers.record(tree, role, whole.start, whole.end))
  }

  for step in @steps {
    if step.other is some(other) {
      start = now + other.after.minutes - Int(other.is_early)
      record = helpers.record(tree, other.role, start, start + other.lasts.minutes)
      records.push(Record { ..record, source: other.source })
    }

    now += step.gap.minutes
    wait = helpers.record(tree, :mine_wait, now, now + step.lasts.minutes)
    category = if step.is_access { access } else { wait.category }
    records.push(Record { ..wait, category, source: step.source })
    now += step.lasts.minutes
  }

  records
}

fn Job.timeline(self, records: [Record]) -> Timeline {
  Timeline(records, helpers.tree_ranking(@ranks).unrecorded)
}

fn Job.verdicts(self, records: [Record]) -> List<Verdict> {
  @timeline(records)
    .during(whole)
    .flat_map(piece => List.filled(piece.span.minutes(), piece.verdict))
}

fn minutes_in(span: Span) -> List<Int> { List.filled_by(span.minutes(), at => span.start + at) }

test "each minute counts as if a record covered the gaps that a wait runs through" (job: Job) {
  records = job.records()
  var covers = minutes_in(whole).flat_map(minute => helpers.model_wait_gaps(records, minute))
  covers.dedup()
  as_if = job.verdicts(records + covers)
  for minute, verdict in job.verdicts(records) {
    expect Verdict { ..verdict, evidence: none } == Verdict { ..as_if[minute], evidence: none }

    modeled = helpers.model_minute(records, minute)
    expect (verdict.category.role, verdict.downtime) == (modeled.role, modeled.downtime)
  }
}

test "a wait that's closed and reopened within the hour counts as one that was left to run" (
  job: Job,
  closed: helpers.Early,
  gap: Length,
) {
  if gap.minutes > 60 { return }

  // The truck doesn't work, and the workshop logs nothing but waits.
  others = job.records().filter(record => {
    record.category.role != :working
      and (record.source != :workshop or record.category.role is :mine_wait | :mine_stop)
  })

  tree = helpers.tree_ranking(job.ranks)
  left_to_run = job.verdicts(others + [helpers.record(tree, :mine_wait, -1, whole.end)])
  first = helpers.record(tree, :mine_wait, -1, closed)
  second = helpers.record(tree, :mine_wait, closed + gap.minutes, whole.end)
  for minute, verdict in job.verdicts(others + [first, second]) {
    expect verdict.category == left_to_run[minute].category
    expect verdict.downtime == left_to_run[minute].downtime and verdict.downtime != :contractor
  }
}

test "a wait's gap takes no work, and changes no failure" (job: Job) {
  records = job.records()
  for minute, verdict in job.verdicts(records) {
    expect (verdict.category.role == :working)
      == (helpers.written_minute(records, minute).role == :working)
  }

  starts = Failures(job.timeline(records)).starts
  expect starts.size == helpers.model_failures(records, whole)
  for start in starts {
    expect helpers.model_failures(records, Span { start, end: start + 1 }) == 1
  }
}

test "no minute is charged because a wait was logged, in another's gap or beside it" (job: Job) {
  records = job.records()
  with_all = job.verdicts(records)
  for wait in records.filter(record => record.category.role is :mine_wait | :mine_stop) {
    without = job.verdicts(records.filter(record => record != wait))
    for minute, verdict in with_all {
      if verdict.downtime == :contractor { expect without[minute].downtime == :contractor }
    }
  }
}
