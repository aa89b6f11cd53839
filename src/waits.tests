import ./categories { Role }
import ./failures { Failures }
import ./helpers
import ./model
import ./timelines { Timeline }
import ./verdicts { Source }

// Describes the stretches that a carried wait takes. The waits are logged by the workshop, and
// dispatch says that the truck is broken throughout.
fn carried_in(waits: [(Int, Int)], others: [(Source, Role, Int, Int)] = []) -> List<Text> {
  tree = helpers.tree_ranking()
  var records: List<Record> = [helpers.record(tree, :repair, 0, 200)]
  for (start, end) in waits {
    records.push(helpers.record(tree, :mine_wait, start, end, :workshop))
  }

  for (source, role, start, end) in others {
    records.push(helpers.record(tree, role, start, end, source))
  }

  Timeline(records, tree.unrecorded).stretches
    .filter(stretch => stretch.verdict.is_carried)
    .map(stretch => "{stretch.span.start}-{stretch.span.end}")
}

test "a wait is carried over a gap of 60 minutes, and none of a longer one" {
  expect carried_in([(0, 10), (70, 80)]) == ["10-70"]
  expect carried_in([(0, 10), (71, 80)]).is_empty()
  expect carried_in([(0, 10), (70, 71), (131, 140)]) == ["10-70", "71-131"]
}

test "a minute of work, or of anything but a wait in the workshop, stops it" {
  (source, role) = (each(Source.dispatch, Source.workshop), each(Role.all))
  start = each(9, 10, 25, 39, 40)
  stops = role == :working or (source == :workshop and role is not :mine_wait | :mine_stop)
  expect carried_in([(0, 10), (40, 50)], [(source, role, start, start + 1)]).is_empty()
    == (stops and 10 <= start < 40)
}

test "a record with no minutes neither stops a wait, nor closes or reopens one" {
  expect carried_in([(0, 10), (40, 50)], [(:workshop, each(Role.all), 20, 20)])
    == ["10-20", "20-40"]
  expect carried_in([(0, 10), (40, 40), (71, 80)]).is_empty()
}

test "no other role is carried over a gap" {
  role = each(Role.all)
  expect carried_in([], [(:workshop, role, 0, 10), (:workshop, role, 40, 50)]).size
    == Int(role == :mine_wait)
}

// A wait that follows a gap. Another record may begin in or near that gap.
data Step { gap: Length, lasts: Length, is_access: Bool, source: Source, other: Other? }
data Other { role: Role, source: Source, after: Length, is_early: Bool, lasts: Length }

// These add up to the limit, and to a minute each side of it.
table Length | minutes: Int {
  half_hour  | 30
  nothing    | 0
  one        | 1
  under_hour | 59
  hour       | 60
  over_hour  | 61
}

// A truck's log of waits. Dispatch may have one record beneath them all. Access is a second wait,
// with the best or worst rank.
data WaitLog { ranks: List<Role>, is_access_first: Bool, beneath: Role?, steps: [Step; 4] }

const whole = Span { start: 0, end: 600 }

fn WaitLog.records(self) -> List<Record> {
  tree = helpers.tree_ranking(@ranks)
  access = Leaf { position: 99, rank: if @is_access_first { -1 } else { 99 }, role: :mine_wait }
  var records = List<Record>(), now = 1
  if @beneath is some(role) {
    records.push(helpers.record(tree, role, whole.start, whole.end))
  }

  for step in @steps {
    if step.other is some(other) {
      start = now + other.after.minutes - Int(other.is_early)
      end = start + other.lasts.minutes
      records.push(helpers.record(tree, other.role, start, end, other.source))
    }

    now += step.gap.minutes
    wait = helpers.record(tree, :mine_wait, now, now + step.lasts.minutes)
    category = if step.is_access { access } else { wait.category }
    records.push(Record { ..wait, category, source: step.source })
    now += step.lasts.minutes
  }

  records
}

fn WaitLog.timeline(self, records: [Record]) -> Timeline {
  Timeline(records, helpers.tree_ranking(@ranks).unrecorded)
}

fn WaitLog.verdicts(self, records: [Record]) -> List<Verdict> {
  @timeline(records)
    .during(whole)
    .flat_map(piece => List.filled(piece.span.minutes(), piece.verdict))
}

fn minutes_in(span: Span) -> List<Int> { List.filled_by(span.minutes(), at => span.start + at) }

test "each minute counts as if a record covered the gaps that a wait is carried over" (
  log: WaitLog,
) {
  records = log.records()
  var covers = minutes_in(whole).flat_map(minute => model.carried_gaps(records, minute))
  covers.dedup()
  as_if = log.verdicts(records + covers.map(cover => Record { ..cover, line: 1 }))
  for minute, verdict in log.verdicts(records) {
    expect Verdict { ..verdict, evidence: as_if[minute].evidence, is_carried: false }
      == as_if[minute]

    // Where such a record would be cited, the first of those that reopen the wait is.
    expect verdict.is_carried == (as_if[minute].evidence is some(cited) and cited.line == 1)
    if verdict.is_carried {
      expect verdict.evidence == records.first_where(record => {
        record.category == verdict.category
          and record.span.minutes() > 0
          and record.span.start == as_if[minute].evidence?.span.end
      })
    } else {
      expect verdict == as_if[minute]
    }

    modeled = model.judge(records, minute)
    expect (verdict.category.role, verdict.downtime) == (modeled.role, modeled.downtime)
  }
}

test "a wait that's closed and reopened within the hour counts as one that was left to run" (
  log: WaitLog,
  closed: helpers.Early,
  gap: Length,
) {
  if gap.minutes > 60 { return }

  // The truck doesn't work, and the workshop logs nothing but waits.
  others = log.records().filter(record => {
    record.category.role != :working
      and (record.source != :workshop or record.category.role is :mine_wait | :mine_stop)
  })

  tree = helpers.tree_ranking(log.ranks)
  left_to_run = log.verdicts(others + [helpers.record(tree, :mine_wait, -1, whole.end)])
  first = helpers.record(tree, :mine_wait, -1, closed)
  second = helpers.record(tree, :mine_wait, closed + gap.minutes, whole.end)
  for minute, verdict in log.verdicts(others + [first, second]) {
    expect verdict.category == left_to_run[minute].category
    expect verdict.downtime == left_to_run[minute].downtime and verdict.downtime != :contractor
  }
}

test "a wait's gap takes no work, and changes no failure" (log: WaitLog) {
  records = log.records()
  for minute, verdict in log.verdicts(records) {
    expect (verdict.category.role == :working)
      == (model.judge_as_written(records, minute).role == :working)
  }

  starts = Failures(log.timeline(records)).starts
  expect starts.size == model.failures(records, whole)
  for start in starts {
    expect model.failures(records, Span { start, end: start + 1 }) == 1
  }
}

test "no minute is charged because a wait was logged, in another's gap or beside it" (
  log: WaitLog,
) {
  records = log.records()
  with_all = log.verdicts(records)
  for wait in records.filter(record => record.category.role is :mine_wait | :mine_stop) {
    without = log.verdicts(records.filter(record => record != wait))
    for minute, verdict in with_all {
      if verdict.downtime == :contractor { expect without[minute].downtime == :contractor }
    }
  }
}
