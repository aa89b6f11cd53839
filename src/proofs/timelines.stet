// Why a window's verdict is the one that the rules give each of its minutes.
part of timelines

spec fn is_right_for(verdict: Verdict, window: Window, unrecorded: Leaf) -> Bool {
  is_judged_fairly(Stretch { span: window.span, verdict }, window.truck_records, unrecorded)
}

// Outside a handover, it's enough to judge the window's records and the carried waits together.
proof fn fair_is_right(verdict: Verdict, window: Window, carried: [Record], unrecorded: Leaf) {
  spec truck_records = window.truck_records

  require rules.is_fair(verdict, window.active + carried, unrecorded)
  require verdict.is_carried == rules.is_carried(verdict.category, window.active, carried)
  require every minute in window.span.start..window.span.end {
    rules.are_alike(carried, rules.carried_at(truck_records, minute))
  }

  require if window.active.size + carried.size == 0 and rules.has_distinct_ranks(truck_records) {
    every minute in window.span.start..window.span.end {
      not rules.is_handover(truck_records, minute)
    }
  }

  claim is_right_for(verdict, window, unrecorded)

  prove every minute in window.span.start..window.span.end {
    rules.is_right_at(verdict, truck_records, minute, unrecorded)
  } by {
    fair_is_right_at(verdict, window, carried, minute, unrecorded)
  }
}

proof fn fair_is_right_at(
  verdict: Verdict,
  window: Window,
  carried: [Record],
  minute: Int,
  unrecorded: Leaf,
) {
  spec truck_records = window.truck_records
  spec active = window.active

  require window.span.has(minute)
  require rules.are_alike(carried, rules.carried_at(truck_records, minute))
  require rules.is_fair(verdict, active + carried, unrecorded)
  require verdict.is_carried == rules.is_carried(verdict.category, active, carried)
  require if active.size + carried.size == 0 and rules.has_distinct_ranks(truck_records) {
    not rules.is_handover(truck_records, minute)
  }

  claim rules.is_right_at(verdict, truck_records, minute, unrecorded)

  spec in_force = rules.in_force_at(truck_records, minute)
  windows.active_are_written(window)
  rules.order_is_ignored(verdict, active + carried, in_force, unrecorded)
}

// Whatever fills a gap, the window's own records say whether it's a breakdown.
proof fn breakdown_is_written(verdict: Verdict, window: Window, unrecorded: Leaf) {
  require window.span.start < window.span.end, is_right_for(verdict, window, unrecorded)
  claim if rules.has_distinct_ranks(window.truck_records) {
    verdict.is_breakdown == rules.is_breakdown(window.active)
  }

  if rules.has_distinct_ranks(window.truck_records) {
    spec now = window.span.start
    windows.active_are_written(window)
    rules.gaps_change_no_work(verdict, window.truck_records, now, unrecorded)
    rules.alike_count_alike(window.active, rules.written_at(window.truck_records, now))
  }
}
