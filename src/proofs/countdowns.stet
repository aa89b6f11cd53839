// Why counting down span by span ends a breakdown just when the rules do, minute by minute.
part of countdowns

// At `now`, it would take exactly `needed` more minutes of such work to end every breakdown.
pub spec fn needs(work: Work, truck_records: [Record], now: Int, needed: Int) -> Bool {
  0 <= needed <= minutes_to_mend
    and (every broke in spans.earliest..now {
      if rules.is_breakdown(rules.written_at(truck_records, broke)) {
        rules.minutes_worked(work, truck_records, broke + 1, now) + needed >= minutes_to_mend
      }
    })
    and if needed > 0 {
      any broke in spans.earliest..now {
        rules.is_breakdown(rules.written_at(truck_records, broke))
          and rules.minutes_worked(work, truck_records, broke + 1, now) + needed == minutes_to_mend
      }
    }
}

proof fn through_minute(work: Work, truck_records: [Record], minute: Int, needed: Int) {
  require spans.earliest <= minute, needs(work, truck_records, minute, needed)

  spec written = rules.written_at(truck_records, minute)
  spec left = needed_after(needed, 1, rules.is_breakdown(written), rules.is_work(work, written))
  claim rules.is_unmended(work, truck_records, minute) == (needed > 0)
  claim needs(work, truck_records, minute + 1, left)

  prove every broke in spans.earliest..minute {
    rules.minutes_worked(work, truck_records, broke + 1, minute + 1)
      == rules.minutes_worked(work, truck_records, broke + 1, minute)
        + Int(rules.is_work(work, written))
  }
}

pub proof fn through_span(
  work: Work,
  truck_records: [Record],
  start: Int,
  end: Int,
  is_breakdown: Bool,
  is_work: Bool,
  needed: Int,
) {
  require spans.earliest <= start < end, needs(work, truck_records, start, needed)
  require every minute in start..end {
    written = rules.written_at(truck_records, minute)
    rules.is_breakdown(written) == is_breakdown and rules.is_work(work, written) == is_work
  }

  decreases end - start
  claim needs(work, truck_records, end, needed_after(needed, end - start, is_breakdown, is_work))
  claim rules.is_unmended(work, truck_records, start) == (needed > 0)
  claim if is_breakdown {
    every minute in start + 1..end { rules.is_unmended(work, truck_records, minute) }
  }

  through_minute(work, truck_records, start, needed)
  if start + 1 < end {
    left = needed_after(needed, 1, is_breakdown, is_work)
    through_span(work, truck_records, start + 1, end, is_breakdown, is_work, left)
  }
}
