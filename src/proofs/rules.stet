// What follows from the rules alone, for any module's proofs to use.
part of rules

// They have the same records, perhaps in another order or with some repeated.
pub spec fn are_alike(one: [Record], other: [Record]) -> Bool {
  (every record in one { other.has(record) }) and every record in other { one.has(record) }
}

pub proof fn alike_count_alike(one: [Record], other: [Record]) {
  require are_alike(one, other)
  claim is_breakdown(one) == is_breakdown(other)
  claim is_work(:beneath_waits, one) == is_work(:beneath_waits, other)
}

// Neither the records' order nor a repeated one matters.
pub proof fn order_is_ignored(
  verdict: Verdict,
  some_order: [Record],
  other: [Record],
  unrecorded: Leaf,
) {
  require are_alike(some_order, other), is_fair(verdict, some_order, unrecorded)
  claim is_fair(verdict, other, unrecorded)
}

// Neither a handover nor a carried wait has a say in what's work or a breakdown.
pub proof fn gaps_change_no_work(
  verdict: Verdict,
  truck_records: [Record],
  minute: Int,
  unrecorded: Leaf,
) {
  require has_distinct_ranks(truck_records), is_right_at(verdict, truck_records, minute, unrecorded)

  spec written = written_at(truck_records, minute)
  claim verdict.is_breakdown == is_breakdown(written)
  claim if unrecorded.role != :working {
    (verdict.category.role == :working) == is_led_by(:working, written)
  }

  prove has_distinct_ranks(in_force_at(truck_records, minute))
  prove is_led_by(:working, in_force_at(truck_records, minute)) == is_led_by(:working, written)
}
