// What follows from the rules alone, for any module's proofs to use.
part of rules

// Neither the records' order nor a repeated one matters.
pub proof fn order_is_ignored(
  verdict: Verdict,
  some_order: [Record],
  other: [Record],
  unrecorded: Leaf,
) {
  require every record in some_order { other.has(record) }
  require every record in other { some_order.has(record) }
  require is_fair(verdict, some_order, unrecorded)
  claim is_fair(verdict, other, unrecorded)
}

// Neither a handover nor a wait that runs through a gap has a say in what's work or a breakdown.
pub proof fn gaps_change_no_work(
  verdict: Verdict,
  truck_records: [Record],
  minute: Int,
  unrecorded: Leaf,
) {
  require has_distinct_ranks(truck_records), is_right_at(verdict, truck_records, minute, unrecorded)

  spec written = written_at(truck_records, minute)
  claim verdict.is_breakdown == is_breakdown(written)
  claim if unrecorded.role != :working {
    (verdict.category.role == :working) == is_led_by(:working, written)
  }

  prove has_distinct_ranks(in_force_at(truck_records, minute))
  prove is_led_by(:working, in_force_at(truck_records, minute)) == is_led_by(:working, written)
}
