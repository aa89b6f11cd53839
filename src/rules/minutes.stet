// What one minute counts as, going by its records: which category takes it, and who answers for it.
part of rules

pub spec fn is_contractors(role: Role) -> Bool { role is :repair | :service | :contractor_wait }

pub spec fn is_mines_wait(role: Role) -> Bool { role is :mine_wait | :mine_stop }

// Which of a minute's records have a say in a question.
pub spec type Among = all | mines_waits | all_but_blasts | all_but_mines_waits | all_but_waits

spec fn is_among(role: Role, among: Among) -> Bool {
  match among {
    :all => true
    :mines_waits => is_mines_wait(role)
    :all_but_blasts => role != :mine_stop
    :all_but_mines_waits => not is_mines_wait(role)
    :all_but_waits => not is_mines_wait(role) and role != :contractor_wait
  }
}

// A record gives this category, and none that has a say gives one with a better rank.
pub spec fn leads(leaf: Leaf, minute_records: [Record], among: Among) -> Bool {
  is_among(leaf.role, among)
    and (any record in minute_records { record.category == leaf })
    and every record in minute_records {
      if is_among(record.category.role, among) { leaf.rank <= record.category.rank }
    }
}

// The best-ranked record has this role.
pub spec fn is_led_by(role: Role, minute_records: [Record]) -> Bool {
  any record in minute_records {
    record.category.role == role and leads(record.category, minute_records, :all)
  }
}

pub spec fn is_held_up(minute_records: [Record]) -> Bool {
  any record in minute_records { is_mines_wait(record.category.role) }
}

// The best-ranked record is one of the contractor's.
pub spec fn is_led_by_contractor(minute_records: [Record]) -> Bool {
  any record in minute_records {
    leads(record.category, minute_records, :all) and is_contractors(record.category.role)
  }
}

pub spec fn is_charged(minute_records: [Record]) -> Bool {
  is_led_by_contractor(minute_records) and not is_held_up(minute_records)
}

// The best rank takes a minute, unless it's the contractor's and the mine held the work up. Then
// the best of the mine's waits does.
pub spec fn takes(leaf: Leaf, minute_records: [Record], unrecorded: Leaf) -> Bool {
  if minute_records.size == 0 { return leaf == unrecorded }
  if not is_held_up(minute_records) { return leads(leaf, minute_records, :all) }
  (leads(leaf, minute_records, :all) and not is_contractors(leaf.role))
    or (leads(leaf, minute_records, :mines_waits) and is_led_by_contractor(minute_records))
}

// The truck wasn't fit to work. A blast says nothing of that.
pub spec fn is_down(minute_records: [Record]) -> Bool {
  any record in minute_records {
    leads(record.category, minute_records, :all_but_blasts)
      and record.category.role is :repair | :service | :contractor_wait | :mine_wait | :damage
  }
}

// Beneath any waits, the best-ranked record says that the truck had a fault.
pub spec fn is_breakdown(minute_records: [Record]) -> Bool {
  any record in minute_records {
    leads(record.category, minute_records, :all_but_waits) and record.category.role == :repair
  }
}

// This holds of any one tree's categories. Without it, the records' order could settle a question.
pub spec fn has_distinct_ranks(minute_records: [Record]) -> Bool {
  every one in minute_records {
    every other in minute_records {
      if one.category.rank == other.category.rank { one.category == other.category }
    }
  }
}

// The verdict is right for a minute that these records cover, if it isn't in a handover.
pub spec fn is_fair(verdict: Verdict, minute_records: [Record], unrecorded: Leaf) -> Bool {
  is_recorded = minute_records.size > 0
  takes(verdict.category, minute_records, unrecorded)
    and not verdict.is_handover
    and (verdict.downtime == :contractor) == (is_recorded and is_contractors(verdict.category.role))
    and (verdict.evidence is not none) == is_recorded
    and (if verdict.evidence is some(cited) {
      minute_records.has(cited) and cited.category == verdict.category
    })
    and if has_distinct_ranks(minute_records) {
      (verdict.downtime is not none) == is_down(minute_records)
        and verdict.is_breakdown == is_breakdown(minute_records)
    }
}
