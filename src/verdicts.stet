// Decides one minute of one truck, from the records that cover it.
import ./categories { Leaf, Party, Role }
import ./rules
import ./spans { Span }

pub type Source = dispatch | workshop | blasts

// What one source says that a truck was doing. `span` and `category` decide its own minutes, and
// `source` has a say in whether another's wait is carried over them.
pub data Record {
  span: Span,
  category: Leaf,
  source: Source = :dispatch,
  line: Size = 0,
  is_open: Bool = false,  // its file gave no end, so `span` runs to the end of time
}

// Where it was read from, as in workshop.csv:2.
pub fn Record.place(self) -> Text { "{@source}.csv:{@line}" }

pub data Verdict {
  category: Leaf,
  downtime: Party?,    // who answers for it, or none if the truck was available
  is_breakdown: Bool,  // the truck was down with a fault, whether or not the repair had to wait
  evidence: Record?,   // the record that gave the category, or none if there was none
  // No record covers the minute, and `evidence` is what's cited for the minute after the gap.
  is_handover: Bool = false,
  // A wait that's carried over a gap took the minute, and `evidence` is its record after the gap.
  is_carried: Bool = false,
}

// Returns the best-ranked record of those whose role counts. A tie goes to the first.
pub fn best(records: [Record], counts: pure fn(Role) -> Bool) -> Record? {
  claim if result is some(chosen) { records.has(chosen) and counts(chosen.category.role) }
  claim every record in records {
    if counts(record.category.role) {
      result is some(chosen) and chosen.category.rank <= record.category.rank
    }
  }

  var found: Record? = none
  for record in records {
    if not counts(record.category.role) { continue }
    if found is some(leader) and leader.category.rank <= record.category.rank { continue }
    found = record
  }

  found
}

// The best rank decides, except that the contractor is never given a minute that the mine held up.
fn deciding_record(records: [Record]) -> Record? {
  leader = try best(records, _ => true)
  if leader.category.role.downtime != :contractor { return leader }
  best(records, role => role.is_waiting_on_mine()) else leader
}

// A blast stops every truck, and so says nothing of whether one is fit. The other records do.
fn downtime(deciding: Role, records: [Record]) -> Party? {
  if deciding != :mine_stop { return deciding.downtime }
  beneath = try best(records, role => role != :mine_stop)
  if beneath.category.role.downtime is none { none } else { :mine }
}

// Looks beneath any waits for why the truck is stopped. So a breakdown that the workshop puts down
// to an accident isn't a fault, but one that's waiting for a crane is.
fn has_fault(records: [Record]) -> Bool {
  cause = best(records, role => role is not :mine_stop | :mine_wait | :contractor_wait)
  cause is some(record) and record.category.role == :repair
}

pub fn judge(records: [Record], unrecorded: Leaf) -> Verdict {
  claim rules.is_fair(result, records, unrecorded) and not result.is_carried

  // A breakdown that has to wait is the mine's downtime. This adds just the case of two categories
  // that share a rank, which `is_fair` leaves open. What else follows from `is_fair` is in
  // `guarantees.a_fair_verdict_charges_rightly`.
  claim if rules.is_held_up(records) and result.is_breakdown { result.downtime == :mine }

  record = deciding_record(records) else return Verdict {
    category: unrecorded,
    downtime: none,
    is_breakdown: false,
    evidence: none,
  }

  party = downtime(record.category.role, records)
  Verdict {
    category: record.category,
    downtime: party,
    is_breakdown: party is not none and has_fault(records),
    evidence: record,
  }
}
