// The rules, in the contract's terms. Only claims use these, and they call none of the code that
// they judge, so that one mistake can't change both.
//
// Each part has one subject, and they're listed in the order to read them. This file puts the first
// four together. Throughout, `truck_records` are all of one truck's records, and `minute_records`
// are just those that have a say in one minute.
part rules/minutes, rules/failures, rules/waits, rules/handovers
part rules/totals, rules/statements, rules/slips
part rules/former_names, proofs/rules

import ./calendars { Period }
import ./categories { Leaf, Role }
import ./contracts { Contract, Term }
import ./spans { Span }
import ./verdicts { Record, Verdict }

// The records that cover this minute.
pub spec fn written_at(truck_records: [Record], minute: Int) -> [Record] {
  truck_records.filter(record => record.span.start <= minute < record.span.end)
}

// A minute that has a record, or that a wait is carried over, is never a handover.
pub spec fn is_right_at(
  verdict: Verdict,
  truck_records: [Record],
  minute: Int,
  unrecorded: Leaf,
) -> Bool {
  written = written_at(truck_records, minute)
  carried = carried_at(truck_records, minute)
  in_force = in_force_at(truck_records, minute)
  next = written_at(truck_records, next_recorded(truck_records, minute))
  (if has_distinct_ranks(truck_records) {
    verdict.is_handover == is_handover(truck_records, minute)
  })
    and if verdict.is_handover {
      in_force.size == 0 and is_fair_handover(verdict, next, unrecorded)
    } else {
      is_fair(verdict, in_force, unrecorded)
        and verdict.is_carried == is_carried(verdict.category, written, carried)
    }
}

// All of one truck's records, the category of the minutes that they leave out, and its contract.
pub spec data History { records: List<Record>, unrecorded: Leaf, contract: Contract? }

pub spec fn History.is_from_one_tree(self) -> Bool {
  has_distinct_ranks(@records) and @unrecorded.role == :unrecorded
}

// The records that cover this minute.
pub spec fn History.at(self, minute: Int) -> [Record] {
  claim if @is_from_one_tree() { has_distinct_ranks(result) }

  written_at(@records, minute)
}

// Those, and the records of any wait that's carried over it.
pub spec fn History.in_force_at(self, minute: Int) -> [Record] {
  claim if @is_from_one_tree() { has_distinct_ranks(result) }

  in_force_at(@records, minute)
}

pub spec fn History.is_handover_at(self, minute: Int) -> Bool { is_handover(@records, minute) }
