// The brief's promises, from a fleet's records to the figures of its account. Where rules.stet says
// what the answer is, these say what harm can't come of it.
part proofs/guarantees

import ./accounts { Account, Truck, failures_of, minutes_of }
import ./calendars { Period }
import ./categories { Leaf, Role, Tree }
import ./rules { History, Measure }
import ./spans { Span }
import ./statements { Statement }
import ./timelines { Stretch }
import ./verdicts { Record, Verdict }

// The summary's `contract_%` is the share of the fleet's minutes under contract that aren't the
// contractor's downtime. It excuses no service, and so isn't the figure that's paid on.
pub proof fn contract_availability_follows_the_records(tree: Tree, trucks: [Truck], span: Span) {
  spec elapsed = minutes_of(:elapsed, trucks, span)
  claim if Account(tree, trucks, span) returns account
      and account.contract_availability() returns figure {
    accounts.is_ratio(
      figure,
      100 * (elapsed - minutes_of(:contractor_downtime, trucks, span)),
      elapsed,
    )
  }
}

// `longer` has the same contract and all the same records, and any others are waits for the mine.
pub spec fn only_adds_waits(longer: History, history: History) -> Bool {
  longer.contract == history.contract
    and (every record in history.records { longer.records.has(record) })
    and every record in longer.records {
      history.records.has(record) or record.category.role is :mine_wait | :mine_stop
    }
}

// No wait for the mine lowers the summary's `contract_%` or adds a failure, whichever trucks it
// holds up, whenever it is and however it's ranked.
pub proof fn waiting_never_costs_the_summary(
  tree: Tree,
  trucks: [Truck],
  held_up: [Truck],
  span: Span,
) {
  require held_up.size == trucks.size
  require every at, truck in trucks { only_adds_waits(held_up[at].history, truck.history) }
  claim if Account(tree, trucks, span) returns was and Account(tree, held_up, span) returns now {
    now.failures <= was.failures
      and if was.contract_availability() returns some(before)
          and now.contract_availability() returns after {
            after is some(figure) and figure >= before
          }
  }

  fleet_is_no_worse(trucks, held_up, span)
}

// What a statement requires.
pub spec fn has_terms(trucks: [Truck], month: Period) -> Bool {
  month.month_minutes is not none and every truck in trucks { truck.contract is not none }
}

// No wait for the mine shrinks the allowance or uses any of it up, or lowers `paid_%` or the
// margin.
pub proof fn waiting_never_costs_the_statement(
  tree: Tree,
  trucks: [Truck],
  held_up: [Truck],
  month: Period,
) {
  require has_terms(trucks, month), held_up.size == trucks.size
  require every at, truck in trucks { only_adds_waits(held_up[at].history, truck.history) }
  claim if Statement(tree, trucks, month) returns was
      and Statement(tree, held_up, month) returns now {
    now.allowance == was.allowance
      and now.excused <= was.excused
      and (if was.margin() returns margin and now.margin() returns now_margin {
        now_margin >= margin
      })
      and if was.paid_availability() returns some(paid)
          and now.paid_availability() returns now_paid {
            now_paid is some(figure) and figure >= paid
          }
  }

  statement_is_no_worse(trucks, held_up, month)
  fleet_is_within_bounds(trucks, month)
}

// However large the allowance, all of the contractor's repairs and own waits are charged.
pub proof fn only_service_is_excused(tree: Tree, trucks: [Truck], month: Period) {
  require has_terms(trucks, month)
  claim if Statement(tree, trucks, month) returns statement
      and statement.charged() returns charged {
    0 <= statement.excused <= statement.allowance
      and trucks.sum(truck => repairs_and_waits(truck.history, month.span.start, month.span.end))
        <= charged
        <= statement.elapsed
  }

  fleet_is_within_bounds(trucks, month)
}

// Counts the minutes under contract that a repair, a handover or the contractor's own wait takes.
pub spec fn repairs_and_waits(history: History, start: Int, end: Int) -> Int {
  range_list(start, end)
    .count(minute => history.is_under_contract_at(minute) and is_repair_or_wait(history, minute))
}

pub spec fn is_repair_or_wait(history: History, minute: Int) -> Bool {
  records = history.in_force_at(minute)
  history.is_handover_at(minute)
    or (not rules.is_held_up(records)
      and (rules.is_led_by(:repair, records) or rules.is_led_by(:contractor_wait, records)))
}

// However a fleet is split, the same service is excused. So no truck's allowance covers another.
pub proof fn allowances_are_not_pooled(tree: Tree, trucks: [Truck], at: Size, month: Period) {
  require has_terms(trucks, month), at <= trucks.size
  claim if Statement(tree, trucks, month) returns fleet
      and Statement(tree, trucks[..at], month) returns first
      and Statement(tree, trucks[at..], month) returns rest {
    fleet.excused == first.excused + rest.excused
  }
}

// A record of another month changes a statement only by making or unmaking a handover or a wait's
// gap in this one. Service that's done then takes none of this month's allowance, and an allowance
// that's left over then adds nothing to it.
pub proof fn other_months_are_ignored(tree: Tree, truck: Truck, other: Truck, month: Period) {
  require has_terms([truck], month), truck.contract == other.contract
  require every minute in month.span.start..month.span.end {
    truck.history.at(minute) == other.history.at(minute)
  }

  claim if Statement(tree, [truck], month) returns one
      and Statement(tree, [other], month) returns two {
    (one.elapsed, one.allowance, one.weighted_target)
        == (two.elapsed, two.allowance, two.weighted_target)
      and if have_same_waits(truck.history, other.history, month.span.start, month.span.end) {
        one == Statement { ..two, contractor_downtime: one.contractor_downtime }
          and if have_same_handovers(
            truck.history, other.history, month.span.start, month.span.end,
          ) {
            one == two
          }
      }
  }

  minutes_agree(truck.history, other.history, month.span.start, month.span.end)
}

pub spec fn have_same_waits(one: History, other: History, start: Int, end: Int) -> Bool {
  every minute in start..end {
    rules.is_held_up(one.in_force_at(minute)) == rules.is_held_up(other.in_force_at(minute))
  }
}

pub spec fn have_same_handovers(one: History, other: History, start: Int, end: Int) -> Bool {
  every minute in start..end { one.is_handover_at(minute) == other.is_handover_at(minute) }
}

// What `rules.is_fair` means for the contractor, in a minute that has these records.
pub proof fn a_fair_verdict_charges_rightly(verdict: Verdict, records: [Record], unrecorded: Leaf) {
  require rules.is_fair(verdict, records, unrecorded)

  // Waiting caused by the mine never counts against the contractor, whatever the ranks.
  claim if rules.is_held_up(records) { verdict.downtime != :contractor }

  // Nor is it booked in one of the contractor's categories.
  claim if rules.is_held_up(records) {
    verdict.category.role is not :repair | :service | :contractor_wait
  }

  // Only those categories are charged, and the category is one that a record gives.
  claim if verdict.downtime == :contractor {
    verdict.category.role is :repair | :service | :contractor_wait
  }

  claim if records.size > 0 {
    any record in records { record.category == verdict.category }
  }

  // With no such wait, the best rank decides, and is charged whenever it's the contractor's.
  claim if records.size > 0 and not rules.is_held_up(records) {
    (every record in records { verdict.category.rank <= record.category.rank })
      and (verdict.downtime == :contractor)
        == (verdict.category.role is :repair | :service | :contractor_wait)
  }

  claim if records.size == 0 { verdict.category == unrecorded and verdict.downtime is none }
}

// If the mine holds up a minute that would have been charged, it's booked as waiting and as the
// mine's downtime, in the category of one of the mine's waits. It's never repair time.
pub proof fn waiting_is_split_from_repair(history: History, longer: History, minute: Int) {
  require longer.is_from_one_tree(), only_adds_waits(longer, history)
  require rules.is_charged(history.at(minute)), rules.is_held_up(longer.in_force_at(minute))

  spec records = longer.in_force_at(minute)
  claim longer.adds_to(:waiting, minute)
  claim longer.adds_to(:mine_waiting, minute)
  claim not longer.adds_to(:broken, minute)
  claim not longer.adds_to(:contractor_downtime, minute)
  claim every leaf: Leaf {
    if rules.takes(leaf, records, longer.unrecorded) { leaf.role is :mine_wait | :mine_stop }
  }

  minute_gains_waits(history, longer, minute)
  stays_down(history.at(minute), records)
}

// A truck can't fail twice without 15 minutes' work between, however many records its breakdown
// has.
pub proof fn one_failure_until_it_works(tree: Tree, truck: Truck, span: Span) {
  require truck.history.worked(span.start, span.end) < 15
  claim if Account(tree, [truck], span) returns account { account.failures <= 1 }

  fails_once(truck.history, span.start, span.end)
}

// A truck that does 15 minutes' work while it's `sound`, and then breaks down, has failed, whatever
// its repair then waits for. The work needn't be in a row, or within `span`, or under contract.
pub proof fn no_breakdown_is_missed(tree: Tree, truck: Truck, span: Span, sound: Span, broke: Int) {
  require span.start <= sound.end <= broke < span.end
  require every minute in sound.end..=broke { truck.history.is_under_contract_at(minute) }
  require every minute in sound.start..sound.end { not truck.history.is_breakdown_at(minute) }
  require truck.history.worked(sound.start, sound.end) >= 15, truck.history.is_breakdown_at(broke)
  claim if Account(tree, [truck], span) returns account { account.failures >= 1 }

  fails_after_mending(truck.history, sound.end, broke)
  prove every first in sound.end..=broke {
    if truck.history.fails_at(first) { truck.history.failures(span.start, span.end) >= 1 }
  } by {
    prove range_list(span.start, span.end)[first - span.start] == first
  }
}

// The minute is in a gap of 60 minutes or less, which comes while a breakdown is under way and ends
// where the job is taken up again. Here the mine's waits are records like any others.
pub spec fn is_in_short_gap(history: History, minute: Int) -> Bool {
  history.is_unmended_at(minute) and any start in minute - 59..=minute {
    any end in minute + 1..=start + 60 {
      history.at(start - 1).size > 0
        and (every between in start..end { history.at(between).size == 0 })
        and rules.is_taken_up(history.at(end))
    }
  }
}

// The handovers are exactly the short gaps that no wait is carried over, and that would still be
// such without the mine's waits.
pub proof fn handovers_are_the_short_gaps(history: History, bare: History, minute: Int) {
  require only_adds_waits(history, bare)
  require every record in bare.records { not rules.is_mines_wait(record.category.role) }
  claim history.is_handover_at(minute)
    == (is_in_short_gap(history, minute)
      and is_in_short_gap(bare, minute)
      and history.in_force_at(minute).size == 0)

  handover_is_in_short_gap(history, minute)
  waits_make_no_handover(bare, history, minute)
  short_gap_is_handover(history, bare, minute)
}

// A minute that somebody recorded, or that a wait is carried over, has just the verdict that those
// records give it. Any other is either unrecorded and not charged, or a handover, which is never a
// breakdown or work, and so has no say in the failures.
pub proof fn only_gaps_change(truck: Truck, stretch: Stretch, minute: Int) {
  require truck.timeline.stretches.has(stretch), stretch.span.has(minute)

  spec verdict = stretch.verdict
  spec records = truck.history.in_force_at(minute)
  claim if records.size > 0 {
    rules.is_fair(verdict, records, truck.history.unrecorded)
  } else if truck.history.is_handover_at(minute) {
    verdict.category.role is :repair | :contractor_wait
      and verdict.downtime == :contractor
      and not verdict.is_breakdown
      and not truck.history.fails_at(minute)
  } else {
    verdict.category == truck.history.unrecorded and verdict.downtime is none
  }
}

// If a wait is closed and reopened within the hour, and in between the truck has no work and the
// workshop logs only the mine's waits, none of that gap is charged.
pub proof fn a_reopened_wait_is_never_charged(
  tree: Tree,
  truck: Truck,
  closed: Record,
  reopened: Record,
  gap: Span,
) {
  require truck.history.records.has(closed), truck.history.records.has(reopened)
  require closed.category.role == :mine_wait, reopened.category == closed.category
  require closed.span.start < closed.span.end, reopened.span.start < reopened.span.end
  require gap.start == closed.span.end, gap.end == reopened.span.start, gap.end - gap.start <= 60
  require every minute in gap.start..gap.end {
    every record in truck.history.at(minute) {
      record.category.role is :mine_wait | :mine_stop
        or (record.category.role != :working and record.source != :workshop)
    }
  }

  claim if Account(tree, [truck], gap) returns account { account.contractor_downtime == 0 }

  gap_is_clear(truck.history, gap)
  prove every minute in gap.start..gap.end {
    not truck.history.adds_to(:contractor_downtime, minute)
  } by {
    prove rules.carried_at(truck.history.records, minute).has(reopened)
  }
}

// The work and the failures are those of the written records, whatever fills the gaps.
pub proof fn gaps_take_no_work(truck: Truck, stretch: Stretch, minute: Int) {
  require truck.timeline.stretches.has(stretch), stretch.span.has(minute)

  spec history = truck.history
  claim (stretch.verdict.category.role == :working) == history.is_working_at(minute)
  claim history.adds_to(:working, minute) == history.is_working_at(minute)
  claim stretch.verdict.is_breakdown == history.is_breakdown_at(minute)

  rules.gaps_change_no_work(stretch.verdict, history.records, minute, history.unrecorded)
}

// The shifts' failures and minutes add up to the whole report's, and so do the months'. So a
// breakdown that crosses from one to the next is counted in just one of them.
pub proof fn periods_add_up(trucks: [Truck], periods: [Period], whole: Span, measure: Measure) {
  require calendars.divides(periods, whole.start, whole.end)
  decreases periods.size
  claim periods.sum(period => period.span.minutes()) == whole.minutes()
  claim periods.sum(period => failures_of(trucks, period.span)) == failures_of(trucks, whole)
  claim periods.sum(period => minutes_of(measure, trucks, period.span))
    == minutes_of(measure, trucks, whole)

  if periods.last() is some(last) {
    earlier = Span { ..whole, end: last.span.start }
    periods_add_up(trucks, periods[..periods.size - 1], earlier, measure)
    fleet_joins(trucks, earlier, last.span, measure)
  }
}
