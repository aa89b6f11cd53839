// What a minute counts as, and which records are refused, in the contract's terms. Only claims use
// these, and they call none of the code that they judge, so that one slip can't change both.
import ./calendars { Period }
import ./categories { Leaf, Role }
import ./contracts { Contract, Term }
import ./spans { Span }
import ./verdicts { Record, Verdict }

pub spec fn is_contractors(role: Role) -> Bool { role is :repair | :service | :contractor_wait }

pub spec fn is_mines_wait(role: Role) -> Bool { role is :mine_wait | :mine_stop }

// Which of a minute's records have a say in a question.
pub spec type Among = all | mines_waits | all_but_blasts | all_but_mines_waits | all_but_waits

spec fn is_among(role: Role, among: Among) -> Bool {
  match among {
    :all => true
    :mines_waits => is_mines_wait(role)
    :all_but_blasts => role != :mine_stop
    :all_but_mines_waits => not is_mines_wait(role)
    :all_but_waits => not is_mines_wait(role) and role != :contractor_wait
  }
}

// A truck's records of one minute. The rules below are about these.
pub spec fn covering(records: [Record], minute: Int) -> [Record] {
  records.filter(record => record.span.start <= minute < record.span.end)
}

// A record gives this category, and none that has a say gives one with a better rank.
pub spec fn leads(leaf: Leaf, records: [Record], among: Among) -> Bool {
  is_among(leaf.role, among)
    and (any record in records { record.category == leaf })
    and every record in records {
      if is_among(record.category.role, among) { leaf.rank <= record.category.rank }
    }
}

pub spec fn is_held_up(records: [Record]) -> Bool {
  any record in records { is_mines_wait(record.category.role) }
}

// The best-ranked record has this role.
pub spec fn is_led_by(role: Role, records: [Record]) -> Bool {
  any record in records {
    record.category.role == role and leads(record.category, records, :all)
  }
}

// The best-ranked record is one of the contractor's.
pub spec fn is_in_his_hands(records: [Record]) -> Bool {
  any record in records {
    leads(record.category, records, :all) and is_contractors(record.category.role)
  }
}

pub spec fn is_charged(records: [Record]) -> Bool {
  is_in_his_hands(records) and not is_held_up(records)
}

// The best rank takes a minute, unless it's the contractor's and the mine held him up. Then the
// best of the mine's waits does.
pub spec fn takes(leaf: Leaf, records: [Record], unrecorded: Leaf) -> Bool {
  if records.size == 0 { return leaf == unrecorded }
  if not is_held_up(records) { return leads(leaf, records, :all) }
  (leads(leaf, records, :all) and not is_contractors(leaf.role))
    or (leads(leaf, records, :mines_waits) and is_in_his_hands(records))
}

// The truck wasn't fit to work. A blast says nothing of that.
pub spec fn is_down(records: [Record]) -> Bool {
  any record in records {
    leads(record.category, records, :all_but_blasts)
      and record.category.role is :repair | :service | :contractor_wait | :mine_wait | :damage
  }
}

// Beneath any waits, the best-ranked record says that the truck had a fault.
pub spec fn is_breakdown(records: [Record]) -> Bool {
  any record in records {
    leads(record.category, records, :all_but_waits) and record.category.role == :repair
  }
}

// This holds of any one tree's categories. Without it, the records' order could settle a question.
pub spec fn has_distinct_ranks(records: [Record]) -> Bool {
  every one in records {
    every other in records {
      if one.category.rank == other.category.rank { one.category == other.category }
    }
  }
}

// The verdict is right for a minute that these records cover, if it isn't in a handover.
pub spec fn is_fair(verdict: Verdict, records: [Record], unrecorded: Leaf) -> Bool {
  is_recorded = records.size > 0
  takes(verdict.category, records, unrecorded)
    and not verdict.is_handover
    and (verdict.downtime == :contractor) == (is_recorded and is_contractors(verdict.category.role))
    and (verdict.evidence is not none) == is_recorded
    and (if verdict.evidence is some(cited) {
      records.has(cited) and cited.category == verdict.category
    })
    and if has_distinct_ranks(records) {
      (verdict.downtime is not none) == is_down(records)
        and verdict.is_breakdown == is_breakdown(records)
    }
}

// Neither the records' order nor a repeated one matters.
pub proof fn order_is_ignored(
  verdict: Verdict,
  some_order: [Record],
  other: [Record],
  unrecorded: Leaf,
) {
  require every record in some_order { other.has(record) }
  require every record in other { some_order.has(record) }
  require is_fair(verdict, some_order, unrecorded)
  claim is_fair(verdict, other, unrecorded)
}

// The truck would be working, but for any waits for the mine.
pub spec fn is_sent_to_work(records: [Record]) -> Bool {
  any record in records {
    leads(record.category, records, :all_but_mines_waits) and record.category.role == :working
  }
}

pub spec fn stops_a_wait(record: Record) -> Bool {
  record.category.role == :working
    or (record.source == :workshop and not is_mines_wait(record.category.role))
}

// The category that took the minute has no record of it, but one that reopens it later.
pub spec fn is_carried(taker: Leaf, written: [Record], reopened: [Record]) -> Bool {
  reopened.size > 0 and every record in written { record.category != taker }
}

// From here to `is_right_at`, `records` are all of a truck's.
pub spec fn is_clear(records: [Record], start: Int, end: Int) -> Bool {
  every record in records {
    if stops_a_wait(record) { min(record.span.end, end) <= max(record.span.start, start) }
  }
}

// The minute is between these two records of one wait, and the wait runs from one to the other.
pub spec fn is_gap_of_a_wait(last: Record, next: Record, records: [Record], minute: Int) -> Bool {
  next.category.role == :mine_wait
    and last.category == next.category
    and last.span.start < last.span.end <= minute < next.span.start < next.span.end
    and next.span.start - last.span.end <= 60
    and is_clear(records, last.span.end, next.span.start)
}

pub spec fn reopens(next: Record, records: [Record], minute: Int) -> Bool {
  any last in records { is_gap_of_a_wait(last, next, records, minute) }
}

// The records that reopen a wait which runs through this minute.
pub spec fn reopening(records: [Record], minute: Int) -> [Record] {
  records.filter(next => reopens(next, records, minute))
}

// A minute is judged as if those covered it too.
pub spec fn counting(records: [Record], minute: Int) -> [Record] {
  claim every record in result { records.has(record) }

  covering(records, minute) + reopening(records, minute)
}

pub spec fn minutes_sent_to_work(records: [Record], start: Int, end: Int) -> Int {
  range_list(start, end).count(minute => is_sent_to_work(covering(records, minute)))
}

// A breakdown is under way at this minute, and would be without the mine's waits.
pub spec fn is_under_way(records: [Record], minute: Int) -> Bool {
  any broke in spans.earliest..minute {
    is_breakdown(covering(records, broke)) and minutes_sent_to_work(records, broke + 1, minute) < 15
  }
}

// The first minute from this one on that has a record, or else the end of time.
pub spec fn next_recorded(records: [Record], minute: Int) -> Int {
  decreases spans.latest - minute
  claim result >= minute and (result >= spans.latest or covering(records, result).size > 0)
  claim result <= max(minute, spans.latest)
  claim every between in minute..result { covering(records, between).size == 0 }

  if minute >= spans.latest or covering(records, minute).size > 0 { return minute }
  next_recorded(records, minute + 1)
}

// Some record of this minute isn't a wait for the mine.
pub spec fn has_own_record(records: [Record], minute: Int) -> Bool {
  any record in covering(records, minute) { not is_mines_wait(record.category.role) }
}

// Nobody recorded this minute of a breakdown, no wait runs through it, and the job is taken up
// where the gap ends. The gap is 60 minutes at most, even if the mine's waits are taken as a part
// of it.
pub spec fn is_handover(records: [Record], minute: Int) -> Bool {
  end = next_recorded(records, minute)
  minute < end
    and reopening(records, minute).size == 0
    and is_under_way(records, minute)
    and is_taken_up(covering(records, end))
    and any last in end - 61..minute { has_own_record(records, last) }
}

pub spec fn is_taken_up(next: [Record]) -> Bool {
  is_led_by(:repair, next) or is_led_by(:contractor_wait, next)
}

// The verdict is right for a handover, if `next` are the records of the minute after it.
pub spec fn is_fair_handover(verdict: Verdict, next: [Record], unrecorded: Leaf) -> Bool {
  verdict.is_handover
    and not verdict.is_carried
    and leads(verdict.category, next, :all)
    and verdict.category.role is :repair | :contractor_wait
    and verdict.downtime == :contractor
    and not verdict.is_breakdown
    and verdict.evidence is some(cited)
    and next.has(cited)
    and takes(cited.category, next, unrecorded)
}

// A minute that has a record, or that a wait runs through, is never a handover.
pub spec fn is_right_at(
  verdict: Verdict,
  records: [Record],
  minute: Int,
  unrecorded: Leaf,
) -> Bool {
  (if has_distinct_ranks(records) { verdict.is_handover == is_handover(records, minute) })
    and if verdict.is_handover {
      counting(records, minute).size == 0
        and is_fair_handover(verdict, covering(records, next_recorded(records, minute)), unrecorded)
    } else {
      is_fair(verdict, counting(records, minute), unrecorded)
        and verdict.is_carried
          == is_carried(verdict.category, covering(records, minute), reopening(records, minute))
    }
}

// Neither a handover nor a wait that runs through a gap has a say in what's work or a breakdown.
pub proof fn gaps_change_no_work(
  verdict: Verdict,
  records: [Record],
  minute: Int,
  unrecorded: Leaf,
) {
  require has_distinct_ranks(records), is_right_at(verdict, records, minute, unrecorded)

  spec written = covering(records, minute)
  claim verdict.is_breakdown == is_breakdown(written)
  claim if unrecorded.role != :working {
    (verdict.category.role == :working) == is_led_by(:working, written)
  }

  prove has_distinct_ranks(counting(records, minute))
  prove is_led_by(:working, counting(records, minute)) == is_led_by(:working, written)
}

// Without a contract, every minute counts.
pub spec fn is_covered(contract: Contract?, minute: Int) -> Bool {
  some(signed) = contract else return true
  any term in signed.terms { term.span.start <= minute < term.span.end }
}

// The truck started work after an open record started, and before the report ends.
pub spec fn contradicts(work: Record, open: Record, report: Span) -> Bool {
  open.is_open
    and work.category.role == :working
    and work.span.start < work.span.end
    and open.span.start < work.span.start < report.end
}

pub spec fn has_contradiction(records: [Record], report: Span) -> Bool {
  any open in records {
    any work in records { contradicts(work, open, report) }
  }
}

// It would run on for more than 24 hours to the report's end, and isn't the contractor's downtime.
pub spec fn is_left_open(record: Record, report: Span) -> Bool {
  record.is_open
    and not is_contractors(record.category.role)
    and report.end - record.span.start > 24 * 60
}

// No dispatch or workshop record has a minute from `start` to `end`.
pub spec fn is_silent(records: [Record], start: Int, end: Int) -> Bool {
  every record in records {
    record.source == :blasts or min(record.span.end, end) <= max(record.span.start, start)
  }
}

// More than 72 hours in a row are within the report, under contract and silent.
pub spec fn is_long_silence(
  records: [Record],
  contract: Contract?,
  start: Int,
  end: Int,
  report: Span,
) -> Bool {
  report.start <= start <= end <= report.end
    and end - start > 72 * 60
    and is_silent(records, start, end)
    and every minute in start..end { is_covered(contract, minute) }
}

// The truck has some minutes under contract within the report, and all of them are silent.
pub spec fn is_never_heard(records: [Record], contract: Contract?, report: Span) -> Bool {
  (any minute in report.start..report.end { is_covered(contract, minute) })
    and every minute in report.start..report.end {
      if is_covered(contract, minute) { is_silent(records, minute, minute + 1) }
    }
}

pub spec fn has_long_silence(records: [Record], contract: Contract?, report: Span) -> Bool {
  is_never_heard(records, contract, report) or any start in report.start..=report.end {
    any end in start..=report.end { is_long_silence(records, contract, start, end, report) }
  }
}

// The totals that an account gives in minutes. A category is named by its position in the tree.
pub spec type Measure =
  | elapsed
  | working
  | waiting
  | broken
  | contractor_downtime
  | mine_waiting
  | mine_damage
  | service
  | category(Int)

// A minute that these records cover belongs in this total, if it isn't in a handover.
pub spec fn counts_as(measure: Measure, records: [Record], unrecorded: Leaf) -> Bool {
  is_working = is_led_by(:working, records)
  is_damaged = is_led_by(:damage, records)
  is_being_mended =
    (is_led_by(:repair, records) or is_led_by(:service, records)) and not is_held_up(records)
  match measure {
    :elapsed => true
    :working => is_working
    :waiting => not (is_working or is_being_mended or is_damaged)
    :broken => is_being_mended or is_damaged
    :contractor_downtime => is_charged(records)
    :mine_waiting => is_down(records) and is_held_up(records) and not is_damaged
    :mine_damage => is_damaged
    :service => is_led_by(:service, records) and not is_held_up(records)
    :category(position) => (records.size == 0 and unrecorded.position == position)
      or any record in records {
        record.category.position == position and takes(record.category, records, unrecorded)
      }
  }
}

// A handover belongs in this total, if `next` are the records of the minute after it.
pub spec fn handover_counts_as(measure: Measure, next: [Record]) -> Bool {
  match measure {
    :elapsed | :contractor_downtime => true
    :working | :mine_waiting | :mine_damage | :service => false
    :waiting => is_led_by(:contractor_wait, next)
    :broken => is_led_by(:repair, next)
    :category(position) => any record in next {
      record.category.position == position and leads(record.category, next, :all)
    }
  }
}

// All of one truck's records, the category of the minutes that they leave out, and its contract.
pub spec data History { records: List<Record>, unrecorded: Leaf, contract: Contract? }

pub spec fn History.is_from_one_tree(self) -> Bool {
  has_distinct_ranks(@records) and @unrecorded.role == :unrecorded
}

// The records that cover this minute.
pub spec fn History.at(self, minute: Int) -> [Record] {
  claim if @is_from_one_tree() { has_distinct_ranks(result) }

  covering(@records, minute)
}

// Those, and the records of any wait that runs through it.
pub spec fn History.counting_at(self, minute: Int) -> [Record] {
  claim if @is_from_one_tree() { has_distinct_ranks(result) }

  counting(@records, minute)
}

pub spec fn History.is_covered_at(self, minute: Int) -> Bool { is_covered(@contract, minute) }

pub spec fn History.is_handover_at(self, minute: Int) -> Bool { is_handover(@records, minute) }

pub spec fn History.counts_at(self, measure: Measure, minute: Int) -> Bool {
  if @is_handover_at(minute) {
    handover_counts_as(measure, @at(next_recorded(@records, minute)))
  } else {
    counts_as(measure, @counting_at(minute), @unrecorded)
  }
}

// Counts the minutes under contract from `start` to `end` that belong in this total, one at a time.
pub spec fn History.minutes(self, measure: Measure, start: Int, end: Int) -> Int {
  range_list(start, end).count(minute => @is_covered_at(minute) and @counts_at(measure, minute))
}

pub spec fn History.is_breakdown_at(self, minute: Int) -> Bool { is_breakdown(@at(minute)) }

pub spec fn History.is_working_at(self, minute: Int) -> Bool { is_led_by(:working, @at(minute)) }

pub spec fn History.worked(self, start: Int, end: Int) -> Int {
  range_list(start, end).count(minute => @is_working_at(minute))
}

// The truck broke down before this minute, however long ago, and hasn't worked 15 minutes since.
pub spec fn History.is_unmended_at(self, minute: Int) -> Bool {
  any broke in spans.earliest..minute {
    @is_breakdown_at(broke) and @worked(broke + 1, minute) < 15
  }
}

// A failure is the first minute of a breakdown, whether or not the truck is under contract. Only
// written records have a say in it, so no handover does, and nor does a wait's gap.
pub spec fn History.fails_at(self, minute: Int) -> Bool {
  @is_breakdown_at(minute) and not @is_unmended_at(minute)
}

// A failure only counts if its first minute is under contract.
pub spec fn History.failures(self, start: Int, end: Int) -> Int {
  range_list(start, end).count(minute => @is_covered_at(minute) and @fails_at(minute))
}

pub spec fn History.terms(self) -> [Term] {
  if @contract is some(signed) { signed.terms } else { [] }
}

// The minutes of `span` that elapsed under this row of the contract.
pub spec fn elapsed_under(term: Term, span: Span) -> Int {
  range_list(span.start, span.end).count(minute => term.span.start <= minute < term.span.end)
}

// Each row gives its hours × 60 × its elapsed minutes ÷ the whole month's, and their total is
// rounded down. A Decimal's `units` are hundredths.
pub spec fn History.allowance(self, month: Period) -> Int {
  whole = month.month_minutes else return 0
  60 * @terms().sum(term => term.service_hours.units * elapsed_under(term, month.span))
    / (100 * whole)
}

pub spec fn History.excused(self, month: Period) -> Int {
  min(@minutes(:service, month.span.start, month.span.end), @allowance(month))
}

pub spec fn History.weighted_target(self, span: Span) -> Int {
  @terms().sum(term => term.target.units * elapsed_under(term, span))
}
