// Which of an account's totals each minute is added to.
part of rules

// The totals that an account gives in minutes. A category is named by its position in the tree.
pub spec type Measure =
  | elapsed
  | working
  | waiting
  | broken
  | contractor_downtime
  | mine_waiting
  | mine_damage
  | service
  | category(Int)

// A minute that these records cover belongs in this total, if it isn't in a handover.
pub spec fn minute_adds_to(measure: Measure, minute_records: [Record], unrecorded: Leaf) -> Bool {
  is_working = is_led_by(:working, minute_records)
  is_damaged = is_led_by(:damage, minute_records)
  is_being_mended = (is_led_by(:repair, minute_records) or is_led_by(:service, minute_records))
    and not is_held_up(minute_records)
  match measure {
    :elapsed => true
    :working => is_working
    :waiting => not (is_working or is_being_mended or is_damaged)
    :broken => is_being_mended or is_damaged
    :contractor_downtime => is_charged(minute_records)
    :mine_waiting => is_down(minute_records) and is_held_up(minute_records) and not is_damaged
    :mine_damage => is_damaged
    :service => is_led_by(:service, minute_records) and not is_held_up(minute_records)
    :category(position) => (minute_records.size == 0 and unrecorded.position == position)
      or any record in minute_records {
        record.category.position == position and takes(record.category, minute_records, unrecorded)
      }
  }
}

// A handover belongs in this total, if `next` are the records of the minute after it.
pub spec fn handover_adds_to(measure: Measure, next: [Record]) -> Bool {
  match measure {
    :elapsed | :contractor_downtime => true
    :working | :mine_waiting | :mine_damage | :service => false
    :waiting => is_led_by(:contractor_wait, next)
    :broken => is_led_by(:repair, next)
    :category(position) => any record in next {
      record.category.position == position and leads(record.category, next, :all)
    }
  }
}

pub spec fn History.adds_to(self, measure: Measure, minute: Int) -> Bool {
  if @is_handover_at(minute) {
    handover_adds_to(measure, @at(next_recorded(@records, minute)))
  } else {
    minute_adds_to(measure, @in_force_at(minute), @unrecorded)
  }
}

// Counts the minutes under contract from `start` to `end` that belong in this total, one at a time.
pub spec fn History.minutes(self, measure: Measure, start: Int, end: Int) -> Int {
  range_list(start, end)
    .count(minute => @is_under_contract_at(minute) and @adds_to(measure, minute))
}
