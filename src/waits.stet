// Carries a wait for the mine over a short gap in its records, as when the workshop closes it
// at the shift change and reopens it.
part proofs/waits

import ./categories { Leaf }
import ./handovers
import ./rules
import ./spans { Minute, Span }
import ./verdicts { Record, Verdict }
import ./windows { Window }

const max_gap_minutes = 60

// A record of this wait ended at this minute.
data Closing { category: Leaf, at: Minute }

// The waits that a later record could still reopen, after a truck's history so far.
pub type Waits { closings: List<Closing> }

pub fn Waits.new() -> Waits { Waits { closings: [] } }

pub fn Waits.advance(edit self, window: Window) {
  proved require window.span.start < window.span.end
  proved require @follows(window.truck_records, window.span.start)
  claim @follows(window.truck_records, window.span.end)

  span = window.span
  records = window.active
  if records.any(record => interrupts(record)) { @closings.clear() }
  @closings.retain(closing => span.end - closing.at < max_gap_minutes)
  for at, record in records {
    invariant every closing: Closing {
      @closings.has(closing)
        == (is_kept(closing, old self, span, records) or is_new(closing, span, records[..at]))
    }

    if record.category.role == :mine_wait and record.span.end == span.end {
      @closings.push_unique(Closing { category: record.category, at: span.end })
    }
  }
}

// Returns the waits that are carried over the window, each as its records after the gap.
pub fn Waits.carried_over(self, window: Window) -> List<Record> {
  proved require @follows(window.truck_records, window.span.start)
  claim every minute in window.span.start..window.span.end {
    rules.are_alike(result, rules.carried_at(window.truck_records, minute))
  } by {
    finds_the_carried(self, result, window, minute)
  }

  if @closings.is_empty() or window.active.any(record => interrupts(record)) { return [] }

  horizon = window.span.start + max_gap_minutes
  in_reach = window.upcoming.partition_point(record => record.span.start <= horizon)
  soon = window.upcoming[..in_reach].filter(record => record.span.minutes() > 0)

  // No wait is carried past the start of a record that interrupts it.
  deadline = soon.first_where(record => interrupts(record))?.span.start else spans.latest
  soon.filter(record => record.span.start <= deadline and @is_reopened_by(record))
}

fn Waits.is_reopened_by(self, record: Record) -> Bool {
  @closings.any(closing => {
    closing.category == record.category and record.span.start - closing.at <= max_gap_minutes
  })
}

// The truck is at work, or the workshop says that something other than the mine is keeping it.
fn interrupts(record: Record) -> Bool {
  record.category.role == :working
    or (record.source == :workshop and not record.category.role.is_waiting_on_mine())
}

// Judges a minute as if the carried waits covered it too. They come last, so that one is only cited
// if its category has no record of the minute.
pub fn judge_gap(active: [Record], carried: [Record], unrecorded: Leaf) -> Verdict {
  proved require carried.size > 0
  claim rules.is_fair(result, active + carried, unrecorded)
  claim result.is_carried == rules.is_carried(result.category, active, carried)

  verdict = verdicts.judge(active + carried, unrecorded)
  Verdict { ..verdict, is_carried: not active.any(record => record.category == verdict.category) }
}
