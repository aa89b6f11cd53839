// Carries a wait for the mine over a short gap in its records, as when the workshop closes it
// at the shift change and reopens it.
part proofs/waits

import ./categories { Leaf }
import ./handovers
import ./rules
import ./spans { Minute, Span }
import ./verdicts { Record, Verdict }

const max_gap_minutes = 60

// A record of this wait ended at this minute.
data Closing { category: Leaf, at: Minute }

// The waits that a later record could still reopen, after a truck's history so far.
pub type Waits { closings: List<Closing> }

pub fn Waits.new() -> Waits { Waits { closings: [] } }

// Moves on through `span`, each minute of which has just these records.
pub fn Waits.advance(edit self, span: Span, records: [Record]) {
  claim @comes_after(old self, span, records)

  if records.any(record => interrupts(record)) { @closings.clear() }
  @closings.retain(closing => span.end - closing.at < max_gap_minutes)
  for at, record in records {
    invariant every closing: Closing {
      @closings.has(closing)
        == (is_kept(closing, old self, span, records) or is_new(closing, span, records[..at]))
    }

    if record.category.role == :mine_wait and record.span.end == span.end {
      @closings.push_unique(Closing { category: record.category, at: span.end })
    }
  }
}

// Returns the next records of the waits that are carried over `now`. `active` cover that minute,
// and `upcoming` start after it, in the order of their starts.
pub fn Waits.carried_at(self, now: Minute, active: [Record], upcoming: [Record]) -> List<Record> {
  proved require upcoming.sorted((a, b) => a.span.start < b.span.start)
  claim @is_answer(result, now, active, upcoming)

  if @closings.is_empty() or active.any(record => interrupts(record)) { return [] }

  in_reach = upcoming.partition_point(record => record.span.start <= now + max_gap_minutes)
  soon = upcoming[..in_reach].filter(record => record.span.minutes() > 0)

  // No wait is carried past the start of a record that interrupts it.
  deadline = soon.first_where(record => interrupts(record))?.span.start else spans.latest
  soon.filter(record => record.span.start <= deadline and @is_reopened_by(record))
}

fn Waits.is_reopened_by(self, record: Record) -> Bool {
  @closings.any(closing => {
    closing.category == record.category and record.span.start - closing.at <= max_gap_minutes
  })
}

// The truck is at work, or the workshop says that something other than the mine is keeping it.
fn interrupts(record: Record) -> Bool {
  record.category.role == :working
    or (record.source == :workshop and not record.category.role.is_waiting_on_mine())
}

// Judges a minute as if the records that reopen a wait covered it too. They come last, so that one
// is only cited if its category has no record of the minute.
pub fn judge(active: [Record], carried: [Record], unrecorded: Leaf) -> Verdict {
  claim rules.is_fair(result, active + carried, unrecorded)
  claim result.is_carried == rules.is_carried(result.category, active, carried)

  if carried.is_empty() { return verdicts.judge(active, unrecorded) }
  verdict = verdicts.judge(active + carried, unrecorded)
  Verdict { ..verdict, is_carried: not active.any(record => record.category == verdict.category) }
}
