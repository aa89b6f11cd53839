// Counts down the work that ends a breakdown. Failures and handovers each keep a countdown, and
// differ only in which minutes they give it as work. `rules.Work` says why.
part proofs/countdowns

import ./rules { Work }
import ./spans { Span }
import ./verdicts { Record }

// A breakdown is over after this much work since its last minute. It needn't be in a row.
const minutes_to_mend = 15

// The minutes of work that it would take to end the breakdown, after a truck's history so far.
pub type Countdown { pub readonly work_needed: Int }

pub fn Countdown.new() -> Countdown { Countdown { work_needed: 0 } }

pub fn Countdown.is_mended(self) -> Bool { @work_needed == 0 }

pub fn Countdown.advance(edit self, span: Span, is_breakdown: Bool, is_work: Bool) {
  claim @work_needed == needed_after(old @work_needed, span.end - span.start, is_breakdown, is_work)

  if is_breakdown {
    @work_needed = minutes_to_mend
  } else if is_work {
    @work_needed = max(@work_needed - span.minutes(), 0)
  }
}

pub spec fn needed_after(needed: Int, minutes: Int, is_breakdown: Bool, is_work: Bool) -> Int {
  if is_breakdown { return minutes_to_mend }
  if is_work { max(needed - minutes, 0) } else { needed }
}
