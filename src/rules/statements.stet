// Which minutes are under contract, and what the contract's terms allow in a month's statement.
part of rules

// Without a contract, every minute counts.
pub spec fn is_under_contract(contract: Contract?, minute: Int) -> Bool {
  some(signed) = contract else return true
  any term in signed.terms { term.span.start <= minute < term.span.end }
}

pub spec fn History.is_under_contract_at(self, minute: Int) -> Bool {
  is_under_contract(@contract, minute)
}

pub spec fn History.terms(self) -> [Term] {
  if @contract is some(signed) { signed.terms } else { [] }
}

// The minutes of `span` that elapsed under this row of the contract.
pub spec fn elapsed_under(term: Term, span: Span) -> Int {
  range_list(span.start, span.end).count(minute => term.span.start <= minute < term.span.end)
}

// Each row gives its hours × 60 × its elapsed minutes ÷ the whole month's, and their total is
// rounded down. A Decimal's `units` are hundredths.
pub spec fn History.allowance(self, month: Period) -> Int {
  whole = month.month_minutes else return 0
  60 * @terms().sum(term => term.service_hours.units * elapsed_under(term, month.span))
    / (100 * whole)
}

pub spec fn History.excused(self, month: Period) -> Int {
  min(@minutes(:service, month.span.start, month.span.end), @allowance(month))
}

pub spec fn History.weighted_target(self, span: Span) -> Int {
  @terms().sum(term => term.target.units * elapsed_under(term, span))
}
