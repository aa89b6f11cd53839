// When one truck is under contract, and on what terms.
import ./accounts { Figure }
import ./rules
import ./spans { Span }

// The availability that the contractor has promised, as a percentage.
pub type Target = Figure where 0 <= it <= 100

// The planned service that's free in a whole calendar month.
pub type ServiceHours = Figure where 0 <= it <= 744

// One row of the contract. If it has no end, `span` runs to the end of time.
pub data Term { span: Span, target: Target, service_hours: ServiceHours, line: Size = 0 }

pub fn Term.minutes_in(self, span: Span) -> Int {
  claim result == rules.elapsed_under(self, span)

  proof counts_the_overlap(self, span)
  if @span.shared_with(span) is some(shared) { shared.minutes() } else { 0 }
}

proof fn counts_the_overlap(term: Term, span: Span) {
  decreases span.end - span.start
  claim rules.elapsed_under(term, span)
    == max(min(term.span.end, span.end) - max(term.span.start, span.start), 0)

  if span.start < span.end { counts_the_overlap(term, Span { ..span, end: span.end - 1 }) }
}

pub type Contract { pub readonly terms: List<Term> }
  claim every term in @terms { term.span.start < term.span.end }
  claim every later in 0..@terms.size {
    every earlier in 0..later { @terms[earlier].span.end <= @terms[later].span.start }
  }

pub type ContractError = no_terms | empty(Term) | overlap(Term, Term)

// The terms may come in any order, and may touch or leave gaps.
pub fn Contract.new(terms: [Term]) -> Contract fails ContractError {
  claim if succeeds { is_permutation(result.terms, terms) }

  if terms.is_empty() { fail ContractError.no_terms }
  in_order = terms.sorted_by(term => term.span.start)
  for at, term in in_order {
    if term.span.minutes() == 0 { fail ContractError.empty(term) }
    if at > 0 and term.span.start < in_order[at - 1].span.end {
      fail ContractError.overlap(in_order[at - 1], term)
    }
  }

  Contract { terms: in_order }
}

// Returns the parts of `span` that count, in order. If there's no contract, all of it does.
pub fn covered(contract: Contract?, span: Span) -> List<Span> {
  claim are_parts_of(result, span)
  claim every minute in span.start..span.end {
    rules.is_under_contract(contract, minute) == any part in result { part.has(minute) }
  }

  some(signed) = contract else return if span.minutes() > 0 { [span] } else { [] }
  var parts = List<Span>()
  for term in signed.terms {
    if term.span.shared_with(span) is some(part) { parts.push(part) }
  }

  parts
}

// Each part has some minutes, is within `whole` and comes after those before it.
pub spec fn are_parts_of(parts: [Span], whole: Span) -> Bool {
  (every part in parts { whole.start <= part.start < part.end <= whole.end })
    and every later in 0..parts.size {
      every earlier in 0..later { parts[earlier].end <= parts[later].start }
    }
}
