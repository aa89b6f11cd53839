import ./helpers { Change, Early, term }

test "terms may come in any order, and may touch or leave a gap" {
  contract = Contract([term(50, spans.latest), term(20, 30), term(0, 20)])
  expect covered(contract, Span { start: 10, end: 60 })
    == [Span { start: 10, end: 20 }, Span { start: 20, end: 30 }, Span { start: 50, end: 60 }]
  expect covered(contract, Span { start: 30, end: 50 }).is_empty()
}

test "without a contract, every minute counts" {
  expect covered(none, Span { start: 10, end: 60 }) == [Span { start: 10, end: 60 }]
}

test "terms are refused exactly if there are none, one has no minutes or two share a minute" (
  ends: List<(Early, Early)>,
) {
  terms = ends.map(((one, other)) => term(min(one, other), max(one, other)))
  holders = List.filled_by(helpers.last_minute, at => terms.count(row => row.span.has(at)))
  is_valid =
    terms.size > 0 and ends.all(((one, other)) => one != other) and holders.all(count => count <= 1)

  _ = Contract(terms) catch e {
    expect not is_valid
    expect match e {
      :no_terms => terms.is_empty()
      :empty(row) => row.span.minutes() == 0
      :overlap(first, second) => first.span.has(second.span.start)
    }

    return
  }

  expect is_valid
}

test "each minute under contract is in one part" (changes: List<Change>, start: Early) {
  terms = helpers.terms_of(changes)
  span = Span { start, end: helpers.last_minute }
  parts = covered(Contract(terms), span)
  for minute in -10..50 {
    is_counted = span.has(minute) and terms.any(row => row.span.has(minute))
    expect parts.count(part => part.has(minute)) == Int(is_counted)
  }
}
