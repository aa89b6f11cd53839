// A month's figures on the contract's terms, for one truck or a whole fleet.
import ./accounts { Account, Figure, Truck, is_ratio, minutes_of }
import ./calendars { MonthMinutes, Period }
import ./categories { Tree }
import ./contracts { Contract }
import ./spans { Span }

// All but `weighted_target` are in minutes.
pub data Statement {
  elapsed: Int = 0,
  contractor_downtime: Int = 0,  // this includes all of `service`
  service: Int = 0,
  allowance: Int = 0,
  excused: Int = 0,
  // Each elapsed minute's target, added up in hundredths of a percent, so that nothing is rounded.
  weighted_target: Int = 0,
}

// `month` is one of a calendar's `months`.
pub fn Statement.new(tree: Tree, trucks: [Truck], month: Period) -> Statement {
  require month.month_minutes is not none
  require every truck in trucks { truck.contract is not none }

  claim result.elapsed == minutes_of(:elapsed, trucks, month.span)
  claim result.contractor_downtime == minutes_of(:contractor_downtime, trucks, month.span)
  claim result.service == minutes_of(:service, trucks, month.span)
  claim result.allowance == trucks.sum(truck => truck.history.allowance(month))
  claim result.excused == trucks.sum(truck => truck.history.excused(month))
  claim result.weighted_target == trucks.sum(truck => truck.history.weighted_target(month.span))

  month_minutes = month.month_minutes else panic("that's required")
  var total = Statement {}
  for at, truck in trucks {
    invariant total.allowance == trucks[..at].sum(done => done.history.allowance(month))
    invariant total.excused == trucks[..at].sum(done => done.history.excused(month))

    some(contract) = truck.contract else panic("that's required")
    account = Account(tree, trucks[at..at + 1], month.span)
    allowance = allowance_of(contract, month.span, month_minutes)
    prove allowance == truck.history.allowance(month)
    prove min(account.service, allowance) == truck.history.excused(month)

    total.elapsed += account.elapsed
    total.contractor_downtime += account.contractor_downtime
    total.service += account.service
    total.allowance += allowance

    // This is taken truck by truck, so that what one doesn't use can't excuse another's service.
    total.excused += min(account.service, allowance)
    total.weighted_target += contract.terms.sum(
      term => term.target.units * term.minutes_in(month.span)
    )
  }

  total
}

// The terms' shares are added up before they're rounded down.
fn allowance_of(contract: Contract, span: Span, month_minutes: MonthMinutes) -> Int {
  shares = contract.terms.sum(term => term.service_hours.units * term.minutes_in(span))
  60 * shares / (100 * month_minutes)
}

pub fn Statement.charged(self) -> Int { @contractor_downtime - @excused }

// The figure that the contract is paid on.
pub fn Statement.paid_availability(self) -> Figure? {
  claim is_ratio(result, 100 * (@elapsed - (@contractor_downtime - @excused)), @elapsed)

  accounts.ratio(100 * (@elapsed - @charged()), @elapsed)
}

pub fn Statement.target(self) -> Figure? {
  claim is_ratio(result, @weighted_target, 100 * @elapsed)

  accounts.ratio(@weighted_target, 100 * @elapsed)
}

// How many more minutes could have been charged without missing the target. It may be negative.
pub fn Statement.margin(self) -> Int {
  claim @keeps_target_with(result) and not @keeps_target_with(result + 1)

  permitted = (10_000 * @elapsed - @weighted_target).floor_div(10_000)
  permitted - @charged()
}

// Returns none if nothing elapsed.
pub fn Statement.is_met(self) -> Bool? {
  claim if result is some(met) {
    @elapsed != 0 and met == @keeps_target_with(0)
  } else {
    @elapsed == 0
  }

  if @elapsed == 0 { none } else { @margin() >= 0 }
}

// With this many more minutes charged, the unrounded paid figure reaches the unrounded target.
pub spec fn Statement.keeps_target_with(self, more: Int) -> Bool {
  10_000 * (@elapsed - (@contractor_downtime - @excused) - more) >= @weighted_target
}
