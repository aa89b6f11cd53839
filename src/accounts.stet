// The figures for one truck or a whole fleet, over any span of time.
part proofs/accounts

import ./categories { Leaf, Tree }
import ./contracts { Contract }
import ./failures { Failures }
import ./rules { History, Measure }
import ./spans { Span }
import ./timelines { Stretch, Timeline }
import ./totals
import ./verdicts { Record, Verdict }

// `timeline` and `failures` cover all of time, and an account keeps what's under `contract`.
// `history` is what the truck was made from. It's kept so that claims can speak of its records.
pub type Truck {
  pub readonly name: Text,
  pub readonly timeline: Timeline,
  pub readonly failures: Failures,
  pub readonly contract: Contract?,
  pub readonly history: ProofOnly<History>,
}
  claim @history.is_from_one_tree(), @failures.are_those_of(@timeline)
  claim @history.contract == @contract
  claim every stretch in @timeline.stretches {
    timelines.is_judged_fairly(stretch, @history.records, @history.unrecorded)
  }

// Pass the records from before the time that you'll report on too, or a breakdown that was already
// under way will look like a new one. Pass those of the hour on each side of it, or a handover or
// a wait's gap at its edge will be missed. Without a contract, every minute counts.
pub fn Truck.new(
  name: Str,
  take records: List<Record>,
  tree: Tree,
  contract: Contract? = none,
) -> Truck {
  require every record in records { tree.has(record.category) }
  claim result.name == name and result.contract == contract
  claim result.history.records == old records and result.history.unrecorded == tree.unrecorded

  spec history = History { records, unrecorded: tree.unrecorded, contract }
  timeline = Timeline(records, tree.unrecorded)
  failures = Failures(timeline)
  Truck { name, timeline, failures, contract, history: proof_only(history) }
}

// Returns the part of the truck's history that's in `span` and under contract.
pub fn Truck.stretches(self, span: Span) -> List<Stretch> {
  claim every measure: Measure {
    booked(measure, result) == @history.minutes(measure, span.start, span.end)
  }

  parts = contracts.covered(@contract, span)
  var stretches = List<Stretch>()
  for done, part in parts {
    invariant every measure: Measure {
      booked(measure, stretches)
        == parts[..done].sum(earlier => @history.minutes(measure, earlier.start, earlier.end))
    }

    pieces = @timeline.during(part)
    prove every measure: Measure {
      booked(measure, pieces) == @history.minutes(measure, part.start, part.end)
    } by {
      span_is_booked_rightly(pieces, @history, measure, part.start, part.end)
    }

    stretches.append(pieces)
  }

  prove every measure: Measure {
    booked(measure, stretches) == @history.minutes(measure, span.start, span.end)
  } by {
    parts_add_up(@history, parts, span, measure)
  }

  stretches
}

fn Truck.failure_count(self, span: Span) -> Int {
  claim result == @history.failures(span.start, span.end)

  parts = contracts.covered(@contract, span)
  prove every part in parts {
    @failures.count(part) == @history.failures(part.start, part.end)
  } by {
    failures.counted_rightly(@failures, @timeline, @history, part)
  }

  proof parts_add_up(@history, parts, span, :elapsed)
  parts.sum(part => @failures.count(part))
}

// All but `failures` are in minutes, and only those under contract count.
pub data Account {
  elapsed: Int,
  by_category: List<Int>,  // in the order of the tree's `categories`, parents included
  working: Int,
  waiting: Int,
  broken: Int,
  // Downtime is in three parts, and only the first counts against the contractor.
  contractor_downtime: Int,
  mine_waiting: Int,  // the truck was down, and the mine held the work up
  mine_damage: Int,
  service: Int,  // the part of `contractor_downtime` that was planned maintenance
  failures: Int,
}

pub fn Account.new(tree: Tree, trucks: [Truck], span: Span) -> Account {
  claim result.elapsed == minutes_of(:elapsed, trucks, span)
  claim if every truck in trucks { truck.contract is none } {
    result.elapsed == trucks.size * span.minutes()
  }

  claim totals.adds_up(tree.categories, result.by_category, result.elapsed)
  claim result.working + result.waiting + result.broken == result.elapsed

  // Each total is the number of minutes that the rules put there, going by the trucks' records.
  claim result.working == minutes_of(:working, trucks, span)
  claim result.waiting == minutes_of(:waiting, trucks, span)
  claim result.broken == minutes_of(:broken, trucks, span)
  claim result.contractor_downtime == minutes_of(:contractor_downtime, trucks, span)
  claim result.mine_waiting == minutes_of(:mine_waiting, trucks, span)
  claim result.mine_damage == minutes_of(:mine_damage, trucks, span)
  claim result.service == minutes_of(:service, trucks, span)
  claim every at, category in tree.categories {
    if category.leaf is not none {
      result.by_category[at] == minutes_of(:category(at), trucks, span)
    }
  }

  claim result.failures == failures_of(trucks, span)

  // No figure has a part or a whole that's negative, and no percentage is over 100.
  claim result.working >= 0 and result.failures >= 0
  claim 0 <= result.contractor_downtime <= downtime(result) <= result.elapsed - result.working

  var stretches = List<Stretch>()
  for done, truck in trucks {
    invariant every measure: Measure {
      booked(measure, stretches) == minutes_of(measure, trucks[..done], span)
    }

    stretches.append(truck.stretches(span))
  }

  proof fleet_counts_once(trucks, span)
  proof all_of_it_elapses(trucks, span)
  tally(tree, stretches, trucks.sum(truck => truck.failure_count(span)))
}

pub spec fn minutes_of(measure: Measure, trucks: [Truck], span: Span) -> Int {
  trucks.sum(truck => truck.history.minutes(measure, span.start, span.end))
}

pub spec fn failures_of(trucks: [Truck], span: Span) -> Int {
  trucks.sum(truck => truck.history.failures(span.start, span.end))
}

fn tally(tree: Tree, stretches: [Stretch], failure_count: Int) -> Account {
  claim result.elapsed == stretches.sum(stretch => stretch.span.minutes())
  claim totals.adds_up(tree.categories, result.by_category, result.elapsed)
  claim result.working + result.waiting + result.broken == result.elapsed
  claim result.failures == failure_count
  claim result.elapsed == booked(:elapsed, stretches)
  claim result.working == booked(:working, stretches)
  claim result.waiting == booked(:waiting, stretches)
  claim result.broken == booked(:broken, stretches)
  claim result.contractor_downtime == booked(:contractor_downtime, stretches)
  claim result.mine_waiting == booked(:mine_waiting, stretches)
  claim result.mine_damage == booked(:mine_damage, stretches)
  claim result.service == booked(:service, stretches)
  claim every at, category in tree.categories {
    if category.leaf is not none { result.by_category[at] == booked(:category(at), stretches) }
  }

  var elapsed = 0, working = 0, waiting = 0, broken = 0
  var contractor_downtime = 0, mine_waiting = 0, mine_damage = 0, service = 0
  for stretch in stretches {
    minutes = stretch.span.minutes()
    state = stretch.verdict.category.role.state
    elapsed += minutes
    match state {
      :working => working += minutes
      :waiting => waiting += minutes
      :broken => broken += minutes
    }

    match stretch.verdict.downtime {
      some(:contractor) => contractor_downtime += minutes
      some(:mine) => if state == :broken { mine_damage += minutes } else { mine_waiting += minutes }
      none => {}
    }

    if stretch.verdict.category.role == :service { service += minutes }
  }

  Account {
    elapsed,
    by_category: totals.by_category(tree, stretches),
    working,
    waiting,
    broken,
    contractor_downtime,
    mine_waiting,
    mine_damage,
    service,
    failures: failure_count,
  }
}

// A percentage or a number of hours. Each figure is none if it would divide by zero.
pub type Figure = Decimal(2)

// The minutes in which a truck was fit to work.
pub fn Account.available(self) -> Int {
  @elapsed - @contractor_downtime - @mine_waiting - @mine_damage
}

// This charges all service. A statement's paid figure excuses some of it.
pub fn Account.contract_availability(self) -> Figure? {
  claim is_ratio(result, 100 * (@elapsed - @contractor_downtime), @elapsed)

  ratio(100 * (@elapsed - @contractor_downtime), @elapsed)
}

pub fn Account.physical_availability(self) -> Figure? {
  claim is_ratio(result, 100 * (@elapsed - downtime(self)), @elapsed)

  ratio(100 * @available(), @elapsed)
}

pub fn Account.use_of_availability(self) -> Figure? {
  claim is_ratio(result, 100 * @working, @elapsed - downtime(self))

  ratio(100 * @working, @available())
}

pub fn Account.hours_between_failures(self) -> Figure? {
  claim is_ratio(result, @working, 60 * @failures)

  ratio(@working, 60 * @failures)
}

spec fn downtime(account: Account) -> Int {
  account.contractor_downtime + account.mine_waiting + account.mine_damage
}

// The figure is the hundredth that's nearest to part ÷ whole, and the higher one if two are.
pub spec fn is_ratio(figure: Figure?, part: Int, whole: Int) -> Bool {
  some(rounded) = figure else return whole == 0
  whole != 0
    and if part >= 0 and whole > 0 {
      (2 * rounded.units - 1) * whole <= 200 * part < (2 * rounded.units + 1) * whole
    }
}

pub fn ratio(part: Int, whole: Int) -> Figure? {
  claim is_ratio(result, part, whole)

  if whole == 0 { return none }
  Figure.from_ratio(part, whole, :half_up) else panic("a figure is far smaller than an Int")
}
