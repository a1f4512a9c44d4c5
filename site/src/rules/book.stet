// A road's records, once they're known to agree with each other. Every edit, every file that's
// opened and whatever the browser has saved comes in through `Book.of`.
import time { Date }
import unicode
import ./network { Move, last_day_ever }
import ./period { Period }
import ./records { Cost, HaulerId, Load, Payment, Records }
import ./repeats { is_same_bill_in_book, ticket_key_in_book }
import ./road { StretchId }

pub type Problem =
  | repeated_id
  | repeated_name(Text)
  | repeated_bill(earlier: Cost)
  | repeated_ticket(Text)
  | lighter_than_its_timber
  | spread_but_no_upgrade
  | spread_too_thin
  | spread_too_far
  | missing_hauler
  | missing_stretch
  | missing_site
  | cut_off(on: Date?)
  | needed_by(Move)
  | closed(Period)
  | reroutes_closed(Period)
  | cycle_is_closed(Period)
  | not_ended(Period)
  | not_latest_closed(Period)
  | future_payment
  | wrongly_late
  | wrongly_numbered
  | wrongly_listed

pub type Book { pub readonly records: Records }
  claim agree(@records)

pub spec fn has_stretch(records: Records, id: StretchId) -> Bool {
  any stretch in records.road.stretches { stretch.id == id }
}

pub spec fn has_site(records: Records, id: StretchId) -> Bool {
  any stretch in records.road.stretches { stretch.id == id and stretch.site is not none }
}

// All that a book asks of its records.
pub spec fn agree(records: Records) -> Bool {
  are_distinct(records.haulers.map(hauler => hauler.id))
    and are_distinct(records.costs.map(cost => cost.id))
    and are_distinct(records.loads.map(load => load.id))
    and are_distinct(records.payments.map(payment => payment.id))
    and are_distinct_names(records.haulers.map(hauler => hauler.name))
    and are_distinct_names(records.road.stretches.map(stretch => stretch.name))
    and are_distinct_names(records.road.stretches.filter_map(stretch => stretch.site))
    and (every cost in records.costs { cost_fits(records, cost) })
    and (every load in records.loads { load_fits(records, load) })
    and (every payment in records.payments { payment_fits(records, payment) })
    and are_numbered_well(records)
    and are_lists_closed(records)
    and has_each_bill_once(records.costs)
    and has_each_ticket_once(records.loads)
}

spec fn are_distinct_names(names: [Text]) -> Bool {
  are_distinct(names.map(name => unicode.name_key(name)))
}

spec fn cost_fits(records: Records, cost: Cost) -> Bool {
  has_stretch(records, cost.stretch)
    and (if cost.paid_by is some(payer) { has_hauler(records, payer) })
    and mark_fits(records, cost.date, cost.late_after)
    and spread_fits(cost)
}

// Only an upgrade is spread. Each installment is a cent or more, and is within the calendar in any
// billing cycle.
pub spec fn spread_fits(cost: Cost) -> Bool {
  (cost.spread_over == 1 or cost.kind is :bridge(_))
    and cost.spread_over <= cost.amount.units
    and cost.date.year + cost.spread_over - 1 <= last_day_ever.year
}

spec fn load_fits(records: Records, load: Load) -> Bool {
  has_site(records, load.start)
    and has_hauler(records, load.hauler)
    and load.timber < load.gross
    and mark_fits(records, load.date, load.late_after)
}

spec fn payment_fits(records: Records, payment: Payment) -> Bool {
  has_hauler(records, payment.hauler) and mark_fits(records, payment.date, payment.late_after)
}

// A late entry's own period is closed, and so are all before the one that carries it.
fn mark_fits(records: Records, date: Date, late_after: Date?) -> Bool {
  closed_day = late_after else return true
  date <= closed_day and has_closed(records, closed_day)
}

// This goes by the day, and not by `billed_in`. The two only differ if a saved book is closed
// through the middle of a period, and which books can be read must never change.
fn has_closed(records: Records, day: Date) -> Bool {
  records.closed_through is some(last) and day <= last
}

// Only closed statements have numbers. None has two, or shares one, or has one that's still to
// come.
fn are_numbered_well(records: Records) -> Bool {
  records.issues.all(it => it.number <= records.last_number and has_closed(records, it.period_end))
    and first_repeat(records.issues.map(it => it.number)) is none
    and first_repeat(records.issues.map(it => (it.hauler, it.period_end))) is none
}

// Only a closed period has kept a list of later payments.
fn are_lists_closed(records: Records) -> Bool {
  records.later_lists.all(it => has_closed(records, it.period_end))
}

spec fn has_each_bill_once(costs: [Cost]) -> Bool {
  every later in 0..costs.size {
    every earlier in 0..later { not is_same_bill_in_book(costs[earlier], costs[later]) }
  }
}

spec fn has_each_ticket_once(loads: [Load]) -> Bool {
  every later in 0..loads.size {
    every earlier in 0..later {
      ticket_key_in_book(loads[later]) is none
        or ticket_key_in_book(loads[earlier]) != ticket_key_in_book(loads[later])
    }
  }
}

pub spec fn are_distinct<T: Equal>(items: [T]) -> Bool {
  every later in 0..items.size {
    every earlier in 0..later { items[earlier] != items[later] }
  }
}

pub fn has_hauler(records: Records, id: HaulerId) -> Bool {
  records.haulers.any(hauler => hauler.id == id)
}

pub fn Book.of(take records: Records) -> Book {
  claim succeeds == agree(records)
  claim if succeeds { result.records == records }

  check_ids(records)
  check_names(records.haulers.map(hauler => hauler.name))
  check_names(records.road.stretches.map(stretch => stretch.name))
  check_names(records.road.stretches.filter_map(stretch => stretch.site))
  for cost in records.costs { check_cost(records, cost) }
  for load in records.loads { check_load(records, load) }
  for payment in records.payments { check_payment(records, payment) }

  // The search is slow to see these once the later checks are in view too.
  prove every cost in records.costs { cost_fits(records, cost) }
  prove every load in records.loads { load_fits(records, load) }
  prove every payment in records.payments { payment_fits(records, payment) }

  if not are_numbered_well(records) { fail Problem.wrongly_numbered }
  if not are_lists_closed(records) { fail Problem.wrongly_listed }
  check_bills(records.costs)
  check_tickets(records.loads)
  Book { records }
}

// The book as a period's statements know it, without the late bills and loads that later periods
// carry.
pub fn Book.known_in(self, period: Period) -> Book {
  claim result.records == Records {
    ..@records,
    costs: @records.costs.filter(
      it => it.late_after is none or it.billed_in(period.cycle) <= period.number
    ),
    loads: @records.loads.filter(
      it => it.late_after is none or it.billed_in(period.cycle) <= period.number
    ),
  }

  var records = @records
  records.costs.retain(it => it.late_after is none or it.billed_in(period.cycle) <= period.number)
  records.loads.retain(it => it.late_after is none or it.billed_in(period.cycle) <= period.number)
  Book { records }
}

pub Book is StandIn {
  fn stand_in(self) -> Records { @records }

  fn from_stand_in(take records: Records) -> Book? {
    Book.of(records) catch _ { return none }
  }
}

// Returns the position of the first item that's the same as an earlier one.
fn first_repeat<T: Key + Copy + Owned>(items: [T]) -> Size? {
  claim (result is none) == are_distinct(items)

  var seen = Set<T>()
  for at, item in items {
    invariant every known in seen {
      any earlier in 0..at { items[earlier] == known }
    }

    if seen.has(item) { return at }
    seen.add(item)
  }

  none
}

fn check_ids(records: Records) {
  if first_repeat(records.haulers.map(hauler => hauler.id)) is not none
      or first_repeat(records.costs.map(cost => cost.id)) is not none
      or first_repeat(records.loads.map(load => load.id)) is not none
      or first_repeat(records.payments.map(payment => payment.id)) is not none {
    fail Problem.repeated_id
  }
}

fn check_names(names: [Text]) {
  claim succeeds == are_distinct_names(names)

  if first_repeat(names.map(name => unicode.name_key(name))) is some(at) {
    fail Problem.repeated_name(names[at])
  }
}

fn check_cost(records: Records, cost: Cost) {
  claim succeeds == cost_fits(records, cost)

  if records.road.find(cost.stretch) is none { fail Problem.missing_stretch }
  if cost.paid_by is some(payer) and not has_hauler(records, payer) { fail Problem.missing_hauler }
  if not mark_fits(records, cost.date, cost.late_after) { fail Problem.wrongly_late }
  if cost.spread_over > 1 and cost.kind is not :bridge(_) { fail Problem.spread_but_no_upgrade }
  if cost.spread_over > cost.amount.units { fail Problem.spread_too_thin }
  if cost.spread_over - 1 > last_day_ever.year - cost.date.year { fail Problem.spread_too_far }
}

fn check_load(records: Records, load: Load) {
  claim succeeds == load_fits(records, load)

  start = records.road.find(load.start) else fail Problem.missing_stretch
  if start.site is none { fail Problem.missing_site }
  if not has_hauler(records, load.hauler) { fail Problem.missing_hauler }
  if load.gross <= load.timber { fail Problem.lighter_than_its_timber }
  if not mark_fits(records, load.date, load.late_after) { fail Problem.wrongly_late }
}

fn check_payment(records: Records, payment: Payment) {
  claim succeeds == payment_fits(records, payment)

  if not has_hauler(records, payment.hauler) { fail Problem.missing_hauler }
  if not mark_fits(records, payment.date, payment.late_after) { fail Problem.wrongly_late }
}

// A bill that was entered twice would be charged twice, and credited twice.
fn check_bills(costs: [Cost]) {
  claim succeeds == has_each_bill_once(costs)

  for at, cost in costs {
    if costs[..at].first_where(other => is_same_bill_in_book(other, cost)) is some(earlier) {
      fail Problem.repeated_bill(earlier)
    }
  }
}

fn check_tickets(loads: [Load]) {
  claim succeeds == has_each_ticket_once(loads)

  var seen = Set<Text>()
  for at, load in loads {
    invariant every known in seen {
      any earlier in 0..at { ticket_key_in_book(loads[earlier]) == known }
    }

    invariant every earlier in 0..at {
      if ticket_key_in_book(loads[earlier]) is some(known) { seen.has(known) }
    }

    key = ticket_key_in_book(load) else continue
    if seen.has(key) { fail Problem.repeated_ticket(load.ticket) }
    seen.add(key)
  }
}
