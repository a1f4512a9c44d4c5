// Closing a period, which keeps its figures as they were sent, and reopening it.
import time { Date }
import ./book { Problem, agree }
import ./filters { map_keeps }
import ./network { Network, first_day_ever, last_day_ever }
import ./period { Billed, Period }
import ./records { Cost, Load, Payment, Records }

// Whether `after` has all that `before` has closed, just as it was: the billing cycle, the bills,
// loads and payments that its closed periods have billed, those loads' routes, the moves, and
// the statements' numbers, dates and lists of later payments.
pub spec fn keeps_closed(before: Records, after: Records) -> Bool {
  before.closed_through is none
    or (after.details.cycle == before.details.cycle
      and keeps_all(before, before.costs, after.costs)
      and keeps_all(before, before.loads, after.loads)
      and keeps_all(before, before.payments, after.payments)
      and keeps_all(before, before.road.moves, after.road.moves)
      and keeps_all(before, before.issues, after.issues)
      and keeps_all(before, before.later_lists, after.later_lists)
      and keeps_routes(before, after.road))
}

// Whether two lists have the same items in the periods that `records` has closed.
pub spec fn keeps_all<T: Billed>(records: Records, was: [T], now: [T]) -> Bool {
  (cycle, open) = (records.details.cycle, records.first_open())
  now.filter(it => it.billed_in(cycle) < open) == was.filter(it => it.billed_in(cycle) < open)
}

spec fn keeps_routes(before: Records, road: Network) -> Bool {
  every load in before.loads {
    if load.billed_in(before.details.cycle) < before.first_open() {
      road.on(load.date).way_from(load.start) == before.road.on(load.date).way_from(load.start)
    }
  }
}

// This goes by what a change has done, so it holds for any kind of change.
pub fn check_closed(before: Records, after: Records) {
  claim succeeds == keeps_closed(before, after)

  latest = before.latest_closed() else return
  if after.details.cycle != before.details.cycle { fail Problem.cycle_is_closed(latest) }
  check_kept(before, before.costs, after.costs)
  check_kept(before, before.loads, after.loads)
  check_kept(before, before.payments, after.payments)
  check_kept(before, before.road.moves, after.road.moves)
  check_kept(before, before.issues, after.issues)
  check_kept(before, before.later_lists, after.later_lists)
  if after.road != before.road { check_routes(before, after.road) }
}

fn check_kept<T: Billed>(records: Records, before: [T], after: [T]) {
  (was, now) = (records.closed_among(before), records.closed_among(after))
  if was == now { return }

  // The first item that differs was added, or else was edited or deleted.
  var at = 0
  while was.get(at) == now.get(at) { at += 1 }

  (item, cycle) = (if now.size > was.size { now[at] } else { was[at] }, records.details.cycle)
  fail Problem.closed(Period { cycle, number: item.billed_in(cycle) })
}

fn check_routes(before: Records, road: Network) {
  claim succeeds == keeps_routes(before, road)

  cycle = before.details.cycle
  was = before.road.by_day(first_day_ever, last_day_ever, it => it)
  now = road.by_day(first_day_ever, last_day_ever, it => it)
  for load in before.loads {
    if load.billed_in(cycle) >= before.first_open() { continue }
    if now.on(load.date).way_from(load.start) != was.on(load.date).way_from(load.start) {
      fail Problem.reroutes_closed(Period { cycle, number: load.billed_in(cycle) })
    }
  }
}

// What `closed_through` becomes when the period of `day` is closed.
pub fn after_closing(records: Records, day: Date, today: Date) -> Date? {
  spec period = Period.around(day, records.details.cycle)
  spec after = Records { ..records, closed_through: result }
  claim succeeds == (period.last_day() < today)
  claim if succeeds {
    every date: Date {
      after.is_closed(date) == (records.is_closed(date) or date <= period.last_day())
    }
  }

  closing = Period.around(day, records.details.cycle)
  if closing.reaches(today) { fail Problem.not_ended(closing) }
  if records.is_closed(day) { records.closed_through } else { closing.last_day() }
}

// What `closed_through` becomes when the period of `day` is reopened. An empty period
// takes the empty ones before it along, or there would be no end of closed periods to reopen.
pub fn after_reopening(records: Records, day: Date) -> Date? {
  spec period = Period.around(day, records.details.cycle)
  spec after = Records { ..records, closed_through: result }
  claim succeeds == (records.latest_closed() is none or records.latest_closed() == period)
  claim if succeeds {
    every date: Date {
      if after.is_closed(date) { records.is_closed(date) and not period.has(date) }
    }
  }

  claim if succeeds and result is some(last) {
    last == Period.around(last, records.details.cycle).last_day()
  }

  // No other period is reopened with it, unless that's empty.
  claim if succeeds {
    every date in records.busy_days() {
      if records.is_closed(date) and not period.has(date) { after.is_closed(date) }
    }
  }

  latest = records.latest_closed() else return none
  if not latest.has(day) { fail Problem.not_latest_closed(latest) }
  dates = records.busy_days().filter(date => latest.reaches(date))
  if dates.any(date => latest.has(date)) { return latest.shifted(-1)?.last_day() }
  Period.around(try dates.max(), latest.cycle).last_day()
}

// The records once the period of `day` is reopened, which cancels its statements' numbers and
// their lists of later payments.
pub fn with_reopened(take records: Records, day: Date) -> Records {
  claim if succeeds {
    after_reopening(records, day) returns last and result.closed_through == last
  }

  claim if succeeds { is_reopening(records, result) }

  // The periods that stay closed keep all that they have.
  claim if succeeds and agree(records) { keeps_closed(result, records) }

  closed_through = after_reopening(records, day)
  proof if agree(records) and closed_through is some(last) { reopening_keeps_closed(records, last) }
  closed_only_through(records, closed_through)
}

// Whether only late marks and the reopened statements' numbers and lists have changed, besides
// which periods are closed.
spec fn is_reopening(before: Records, after: Records) -> Bool {
  (cycle, open) = (before.details.cycle, after.first_open())
  after == Records {
    ..before,
    closed_through: after.closed_through,
    issues: after.issues,
    later_lists: after.later_lists,
    costs: after.costs,
    loads: after.loads,
    payments: after.payments,
  }
    and after.issues == before.issues.filter(it => it.billed_in(cycle) < open)
    and after.later_lists == before.later_lists.filter(it => it.billed_in(cycle) < open)
    and after.costs.size == before.costs.size
    and after.loads.size == before.loads.size
    and after.payments.size == before.payments.size
    and (every at, it in after.costs {
      it == Cost { ..before.costs[at], late_after: it.late_after }
    })
    and (every at, it in after.loads {
      it == Load { ..before.loads[at], late_after: it.late_after }
    })
    and every at, it in after.payments {
      it == Payment { ..before.payments[at], late_after: it.late_after }
    }
}

fn closed_only_through(take records: Records, closed_through: Date?) -> Records {
  records.closed_through = closed_through
  records.issues = records.closed_among(records.issues)
  records.later_lists = records.closed_among(records.later_lists)
  records.costs = records.costs.map(it => cost_left(it, closed_through))
  records.loads = records.loads.map(it => load_left(it, closed_through))
  records.payments = records.payments.map(it => payment_left(it, closed_through))
  records
}

proof fn reopening_keeps_closed(before: Records, last: Date) {
  require agree(before) and last == Period.around(last, before.details.cycle).last_day()

  spec after = closed_only_through(before, last)
  claim keeps_closed(after, before)

  (cycle, open) = (before.details.cycle, after.first_open())
  prove every date: Date { (date <= last) == (cycle.number_of(date) < open) }
  map_keeps(before.costs, it => cost_left(it, last), it => it.billed_in(cycle) < open)
  map_keeps(before.loads, it => load_left(it, last), it => it.billed_in(cycle) < open)
  map_keeps(before.payments, it => payment_left(it, last), it => it.billed_in(cycle) < open)
  filter_all(after.issues, it => it.billed_in(cycle) < open)
  filter_all(after.later_lists, it => it.billed_in(cycle) < open)
}

fn cost_left(it: Cost, closed_through: Date?) -> Cost {
  Cost { ..it, late_after: mark_left(it.date, it.late_after, closed_through) }
}

fn load_left(it: Load, closed_through: Date?) -> Load {
  Load { ..it, late_after: mark_left(it.date, it.late_after, closed_through) }
}

fn payment_left(it: Payment, closed_through: Date?) -> Payment {
  Payment { ..it, late_after: mark_left(it.date, it.late_after, closed_through) }
}

// A late entry becomes an ordinary one if its own period is open again. Otherwise it passes to the
// earliest open period, unless a closed one carries it.
fn mark_left(date: Date, late_after: Date?, closed_through: Date?) -> Date? {
  (mark, last) = (try late_after, try closed_through)
  if last < date { none } else if last < mark { last } else { mark }
}
