// Closing a period, which keeps its figures as they were sent, and reopening it.
import time { Date }
import ./book { Problem, agree }
import ./filters { filter_twice, map_keeps }
import ./network { Network, first_day_ever, last_day_ever }
import ./period { Period }
import ./records { Cost, Load, Payment, Records }

// Whether `after` has all that `before` has closed, just as it was: the billing cycle, the bills,
// loads and payments that its closed periods have billed, those loads' routes, the moves, and
// the statements' numbers, dates and lists of later payments.
pub spec fn keeps_closed(before: Records, after: Records) -> Bool {
  (cycle, open) = (before.details.cycle, before.first_open())
  before.closed_through is none
    or (after.details.cycle == cycle
      and after.costs.filter(it => it.billed_in(cycle) < open)
        == before.costs.filter(it => it.billed_in(cycle) < open)
      and after.loads.filter(it => it.billed_in(cycle) < open)
        == before.loads.filter(it => it.billed_in(cycle) < open)
      and after.payments.filter(it => it.billed_in(cycle) < open)
        == before.payments.filter(it => it.billed_in(cycle) < open)
      and after.road.moves.filter(it => Period.around(it.date, cycle).number < open)
        == before.road.moves.filter(it => Period.around(it.date, cycle).number < open)
      and after.issues.filter(it => Period.around(it.period_end, cycle).number < open)
        == before.issues.filter(it => Period.around(it.period_end, cycle).number < open)
      and after.later_lists.filter(it => Period.around(it.period_end, cycle).number < open)
        == before.later_lists.filter(it => Period.around(it.period_end, cycle).number < open)
      and keeps_routes(before, after.road))
}

spec fn keeps_routes(before: Records, road: Network) -> Bool {
  every load in before.loads {
    if load.billed_in(before.details.cycle) < before.first_open() {
      road.on(load.date).way_from(load.start) == before.road.on(load.date).way_from(load.start)
    }
  }
}

// This goes by what a change has done, so it holds for any kind of change.
pub fn check_closed(before: Records, after: Records) {
  claim succeeds == keeps_closed(before, after)

  latest = before.latest_closed() else return
  cycle = before.details.cycle
  if after.details.cycle != cycle { fail Problem.cycle_is_closed(latest) }
  check_entries(before, before.costs, after.costs, it => it.billed_in(cycle))
  check_entries(before, before.loads, after.loads, it => it.billed_in(cycle))
  check_entries(before, before.payments, after.payments, it => it.billed_in(cycle))
  check_entries(
    before,
    before.road.moves,
    after.road.moves,
    it => Period.around(it.date, cycle).number,
  )
  check_entries(
    before,
    before.issues,
    after.issues,
    it => Period.around(it.period_end, cycle).number,
  )
  check_entries(
    before,
    before.later_lists,
    after.later_lists,
    it => Period.around(it.period_end, cycle).number,
  )
  if after.road != before.road { check_routes(before, after.road) }
}

fn check_entries<T: Equal + Copy + Owned>(
  records: Records,
  before: [T],
  after: [T],
  number_of: fn(T) -> Int,
) {
  open = records.first_open()
  was = before.filter(it => number_of(it) < open)
  now = after.filter(it => number_of(it) < open)
  if was == now { return }

  // The first entry that differs was added, or else was edited or deleted.
  var at = 0
  while was.get(at) == now.get(at) { at += 1 }

  entry = if now.size > was.size { now[at] } else { was[at] }
  fail Problem.closed(Period { cycle: records.details.cycle, number: number_of(entry) })
}

fn check_routes(before: Records, road: Network) {
  claim succeeds == keeps_routes(before, road)

  cycle = before.details.cycle
  was = before.road.by_day(first_day_ever, last_day_ever, it => it)
  now = road.by_day(first_day_ever, last_day_ever, it => it)
  for load in before.loads {
    if load.billed_in(cycle) >= before.first_open() { continue }
    if now.on(load.date).way_from(load.start) != was.on(load.date).way_from(load.start) {
      fail Problem.reroutes_closed(Period { cycle, number: load.billed_in(cycle) })
    }
  }
}

// What `closed_through` becomes when the period of `day` is closed.
pub fn after_closing(records: Records, day: Date, today: Date) -> Date? {
  spec period = Period.around(day, records.details.cycle)
  spec after = Records { ..records, closed_through: result }
  claim succeeds == (period.last_day() < today)
  claim if succeeds {
    every date: Date {
      after.is_closed(date) == (records.is_closed(date) or date <= period.last_day())
    }
  }

  closing = Period.around(day, records.details.cycle)
  if closing.reaches(today) { fail Problem.not_ended(closing) }
  if records.is_closed(day) { records.closed_through } else { closing.last_day() }
}

// What `closed_through` becomes when the period of `day` is reopened. An empty period
// takes the empty ones before it along, or there would be no end of closed periods to reopen.
pub fn after_reopening(records: Records, day: Date) -> Date? {
  spec period = Period.around(day, records.details.cycle)
  spec after = Records { ..records, closed_through: result }
  claim succeeds == (records.latest_closed() is none or records.latest_closed() == period)
  claim if succeeds {
    every date: Date {
      if after.is_closed(date) { records.is_closed(date) and not period.has(date) }
    }
  }

  claim if succeeds and result is some(last) {
    last == Period.around(last, records.details.cycle).last_day()
  }

  // No other period is reopened with it, unless that's empty.
  claim if succeeds {
    every date in records.busy_days() {
      if records.is_closed(date) and not period.has(date) { after.is_closed(date) }
    }
  }

  latest = records.latest_closed() else return none
  if not latest.has(day) { fail Problem.not_latest_closed(latest) }
  dates = records.busy_days().filter(date => latest.reaches(date))
  if dates.any(date => latest.has(date)) { return latest.shifted(-1)?.last_day() }
  Period.around(try dates.max(), latest.cycle).last_day()
}

// The records once the period of `day` is reopened, which cancels its statements' numbers and
// their lists of later payments.
pub fn with_reopened(take records: Records, day: Date) -> Records {
  claim if succeeds {
    after_reopening(records, day) returns last and result.closed_through == last
  }

  // Only late marks and the reopened statements' numbers and lists change with it.
  claim if succeeds {
    result == Records {
      ..records,
      closed_through: result.closed_through,
      issues: result.issues,
      later_lists: result.later_lists,
      costs: result.costs,
      loads: result.loads,
      payments: result.payments,
    }
      and result.issues == records.issues.filter(
        it => result.closed_through is some(last) and it.period_end <= last
      )
      and result.later_lists == records.later_lists.filter(
        it => result.closed_through is some(last) and it.period_end <= last
      )
      and result.costs.size == records.costs.size
      and result.loads.size == records.loads.size
      and result.payments.size == records.payments.size
      and (every at, it in result.costs {
        it == Cost { ..records.costs[at], late_after: it.late_after }
      })
      and (every at, it in result.loads {
        it == Load { ..records.loads[at], late_after: it.late_after }
      })
      and every at, it in result.payments {
        it == Payment { ..records.payments[at], late_after: it.late_after }
      }
  }

  // The periods that stay closed keep all that they have.
  claim if succeeds and agree(records) { keeps_closed(result, records) }

  closed_through = after_reopening(records, day)
  spec before = records
  after = Records {
    ..records,
    closed_through,
    issues: records.issues.filter(it => closed_through is some(last) and it.period_end <= last),
    later_lists: records.later_lists.filter(
      it => closed_through is some(last) and it.period_end <= last
    ),
    costs: records.costs.map(it => cost_left(it, closed_through)),
    loads: records.loads.map(it => load_left(it, closed_through)),
    payments: records.payments.map(it => payment_left(it, closed_through)),
  }

  proof if agree(before) and closed_through is some(last) {
    (cycle, open) = (before.details.cycle, after.first_open())
    prove every date: Date { (date <= last) == (Period.around(date, cycle).number < open) }
    map_keeps(before.costs, it => cost_left(it, closed_through), it => it.billed_in(cycle) < open)
    map_keeps(before.loads, it => load_left(it, closed_through), it => it.billed_in(cycle) < open)
    map_keeps(
      before.payments,
      it => payment_left(it, closed_through),
      it => it.billed_in(cycle) < open,
    )
    filter_twice(
      before.issues,
      it => closed_through is some(day_closed) and it.period_end <= day_closed,
      it => Period.around(it.period_end, cycle).number < open,
      it => Period.around(it.period_end, cycle).number < open,
    )
    filter_twice(
      before.later_lists,
      it => closed_through is some(day_closed) and it.period_end <= day_closed,
      it => Period.around(it.period_end, cycle).number < open,
      it => Period.around(it.period_end, cycle).number < open,
    )
  }

  after
}

fn cost_left(it: Cost, closed_through: Date?) -> Cost {
  Cost { ..it, late_after: mark_left(it.date, it.late_after, closed_through) }
}

fn load_left(it: Load, closed_through: Date?) -> Load {
  Load { ..it, late_after: mark_left(it.date, it.late_after, closed_through) }
}

fn payment_left(it: Payment, closed_through: Date?) -> Payment {
  Payment { ..it, late_after: mark_left(it.date, it.late_after, closed_through) }
}

// A late entry becomes an ordinary one if its own period is open again. Otherwise it passes to the
// earliest open period, unless a closed one carries it.
fn mark_left(date: Date, late_after: Date?, closed_through: Date?) -> Date? {
  (mark, last) = (try late_after, try closed_through)
  if last < date { none } else if last < mark { last } else { mark }
}
