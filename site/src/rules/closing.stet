// Closing a period, which keeps its figures as they were sent, and reopening it.
import time { Date }
import ./book { Problem }
import ./network { Network, first_day_ever, last_day_ever }
import ./period { Period }
import ./records { Records }

// Whether `after` has all that `before` has closed, just as it was: the billing cycle, the bills,
// the loads and their routes, the payments and the moves.
pub spec fn keeps_closed(before: Records, after: Records) -> Bool {
  before.closed_through is none
    or (after.details.cycle == before.details.cycle
      and after.costs.filter(it => before.is_closed(it.date))
        == before.costs.filter(it => before.is_closed(it.date))
      and after.loads.filter(it => before.is_closed(it.date))
        == before.loads.filter(it => before.is_closed(it.date))
      and after.payments.filter(it => before.is_closed(it.date))
        == before.payments.filter(it => before.is_closed(it.date))
      and after.road.moves.filter(it => before.is_closed(it.date))
        == before.road.moves.filter(it => before.is_closed(it.date))
      and keeps_routes(before, after.road))
}

spec fn keeps_routes(before: Records, road: Network) -> Bool {
  every load in before.loads {
    if before.is_closed(load.date) {
      road.on(load.date).way_from(load.start) == before.road.on(load.date).way_from(load.start)
    }
  }
}

// This goes by what a change has done, so it holds for any kind of change.
pub fn check_closed(before: Records, after: Records) {
  claim succeeds == keeps_closed(before, after)

  latest = before.latest_closed() else return
  if after.details.cycle != before.details.cycle { fail Problem.cycle_is_closed(latest) }
  check_entries(before, before.costs, after.costs, it => it.date)
  check_entries(before, before.loads, after.loads, it => it.date)
  check_entries(before, before.payments, after.payments, it => it.date)
  check_entries(before, before.road.moves, after.road.moves, it => it.date)
  if after.road != before.road { check_routes(before, after.road) }
}

fn check_entries<T: Equal + Copy + Owned>(
  records: Records,
  before: [T],
  after: [T],
  date_of: fn(T) -> Date,
) {
  was = before.filter(it => records.is_closed(date_of(it)))
  now = after.filter(it => records.is_closed(date_of(it)))
  if was == now { return }

  // The first entry that differs was added, or else was edited or deleted.
  var at = 0
  while was.get(at) == now.get(at) { at += 1 }

  entry = if now.size > was.size { now[at] } else { was[at] }
  fail Problem.closed(Period.around(date_of(entry), records.details.cycle))
}

fn check_routes(before: Records, road: Network) {
  claim succeeds == keeps_routes(before, road)

  was = before.road.by_day(first_day_ever, last_day_ever, it => it)
  now = road.by_day(first_day_ever, last_day_ever, it => it)
  for load in before.loads {
    if not before.is_closed(load.date) { continue }
    if now.on(load.date).way_from(load.start) != was.on(load.date).way_from(load.start) {
      fail Problem.reroutes_closed(Period.around(load.date, before.details.cycle))
    }
  }
}

// What `closed_through` becomes when the period of `day` is closed.
pub fn after_closing(records: Records, day: Date, today: Date) -> Date? {
  spec period = Period.around(day, records.details.cycle)
  spec after = Records { ..records, closed_through: result }
  claim succeeds == (period.last_day() < today)
  claim if succeeds {
    every date: Date {
      after.is_closed(date) == (records.is_closed(date) or date <= period.last_day())
    }
  }

  closing = Period.around(day, records.details.cycle)
  if closing.reaches(today) { fail Problem.not_ended(closing) }
  if records.is_closed(day) { records.closed_through } else { closing.last_day() }
}

// What `closed_through` becomes when the period of `day` is reopened. A period that has no entries
// takes the empty ones before it along, or there would be no end of closed periods to reopen.
pub fn after_reopening(records: Records, day: Date) -> Date? {
  spec period = Period.around(day, records.details.cycle)
  spec after = Records { ..records, closed_through: result }
  claim succeeds == (records.latest_closed() is none or records.latest_closed() == period)
  claim if succeeds {
    every date: Date {
      if after.is_closed(date) { records.is_closed(date) and not period.has(date) }
    }
  }

  // No other period that has a bill or a load is reopened with it.
  claim if succeeds {
    every date in records.dates() {
      if records.is_closed(date) and not period.has(date) { after.is_closed(date) }
    }
  }

  latest = records.latest_closed() else return none
  if not latest.has(day) { fail Problem.not_latest_closed(latest) }
  dates = records.dates().filter(date => latest.reaches(date))
  if dates.any(date => latest.has(date)) { return latest.shifted(-1)?.last_day() }
  Period.around(try dates.max(), latest.cycle).last_day()
}
