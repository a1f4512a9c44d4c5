// Closing a period, which keeps its figures as they were sent, and reopening it.
import time { Date }
import ./book { Problem }
import ./period { Period }
import ./records { Records }

// What `closed_through` becomes when the period of `day` is closed.
pub fn after_closing(records: Records, day: Date, today: Date) -> Date? {
  spec period = Period.around(day, records.details.cycle)
  spec after = Records { ..records, closed_through: result }
  claim succeeds == (period.last_day() < today)
  claim if succeeds {
    every date: Date {
      after.is_closed(date) == (records.is_closed(date) or date <= period.last_day())
    }
  }

  closing = Period.around(day, records.details.cycle)
  if closing.reaches(today) { fail Problem.not_ended(closing) }
  if records.is_closed(day) { records.closed_through } else { closing.last_day() }
}

// What `closed_through` becomes when the period of `day` is reopened. A period that has no entries
// takes the empty ones before it along, or there would be no end of closed periods to reopen.
pub fn after_reopening(records: Records, day: Date) -> Date? {
  spec period = Period.around(day, records.details.cycle)
  spec after = Records { ..records, closed_through: result }
  claim succeeds == (records.latest_closed() is none or records.latest_closed() == period)
  claim if succeeds {
    every date: Date {
      if after.is_closed(date) { records.is_closed(date) and not period.has(date) }
    }
  }

  // No other period that has a bill or a load is reopened with it.
  claim if succeeds {
    every date in records.dates() {
      if records.is_closed(date) and not period.has(date) { after.is_closed(date) }
    }
  }

  latest = records.latest_closed() else return none
  if not latest.has(day) { fail Problem.not_latest_closed(latest) }
  dates = records.dates().filter(date => latest.reaches(date))
  if dates.any(date => latest.has(date)) { return latest.shifted(-1)?.last_day() }
  Period.around(try dates.max(), latest.cycle).last_day()
}
