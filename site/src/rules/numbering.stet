// Closing a period numbers its statements, says when they're due, and keeps the later payments that
// they list.
import time { Date }
import ./book { Book }
import ./closing { after_closing }
import ./ledger { Ledger }
import ./period { Period }
import ./records { HaulerId, Issue, LaterList, Records }

// Whether `after` is `before` with a period closed. The new statements take the next numbers in
// turn, are issued today, and are due after the days to pay.
pub spec fn is_closing(day: Date, today: Date, before: Records, after: Records) -> Bool {
  count = before.issues.size
  after_closing(before, day, today) returns closed_through
    and after == Records {
      ..before,
      closed_through,
      issues: after.issues,
      last_number: after.last_number,
      later_lists: after.later_lists,
    }
    and after.later_lists == before.later_lists + new_lists(before, day)
    and count <= after.issues.size
    and after.issues[..count] == before.issues
    and after.last_number == before.last_number + after.issues.size - count
    and every at in count..after.issues.size {
      it = after.issues[at]
      it.number == before.last_number + 1 + at - count
        and it.issued == today
        and it.due.day_number() == today.day_number() + before.details.days_to_pay
    }
}

// The records once the period of `day` is closed, with any open ones before it.
pub fn with_closed(book: Book, day: Date, today: Date) -> Records {
  claim if succeeds { is_closing(day, today, book.records, result) }

  var records = book.records
  records.closed_through = after_closing(records, day, today)
  records.later_lists += new_lists(book.records, day)
  due = today.plus_days(records.details.days_to_pay) else panic("the calendar goes on after today")
  for (period, hauler) in to_number(book, records.first_open()) {
    records.last_number += 1
    records.issues.push(Issue {
      number: records.last_number,
      hauler,
      period_end: period.last_day(),
      issued: today,
      due,
    })
  }

  records
}

// Of the periods that close together, only the last has a list. One that's closed gains none.
fn new_lists(records: Records, day: Date) -> List<LaterList> {
  period = Period.around(day, records.details.cycle)
  payments = records.payments_after(period)
  if records.is_closed(day) or payments.is_empty() { return [] }
  [LaterList { period_end: period.last_day(), payments }]
}

// The drafts that have a load, a line or a balance, in the periods that are numbered below `end`.
fn to_number(book: Book, end: Int) -> List<(Period, HaulerId)> {
  (records, cycle) = (book.records, book.records.details.cycle)
  first_busy = Period.around(records.busy_days().min() else return [], cycle)
  with_entries = Set.of(
    records.loads.map(it => (it.billed_in(cycle), it.hauler))
      + records.payments.map(it => (it.billed_in(cycle), it.hauler))
      + records.costs.filter_map(it => (it.billed_in(cycle), try it.paid_by))
  )

  ledger = Ledger.of(book)
  var drafts = List<(Period, HaulerId)>()
  for number in max(records.first_open(), first_busy.number)..end {
    for position, hauler in records.haulers {
      if with_entries.has((number, hauler.id))
          or ledger.balance_by(number - 1, position) != 0
          or not ledger.adjustments(number, position).is_empty() {
        drafts.push((Period { cycle, number }, hauler.id))
      }
    }
  }

  drafts
}

pub fn issue_for(records: Records, period: Period, hauler: HaulerId) -> Issue? {
  records.issues.first_where(
    it => it.hauler == hauler and it.billed_in(period.cycle) == period.number
  )
}
