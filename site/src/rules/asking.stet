// Proves that a statement asks for neither more nor less than is owed on the day that it's closed.
import time { Date }
import ./account { accounts, is_standalone, listed_later }
import ./billed { owed_by, payments_by }
import ./book { Book }
import ./changes { changed }
import ./exactly_once { a_statement_carries_the_account_on }
import ./filters { filter_twice }
import ./ledger { Ledger }
import ./numbering { is_closing, issue_for }
import ./period { Period }
import ./records { HaulerId }
import ./settlement { settle }
import ./standing { standing_of }
import ./statement { statement_for }

// `ledger` is of the book just after the period of `day` was closed, with any open ones before it.
pub proof fn a_closed_statement_asks_for_what_is_owed(
  before: Book,
  day: Date,
  today: Date,
  ledger: Ledger,
  position: Size,
) {
  spec book = ledger.book
  spec period = Period.around(day, book.records.details.cycle)

  require not before.records.is_closed(day) and position < book.records.haulers.size
  require changed(before, :close_period(day, today)) returns after and after == book

  claim if settle(book.known_in(period), period) returns settlement
      and statement_for(settlement, position) returns _
      and accounts(ledger, settlement) returns all
      and all[position].issue is not none
      and standing_of(ledger, position) returns standing {
    all[position].to_pay() == standing.owed
  }

  (records, hauler) = (book.records, book.records.haulers[position].id)
  prove is_closing(day, today, before.records, records)
  the_last_period_lists_the_rest(before, day, today, book, hauler)
  prove if issue_for(records, period, hauler) is not none { not is_standalone(records, period) }
  a_statement_carries_the_account_on(ledger, period, position)
  payments_add_up(book, period, position)
}

// The list has just the payments that no closed statement has billed.
proof fn the_last_period_lists_the_rest(
  before: Book,
  day: Date,
  today: Date,
  book: Book,
  hauler: HaulerId,
) {
  spec records = book.records
  spec period = Period.around(day, records.details.cycle)

  require not before.records.is_closed(day) and is_closing(day, today, before.records, records)

  claim records.first_open() == period.number + 1
  claim listed_later(records, period, hauler) == records.payments.filter(
    it => it.hauler == hauler and it.billed_in(period.cycle) > period.number
  )

  prove records.first_open() == period.number + 1
  prove every it in before.records.later_lists { it.billed_in(period.cycle) != period.number }
  prove listed_later(records, period, hauler)
    == records.payments_after(period).filter(it => it.hauler == hauler)
  prove every it in before.records.payments {
    period.reaches(it.date) == (it.billed_in(period.cycle) <= period.number)
  }

  filter_twice(
    records.payments,
    it => not period.reaches(it.date),
    it => it.hauler == hauler,
    it => it.hauler == hauler and it.billed_in(period.cycle) > period.number,
  )
}

// A hauler's payments are those that have been billed by a period, and the rest.
proof fn payments_add_up(book: Book, period: Period, position: Size) {
  require position < book.records.haulers.size and period.cycle == book.records.details.cycle

  spec hauler = book.records.haulers[position].id
  spec payments = book.records.payments
  claim payments.sum(it => if it.hauler == hauler { it.effect().units } else { 0 })
    == payments_by(book, period.number, position)
      + payments
        .filter(it => it.hauler == hauler and it.billed_in(period.cycle) > period.number)
        .sum(it => it.effect().units)
}
