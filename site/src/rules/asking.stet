// Proves that a statement asks for neither more nor less than is owed on the day that it's closed.
import time { Date }
import ./account { accounts }
import ./book { Book }
import ./changes { changed }
import ./exactly_once { a_statement_carries_the_account_on }
import ./ledger { Ledger }
import ./period { Period }
import ./settlement { settle }
import ./standing { standing_of }
import ./statement { statement_for }

// `ledger` is of the book just after the period of `day` was closed, with any open ones before it.
pub proof fn a_closed_statement_asks_for_what_is_owed(
  before: Book,
  day: Date,
  today: Date,
  ledger: Ledger,
  position: Size,
) {
  spec book = ledger.book
  spec period = Period.around(day, book.records.details.cycle)

  require not before.records.is_closed(day) and position < book.records.haulers.size
  require changed(before, :close_period(day, today)) returns after and after == book

  claim if settle(book.known_in(period), period) returns settlement
      and statement_for(settlement, position) returns _
      and accounts(ledger, settlement) returns all
      and all[position].issue is not none
      and standing_of(ledger, position) returns standing {
    all[position].to_pay() == standing.owed
  }

  a_statement_carries_the_account_on(ledger, period, position)
}
