// What the road manager does to a book, for the tests of the rules.
import time { Date }
import ./book { Book }
import ./changes { Change, changed }
import ./creek { day }
import ./late { marked }

// All the periods of the tests' roads have ended by then.
pub const today = day("2027-01-01")

// Each of these is for the period that has `date` in it.
pub fn closing(date: Str, on: Date = today) -> Change { :close_period(day(date), on) }

pub fn closed(book: Book, date: Str, on: Date = today) -> Book {
  changed(book, closing(date, on: on))
}

pub fn reopened(book: Book, date: Str) -> Book { changed(book, :reopen_period(day(date))) }

// Makes the changes in turn, and saves as late any entry that's dated in a closed period.
pub fn entered(book: Book, changes: [Change]) -> Book {
  var after = book
  for change in changes { after = changed(after, marked(after.records, change)) }

  after
}
