import ./book { Book }
import ./changes { changed }
import ./creek { ash, bell, checked, cole, creek, creek_records, day, payment }
import ./records { Details }
import ./steps { closed, entered }

fn paid(book: Book, it: Payment) -> Book { entered(book, [:put_payment(it, it.date)]) }

// Winter's statements are due on May 1, and spring's on July 31. Ash's add −$300 and $1,033.34,
// Bell's $300 and $933.33, and Cole's −$366.67.
fn sent() -> Book {
  winter = closed(creek(), "2026-01-01", on: day("2026-04-01"))
  closed(winter, "2026-04-01", on: day("2026-07-01"))
}

fn owed_and_overdue(book: Book, position: Size, today: Str) -> (Money, Money) {
  it = standing_of(Ledger.of(book), position)
  (it.owed, it.overdue(day(today)))
}

test "each statement is overdue from the day after its own due date" {
  expect ["2026-05-01", "2026-05-02", "2026-07-31", "2026-08-01"].map(
    it => owed_and_overdue(sent(), 1, it).1
  ) == [0, 300, 300, 1233.33]
  expect owed_and_overdue(creek(), 1, "2030-01-01") == (0, 0)
}

test "a payment settles the oldest statement first, whether it's late or not" {
  book = paid(sent(), payment(1, each("2026-06-01", "2026-07-10"), bell, 400))
  expect standing_of(Ledger.of(book), 1).statements.map(it => (it.balance, it.unpaid))
    == [(300, 0), (1233.33, 833.33)]
  expect owed_and_overdue(book, 1, "2026-07-31") == (833.33, 0)
}

test "a credit balance settles other statements, and is never overdue" {
  expect owed_and_overdue(sent(), 0, "2026-08-01") == (733.34, 733.34)
  expect owed_and_overdue(sent(), 2, "2026-08-01") == (-366.67, 0)
  expect owed_and_overdue(paid(sent(), payment(1, "2026-07-10", ash, 800)), 0, "2026-08-01")
    == (-66.66, 0)
}

test "a refund of too much is owed at once, and falls due with the statement that lists it" {
  book = paid(sent(), Payment { ..payment(1, "2026-07-10", cole, 400), direction: :refund })
  expect owed_and_overdue(book, 2, "2026-12-01") == (33.33, 0)
  listed = closed(book, "2026-07-01", on: day("2026-10-01"))
  expect ["2026-10-31", "2026-11-01"].map(it => owed_and_overdue(listed, 2, it))
    == [(33.33, 0), (33.33, 33.33)]
}

test "a later statement can be overdue before an earlier one is due" {
  var book = closed(creek(), "2026-01-01", on: day("2026-07-01"))
  book = changed(book, :set_details(Details { ..book.records.details, days_to_pay: 0 }))
  book =
    paid(closed(book, "2026-04-01", on: day("2026-07-01")), payment(1, "2026-07-01", bell, 100))
  expect owed_and_overdue(book, 1, "2026-07-02") == (1133.33, 933.33)
}

test "a statement with no due date falls due with the one that brings it forward" {
  book = checked(Records { ..creek_records(), closed_through: day("2026-06-30") })
  expect standing_of(Ledger.of(book), 1).statements.map(it => it.balance) == [300, 933.33]
  expect owed_and_overdue(book, 1, "2030-01-01") == (1233.33, 0)
  later = closed(book, "2026-07-01", on: day("2026-10-01"))
  expect ["2026-10-31", "2026-11-01"].map(it => owed_and_overdue(later, 1, it).1) == [0, 1233.33]
}
