import json
import ./changes { Change, changed }
import ./creek { ash, bell, cole, creek, day, payment }
import ./meanwhile { changed_since }
import ./records { Details }
import ./steps { closed, reopened, today }

// Each statement's number, its hauler's id and its period's last month.
fn numbers(book: Book) -> List<(Int, HaulerId, Int)> {
  book.records.issues.map(it => (it.number, it.hauler, it.period_end.month))
}

test "closing numbers statements by period and then by hauler, but not an empty one" {
  book = closed(creek(), "2026-04-01")
  expect numbers(book) == [(1, ash, 3), (2, bell, 3), (3, ash, 6), (4, bell, 6), (5, cole, 6)]
  expect book.records.issues.all(it => it.issued == today and it.due == day("2027-01-31"))
}

test "a balance or a payment alone gets a number, and a settled account doesn't" {
  book = changed(creek(), :put_payment(payment(1, "2026-07-01", ash, 733.34), today))
  expect numbers(closed(book, "2026-10-01"))[5..]
    == [(6, ash, 9), (7, bell, 9), (8, cole, 9), (9, bell, 12), (10, cole, 12)]
}

test "the days to pay only apply to later closings" {
  book = closed(creek(), "2026-01-01")
  hurried = changed(book, :set_details(Details { ..book.records.details, days_to_pay: 0 }))
  expect closed(hurried, "2026-04-01").records.issues.map(it => it.due.day) == [31, 31, 1, 1, 1]
}

test "reopening cancels a period's numbers, which are never reused" {
  book = reopened(closed(creek(), "2026-04-01"), "2026-04-01")
  expect numbers(book) == [(1, ash, 3), (2, bell, 3)]
  expect numbers(closed(book, "2026-04-01"))[2..] == [(6, ash, 6), (7, bell, 6), (8, cole, 6)]
}

test "a period that another tab has closed anew isn't reopened unseen" {
  seen = closed(creek(), "2026-04-01")
  now = closed(reopened(seen, "2026-04-01"), "2026-04-01")
  expect changed_since(seen, now, :reopen_period(day("2026-04-01"))) fails :changed_meanwhile
}

test "a saved book isn't read if a number could be given twice" {
  records = closed(creek(), "2026-04-01").records
  expect json.try_decode<Book>(json.encode(records)) is not none
  for damaged in [
    Records { ..records, last_number: 4 },
    Records { ..records, closed_through: day("2026-03-31") },
    Records { ..records, closed_through: day("2026-06-29") },
    Records { ..records, issues: records.issues.map(it => Issue { ..it, number: 1 }) },
  ] {
    expect json.try_decode<Book>(json.encode(damaged)) is none
  }
}

test "a saved book isn't read if an open period has kept a list of later payments" {
  paid = changed(creek(), :put_payment(payment(1, "2026-07-01", ash, 100), today))
  lists = closed(paid, "2026-04-01").records.later_lists
  expect lists.size == 1
  expect Book.of(Records { ..paid.records, later_lists: lists }) fails :wrongly_listed
}
