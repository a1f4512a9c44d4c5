import ./book { Book }
import ./creek { checked, creek, creek_records, day }
import ./settlement { settle }
import ./steps { closed, reopened }

// Ash's scope, balance due and statement number.
fn ashs(book: Book, date: Str) -> (Scope, Money, Int?) {
  period = Period.around(day(date), :quarterly)
  it = accounts(Ledger.of(book), settle(book.known_in(period), period))[0]
  (it.scope, it.due(), it.issue?.number)
}

test "a period that was closed before statements had numbers stands alone, until it's reopened" {
  (spring, summer) = ("2026-06-30", "2026-09-30")
  old_book = checked(Records { ..creek_records(), closed_through: day(spring) })
  later = closed(old_book, summer)
  expect ashs(old_book, spring) == (:standalone, 1033.34, none)
    and ashs(later, spring) == ashs(old_book, spring)
  expect ashs(later, summer) == (:running(733.34), 733.34, 1)

  open_again = reopened(old_book, spring)
  expect ashs(open_again, spring) == (:running(-300), 733.34, none)
  expect ashs(closed(open_again, spring), spring) == (:running(-300), 733.34, 1)
}

test "an empty period that's closed before any number is given stands alone too" {
  book = closed(creek(), "2026-01-01")
  expect ashs(book, "2025-12-31") == (:standalone, 0, none)
  expect ashs(book, "2026-01-01") == (:running(0), -300, 1)
}
