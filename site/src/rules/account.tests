import ./book { Book }
import ./creek { checked, creek_records, day }
import ./settlement { settle }
import ./steps { closed, reopened }

// Ash's balance brought forward, balance due and statement number.
fn ashs(book: Book, date: Str) -> (Money?, Money, Int?) {
  period = Period.around(day(date), :quarterly)
  it = accounts(Ledger.of(book), settle(book.known_in(period), period))[0]
  (it.brought_forward, it.due(), it.issue?.number)
}

test "a period that was closed before statements had numbers is as sent, until it's reopened" {
  (spring, summer) = ("2026-06-30", "2026-09-30")
  old_book = checked(Records { ..creek_records(), closed_through: day(spring) })
  later = closed(old_book, summer)
  expect ashs(old_book, spring) == (none, 1033.34, none)
    and ashs(later, spring) == ashs(old_book, spring)
  expect ashs(later, summer) == (733.34, 733.34, 1)

  open_again = reopened(old_book, spring)
  expect ashs(open_again, spring) == (-300, 733.34, none)
  expect ashs(closed(open_again, spring), spring) == (-300, 733.34, 1)
}
